// The mounts that tests share. Two are written out, and the rest are one of those with a change, or
// are drawn.

import random { Rng }
import /src/mount { Axis, Frame, Mount, Position, Span, Storm }

// A mount that can't tip, and has some slack and bend. Each motor stops 0.31 degrees short of its
// limits.
pub const station = Mount {
  azimuth: Axis {
    travel: degrees(-90, 360),
    max_speed: 6_000,
    max_acceleration: 3_000,
    slack: 20,
    frame: Frame { frequency: 3_000, damping: 100, wind_bend: 40, max_bend: 300 },
  },
  elevation: Axis {
    travel: degrees(5, 90),
    max_speed: 3_000,
    max_acceleration: 3_000,
    slack: 20,
    frame: Frame { frequency: 3_000, damping: 100, wind_bend: 40, max_bend: 300 },
  },
  half_beamwidth: 100,
  storm: Storm {
    position: place(0, 90),
    retreat_wind: 25_000,
    calm_wind: 15_000,
    calm_seconds: 30,
  },
}

// A rigid mount with no slack, which may tip from one horizon to the other.
pub const tipper = Mount {
  azimuth: Axis {
    travel: degrees(0, 360),
    max_speed: 6_000,
    max_acceleration: 3_000,
    slack: 0,
    frame: Frame { frequency: 3_000, damping: 100, wind_bend: 40, max_bend: 0 },
  },
  elevation: Axis {
    travel: degrees(0, 180),
    max_speed: 3_000,
    max_acceleration: 3_000,
    slack: 0,
    frame: Frame { frequency: 3_000, damping: 100, wind_bend: 40, max_bend: 0 },
  },
  half_beamwidth: 150,
  storm: Storm {
    position: place(180, 90),
    retreat_wind: 22_000,
    calm_wind: 18_000,
    calm_seconds: 10,
  },
  may_tip: true,
}

// Its azimuth has a gap of 20 degrees at north, and it takes 62 seconds to unwind.
pub const gapped = with_elevation(with_azimuth(kept_upright(tipper), 10, 350), 5, 90)

// It has to tip to see the southern half of the sky.
pub const northern = with_azimuth(tipper, -90, 90)

pub const springy = Frame { frequency: 3_000, damping: 50, wind_bend: 100, max_bend: 500 }

pub fn kept_upright(mount: Mount) -> Mount { Mount { ..mount, may_tip: false } }

// The mount with another travel, in whole degrees. It shelters in the middle of that.
pub fn with_azimuth(mount: Mount, min: Int, max: Int) -> Mount {
  centered(Mount { ..mount, azimuth: Axis { ..mount.azimuth, travel: degrees(min, max) } })
}

pub fn with_elevation(mount: Mount, min: Int, max: Int) -> Mount {
  Mount { ..mount, elevation: Axis { ..mount.elevation, travel: degrees(min, max) } }
}

// The mount with its storm position straight up, in the middle of the azimuth's travel.
pub fn centered(mount: Mount) -> Mount {
  middle = (mount.azimuth.travel.min + mount.azimuth.travel.max) / 2
  position = Position { azimuth: middle, elevation: 90_000 }
  Mount { ..mount, storm: Storm { ..mount.storm, position } }
}

// An axis in whole degrees, whose motor stops 1 degree short of each limit.
pub fn axis(min: Int, max: Int, speed: Int = 6, acceleration: Int = 3) -> Axis {
  Axis {
    travel: degrees(min, max),
    max_speed: speed * 1000,
    max_acceleration: acceleration * 1000,
    slack: 0,
    frame: Frame { frequency: 2_000, damping: 50, wind_bend: 0, max_bend: 1_000 },
  }
}

// Makes a position from whole degrees.
pub fn place(azimuth: Int, elevation: Int) -> Position {
  Position { azimuth: azimuth * 1000, elevation: elevation * 1000 }
}

pub fn degrees(min: Int, max: Int) -> Span { Span { min: min * 1000, max: max * 1000 } }

pub fn stiffened_mount(mount: Mount) -> Mount {
  Mount { ..mount, azimuth: stiffened(mount.azimuth), elevation: stiffened(mount.elevation) }
}

pub fn stiffened(axis: Axis) -> Axis {
  Axis { ..axis, slack: 0, frame: Frame { ..axis.frame, max_bend: 0 } }
}

// Generated Mounts tend to be too slow or too cramped to track anything, so this draws one that
// could be built. Its storm position may be on a limit, and half of the time it never parks.
pub fn draw_mount(edit rng: Rng) -> Mount {
  low = rng.between(-400_000, 0)
  azimuth = draw_axis(edit rng, Span { min: low, max: low + rng.between(90_000, 700_000) })
  elevation =
    draw_axis(edit rng, Span { min: rng.between(0, 10_000), max: rng.between(80_000, 100_000) })
  position = Position {
    azimuth: draw_angle(edit rng, azimuth),
    elevation: draw_angle(edit rng, elevation),
  }

  storm = Storm { position, retreat_wind: 25_000, calm_wind: 15_000, calm_seconds: rng.below(6) }
  park_delay = rng.below(2) * rng.between(1, 20)
  Mount { azimuth, elevation, half_beamwidth: rng.between(20, 1_000), storm, park_delay }
}

// A drawn mount that may tip, though its elevation may not go far past the zenith.
pub fn draw_tipper(edit rng: Rng) -> Mount {
  mount = draw_mount(edit rng)
  travel = Span { ..mount.elevation.travel, max: rng.between(100_000, 200_000) }
  Mount { ..mount, elevation: Axis { ..mount.elevation, travel }, may_tip: true }
}

fn draw_axis(edit rng: Rng, travel: Span) -> Axis {
  frame = Frame {
    frequency: rng.between(1_000, 10_000),
    damping: rng.between(20, 1_000),
    wind_bend: rng.below(100),
    max_bend: rng.below(2) * rng.below(400),
  }

  Axis {
    travel,
    max_speed: rng.between(5_000, 30_000),
    max_acceleration: rng.between(1_000, 30_000),
    slack: rng.below(2) * rng.below(200),
    frame,
  }
}

pub fn draw_position(edit rng: Rng, mount: Mount) -> Position {
  Position {
    azimuth: draw_angle(edit rng, mount.azimuth),
    elevation: draw_angle(edit rng, mount.elevation),
  }
}

fn draw_angle(edit rng: Rng, axis: Axis) -> Int {
  rng.between(axis.travel.min - 20_000, axis.travel.max + 20_000)
    .clamp(axis.travel.min, axis.travel.max)
}
