// The mounts that tests share.

import random { Rng }
import /src/mount { Axis, Frame, Mount, Position, Span, Storm }

// Makes a position from whole degrees.
pub fn place(azimuth: Int, elevation: Int) -> Position {
  Position { azimuth: azimuth * 1000, elevation: elevation * 1000 }
}

pub fn degrees(min: Int, max: Int) -> Span { Span { min: min * 1000, max: max * 1000 } }

pub fn stiffened_mount(mount: Mount) -> Mount {
  Mount { ..mount, azimuth: stiffened(mount.azimuth), elevation: stiffened(mount.elevation) }
}

pub fn stiffened(axis: Axis) -> Axis {
  Axis { ..axis, slack: 0, frame: Frame { ..axis.frame, max_bend: 0 } }
}

// Generated Mounts tend to be too slow or too cramped to track anything, so this draws one that
// could be built. Its storm position may be on a limit, and half of the time it never parks.
pub fn draw_mount(edit rng: Rng) -> Mount {
  low = rng.between(-400_000, 0)
  azimuth = draw_axis(edit rng, Span { min: low, max: low + rng.between(90_000, 700_000) })
  elevation =
    draw_axis(edit rng, Span { min: rng.between(0, 10_000), max: rng.between(80_000, 100_000) })
  position = Position {
    azimuth: draw_angle(edit rng, azimuth),
    elevation: draw_angle(edit rng, elevation),
  }

  storm = Storm { position, retreat_wind: 25_000, calm_wind: 15_000, calm_seconds: rng.below(6) }
  park_delay = rng.below(2) * rng.between(1, 20)
  Mount { azimuth, elevation, half_beamwidth: rng.between(20, 1_000), storm, park_delay }
}

// A drawn mount that may tip, though its elevation may not go far past the zenith.
pub fn draw_tipper(edit rng: Rng) -> Mount {
  mount = draw_mount(edit rng)
  travel = Span { ..mount.elevation.travel, max: rng.between(100_000, 200_000) }
  Mount { ..mount, elevation: Axis { ..mount.elevation, travel }, may_tip: true }
}

fn draw_axis(edit rng: Rng, travel: Span) -> Axis {
  frame = Frame {
    frequency: rng.between(1_000, 10_000),
    damping: rng.between(20, 1_000),
    wind_bend: rng.below(100),
    max_bend: rng.below(2) * rng.below(400),
  }

  Axis {
    travel,
    max_speed: rng.between(5_000, 30_000),
    max_acceleration: rng.between(1_000, 30_000),
    slack: rng.below(2) * rng.below(200),
    frame,
  }
}

pub fn draw_position(edit rng: Rng, mount: Mount) -> Position {
  Position {
    azimuth: draw_angle(edit rng, mount.azimuth),
    elevation: draw_angle(edit rng, mount.elevation),
  }
}

fn draw_angle(edit rng: Rng, axis: Axis) -> Int {
  rng.between(axis.travel.min - 20_000, axis.travel.max + 20_000)
    .clamp(axis.travel.min, axis.travel.max)
}
