// What follows for a report that agrees with its replay.

part of replay

pub proof fn report_keeps_the_rules(replay: Replay, seconds: [Second], retreats: [Retreat]) {
  require seconds.size == replay.pass.size, replay.has_retreats(retreats, replay.pass.size)
  require every at, second in seconds { replay.agrees_with(at, second) }
  claim every at, second in seconds { (second.lost is some(:storm)) == replay.shelters_in(at) }
  claim every at, second in seconds {
    if second.lost is none and second.pointing_error <= F64(replay.mount.half_beamwidth) {
      replay.keeps_signal_in(at)
    }
  }

  claim every retreat in retreats { replay.stows_during(retreat) } by {
    retreats_stow(replay, retreat)
  }

  claim retreats.size == 0
    or any second in replay.first()..replay.pass.size { replay.shelters_in(second) }
}

// With no storm, the dish doesn't shelter before second `end`, so only parking can have changed its
// resting place.
pub proof fn quiet_never_shelters(replay: Replay, end: Int) {
  require replay.first() <= end <= replay.pass.size

  spec storm = replay.mount.storm
  spec is_quiet = not replay.watch.is_sheltering()
    and (every wind in replay.lead_in { wind.speed < storm.retreat_wind })
    and every wind in replay.winds { wind.speed < storm.retreat_wind }
  spec is_due = 0 < replay.mount.park_delay < replay.delay_spent + end - replay.first()

  claim if is_quiet { not replay.watch_before(end).is_sheltering() }
  claim if is_quiet {
    every second in replay.first()..end { not replay.shelters_in(second) }
  }

  claim if is_quiet and replay.pass.size == 0 and replay.delay_spent <= replay.mount.park_delay {
    replay.resting_place_before(end) == if is_due { storm.position } else { replay.resting_place }
  }

  decreases end - replay.first()

  if end > replay.first() { quiet_never_shelters(replay, end - 1) }
}

proof fn retreats_stow(replay: Replay, retreat: Retreat) {
  require replay.has_retreat(retreat)
  claim replay.stows_during(retreat)

  (start, shelter) = (replay.pedestal_before(retreat.start), replay.mount.storm.position)
  needed =
    max(start.azimuth.seconds_to(shelter.azimuth), start.elevation.seconds_to(shelter.elevation))

  // Each motor runs out of ticks to go within that time.
  drive.seconds_are_enough(start.azimuth, shelter.azimuth)
  drive.seconds_are_enough(start.elevation, shelter.elevation)
  if retreat.start + needed <= retreat.end {
    each_second_counts(replay, retreat.start, retreat.start + needed)
    prove replay.is_stowed_after(retreat.start + needed - 1)
  }

  if retreat.stowed_at is some(stowed_at) {
    prove every second in stowed_at..retreat.end { replay.is_stowed_after(second) } by {
      each_second_counts(replay, stowed_at + 1, second + 1)
    }
  }
}

proof fn each_second_counts(replay: Replay, start: Int, end: Int) {
  require replay.first() <= start <= end <= replay.pass.size
  require every second in start..end { replay.shelters_in(second) }

  spec shelter = replay.mount.storm.position

  claim replay.pedestal_before(end).ticks_to(shelter)
    <= max(replay.pedestal_before(start).ticks_to(shelter) - 100 * (end - start), 0)

  decreases end - start

  if end > start {
    each_second_counts(replay, start, end - 1)
    pedestal.each_step_counts(replay.pedestal_before(end - 1), shelter, replay.wind(end - 1), 100)
  }
}

// If `piece` has some of the idle seconds of `whole`, and starts as that stood before them, then
// the two stay alike.
pub proof fn idle_piece_keeps_step(whole: Replay, piece: Replay, skipped: Int, seconds: Int) {
  require whole.pass.size == 0, piece.pass.size == 0, piece.mount == whole.mount
  require 0 <= skipped,
    0 <= seconds <= piece.lead_in.size,
    skipped + piece.lead_in.size <= whole.lead_in.size
  require piece.lead_in == whole.lead_in[skipped..skipped + piece.lead_in.size]
  require piece.delay_spent == min(whole.delay_spent + skipped, whole.mount.park_delay)
  require stand_alike(whole, whole.first() + skipped, piece, piece.first())
  claim stand_alike(whole, whole.first() + skipped + seconds, piece, piece.first() + seconds)
  decreases seconds

  if seconds > 0 { idle_piece_keeps_step(whole, piece, skipped, seconds - 1) }
}

spec fn stand_alike(a: Replay, a_second: Int, b: Replay, b_second: Int) -> Bool {
  require a.first() <= a_second <= 0, b.first() <= b_second <= 0

  identical(a.pedestal_before(a_second), b.pedestal_before(b_second))
    and a.watch_before(a_second) == b.watch_before(b_second)
    and a.resting_place_before(a_second) == b.resting_place_before(b_second)
}
