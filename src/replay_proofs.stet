// What follows for a report that agrees with its replay.

part of replay

pub proof fn tracked_is_in_beam(replay: Replay, at: Int, second: Second) {
  require 0 <= at < replay.pass.size, replay.agrees_with(at, second)
  claim if second.lost is none and second.pointing_error <= F64(replay.mount.half_beamwidth) {
    replay.keeps_signal_in(at)
  }
}

pub proof fn retreats_stow(replay: Replay, retreat: Retreat) {
  require replay.has_retreat(retreat)
  claim replay.stows_during(retreat)

  (start, shelter) = (replay.pedestal_before(retreat.start), replay.mount.storm.position)
  needed =
    max(start.azimuth.seconds_to(shelter.azimuth), start.elevation.seconds_to(shelter.elevation))

  // Each motor runs out of ticks to go within that time.
  drive.seconds_are_enough(start.azimuth, shelter.azimuth)
  drive.seconds_are_enough(start.elevation, shelter.elevation)
  if retreat.start + needed <= retreat.end {
    each_second_counts(replay, retreat.start, retreat.start + needed)
    prove replay.is_stowed_after(retreat.start + needed - 1)
  }

  if retreat.stowed_at is some(stowed_at) {
    prove every second in stowed_at..retreat.end { replay.is_stowed_after(second) } by {
      each_second_counts(replay, stowed_at + 1, second + 1)
    }
  }
}

proof fn each_second_counts(replay: Replay, start: Int, end: Int) {
  require replay.first() <= start <= end <= replay.pass.size
  require every second in start..end { replay.shelters_in(second) }

  spec shelter = replay.mount.storm.position

  claim replay.pedestal_before(end).ticks_to(shelter)
    <= max(replay.pedestal_before(start).ticks_to(shelter) - 100 * (end - start), 0)

  decreases end - start

  if end > start {
    each_second_counts(replay, start, end - 1)
    pedestal.each_step_counts(replay.pedestal_before(end - 1), shelter, replay.wind(end - 1), 100)
  }
}

// If `piece` has some of the idle seconds of `whole`, and starts as that stood before them, then
// the two stay alike.
pub proof fn idle_piece_keeps_step(whole: Replay, piece: Replay, skipped: Int, seconds: Int) {
  require whole.pass.size == 0, piece.pass.size == 0, piece.mount == whole.mount
  require 0 <= skipped,
    0 <= seconds <= piece.lead_in.size,
    skipped + piece.lead_in.size <= whole.lead_in.size
  require piece.lead_in == whole.lead_in[skipped..skipped + piece.lead_in.size]
  require piece.delay_spent == min(whole.delay_spent + skipped, whole.mount.park_delay)
  require stand_alike(whole, whole.first() + skipped, piece, piece.first())
  claim stand_alike(whole, whole.first() + skipped + seconds, piece, piece.first() + seconds)
  decreases seconds

  if seconds > 0 { idle_piece_keeps_step(whole, piece, skipped, seconds - 1) }
}

spec fn stand_alike(a: Replay, a_second: Int, b: Replay, b_second: Int) -> Bool {
  require a.first() <= a_second <= 0, b.first() <= b_second <= 0

  identical(a.pedestal_before(a_second), b.pedestal_before(b_second))
    and a.watch_before(a_second) == b.watch_before(b_second)
    and a.resting_place_before(a_second) == b.resting_place_before(b_second)
}
