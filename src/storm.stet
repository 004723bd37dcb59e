// Decides when the dish shelters from the wind, and keeps a record of it.

import ./mount { Storm }
import ./sky { WindSpeed }

// The calm seconds that the dish still has to sit through, or none if it isn't sheltering.
pub type Watch { calm_needed: Size? }

pub fn Watch.new() -> Watch { Watch { calm_needed: none } }

pub fn Watch.is_sheltering(self) -> Bool { @calm_needed is not none }

// Takes the wind of the second that's about to begin.
pub fn Watch.observe(edit self, wind: WindSpeed, storm: Storm) {
  claim if wind >= storm.retreat_wind { @is_sheltering() }
  claim if wind < storm.retreat_wind and not (old self).is_sheltering() { not @is_sheltering() }
  claim if wind > storm.calm_wind and (old self).is_sheltering() { @is_sheltering() }

  if wind >= storm.retreat_wind or (@is_sheltering() and wind > storm.calm_wind) {
    @calm_needed = storm.calm_seconds
  } else if @calm_needed is some(seconds) {
    @calm_needed = Size.of(seconds - 1)
  }
}

// The watch one second later. This is for claims, which can't call `observe` itself.
pub fn Watch.having_seen(self, wind: WindSpeed, storm: Storm) -> Watch {
  var next = self
  next.observe(wind, storm)
  next
}

// Seconds in a row that the dish spent in its storm position, or on the way there. They count from
// 0 at the start of the pass, so those of the lead-in are negative. `end` is the first that's left
// out.
pub data Retreat {
  start: Int,
  end: Int,
  // The first second that ended with the motors at rest in the storm position, if any did.
  stowed_at: Int?,
}

// Adds one second of sheltering to the record.
pub fn record(edit retreats: List<Retreat>, second: Int, is_stowed: Bool) {
  if retreats.last()?.end != second {
    retreats.push(Retreat { start: second, end: second, stowed_at: none })
  }

  edit retreat = retreats[retreats.size - 1]
  retreat.end += 1
  if is_stowed and retreat.stowed_at is none { retreat.stowed_at = second }
}
