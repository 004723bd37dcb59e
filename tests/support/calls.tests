// Short ways to call `Dish.follow`.

import /dish { Dish }
import /src/mount { Mount, Position }
import /src/report { Report }
import /src/sky { Direction, Wind }
import ./weather { blowing }

pub fn follow_in_calm(edit dish: Dish, pass: [Direction], lead_in: Int = 120) -> Report {
  dish.follow(blowing(0, lead_in), pass, blowing(0, pass.size))
}

// Hands over time with no pass, in calls of at most some seconds.
pub fn idle(edit dish: Dish, winds: [Wind], seconds: Int) {
  for piece in winds.chunks(seconds) { _ = dish.follow(piece, [], []) }
}

// The report of a new dish's first pass, with no wind. Unless it's given a `start`, the dish starts
// in its storm position.
pub fn calm_report(
  mount: Mount,
  pass: [Direction],
  start: Position? = none,
  lead_in: Int = 100,
) -> Report {
  var dish = Dish.new(mount, start else mount.storm.position)
  follow_in_calm(edit dish, pass, lead_in)
}
