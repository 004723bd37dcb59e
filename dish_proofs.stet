// Rules that compare several calls. None of this ever runs.

part of dish

// **Idle time.** Time with no pass leaves the dish in just the same state, whether it comes in one
// call or in two, and the next pass gets just the same report. Either piece can be split again, so
// that goes for any number of calls.
pub fn splitting_idle_time_changes_nothing(
  dish: Dish,
  idle: [Wind],
  split: Size,
  lead_in: [Wind],
  pass: [Direction],
  winds: [Wind],
) -> ProofOnly<Bool> {
  require split <= idle.size, winds.size == pass.size
  claim result

  var once = copy dish, twice = copy dish
  whole_plan = once.follow(idle, [], []).plan
  early_plan = twice.follow(idle[..split], [], []).plan
  spec between = twice
  late_plan = twice.follow(idle[split..], [], []).plan

  spec whole = dish.replay(idle, [], [], whole_plan)
  proof idle_piece_keeps_step(whole, dish.replay(idle[..split], [], [], early_plan), 0, split)
  proof idle_piece_keeps_step(
    whole,
    between.replay(idle[split..], [], [], late_plan),
    split,
    idle.size - split,
  )
  prove identical(once, twice)

  spec is_same = identical(once, twice)
  (first, second) = (once.follow(lead_in, pass, winds), twice.follow(lead_in, pass, winds))
  proof_only(is_same and identical(first, second))
}
