part of moves

spec fn moved_spot(spot: Spot, places: [Int]) -> Spot {
  Spot { ..spot, at: places.get(spot.at) else -1 }
}

proof fn moved_run_is_alike(
  before: [Instruction],
  after: [Instruction],
  places: [Int],
  spot: Spot,
  outcome: Outcome,
  steps: Int,
) {
  require is_moved(before, after, places), -1 <= spot.at <= before.size
  decreases (max(steps, 0), before.size - spot.at)

  spec moved = moved_spot(spot, places)
  claim if shows_after(before, spot, outcome, steps) { leads_to(after, moved, outcome) }
  claim if shows_after(after, moved, outcome, steps) { leads_to(before, spot, outcome) }

  next = step(before, spot)
  step_keeps_outcomes(before, spot, outcome)
  if 0 <= spot.at < before.size and places[spot.at + 1] == places[spot.at] {
    moved_run_is_alike(before, after, places, next, outcome, steps)
  } else if steps > 0 {
    prove step(after, moved) == moved_spot(next, places)
    moved_run_is_alike(before, after, places, next, outcome, steps - 1)
  }
}
