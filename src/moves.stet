// Moving instructions, with their branches repaired, doesn't change what a program does.

part proofs/moves

import ./instruction { Instruction }
import ./meaning {
  Outcome, Spot, State, Steps, act_alike, gap, is_followed, leads_to, shows_after, step,
  step_keeps_outcomes,
}

// Whether `after` is `before` without some of its gaps. `places` says where each spot has gone,
// and every branch goes to the new place of its old target.
pub spec fn is_moved(before: [Instruction], after: [Instruction], places: [Int]) -> Bool {
  places.size == before.size + 1
    and places[0] == 0
    and places[before.size] == after.size < 1 << 32
    and (every place in places { 0 <= place <= after.size })
    and is_closed(before)
    and every at in 0..before.size {
      if places[at + 1] == places[at] {
        before[at] == gap
      } else {
        places[at + 1] == places[at] + 1 and after[places[at]] == repaired(before[at], places)
      }
    }
}

pub spec fn repaired(item: Instruction, places: [Int]) -> Instruction {
  target = item.target() else return item
  item.with_target(u32.wrap(places.get(target) else 0))
}

// Whether every branch stays in the program.
pub spec fn is_closed(listing: [Instruction]) -> Bool {
  every item in listing { (item.target() else 0) <= listing.size }
}

pub proof fn moving_is_safe(before: [Instruction], after: [Instruction], places: [Int]) {
  require is_moved(before, after, places)

  claim act_alike(before, after) and act_alike(after, before)

  prove every state: State {
    every outcome: Outcome {
      every steps: Steps {
        is_followed(before, after, state, outcome, steps.count)
          and is_followed(after, before, state, outcome, steps.count)
      }
    }
  } by {
    moved_run_is_alike(before, after, places, Spot { at: 0, state }, outcome, steps.count)
  }
}
