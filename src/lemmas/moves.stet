// Moving instructions, with their branches repaired, doesn't change what a program does.

part proofs/moves

import ../bytecode/instruction { Instruction }
import ../definitions/meaning {
  Outcome, Spot, State, Steps, act_alike, gap, is_followed, leads_to, shows_after, step,
  step_keeps_outcomes,
}
import ../definitions/runs { Visit }
import ../fast/blocks { Position }
import ./lineage {
  are_among, are_distinct, descends, is_visitable, origin_at, visits, visits_now_or_later,
  visits_within,
}
import ./pauses {
  Tally, can_pause, is_pause, keeps_pauses, keeps_tally, step_keeps_tally, tallies, tallies_within,
}

// Whether `after` is `before` without some of its gaps. `places` says where each spot has gone,
// and every branch goes to the new place of its old target.
pub spec fn is_moved(before: [Instruction], after: [Instruction], places: [Int]) -> Bool {
  places.size == before.size + 1
    and places[0] == 0
    and places[before.size] == after.size < 1 << 32
    and (every place in places { 0 <= place <= after.size })
    and is_closed(before)
    and every at in 0..before.size {
      if places[at + 1] == places[at] {
        before[at] == gap
      } else {
        places[at + 1] == places[at] + 1 and after[places[at]] == repaired(before[at], places)
      }
    }
}

pub spec fn repaired(item: Instruction, places: [Int]) -> Instruction {
  target = item.target() else return item
  item.with_target(u32.wrap(places.get(target) else 0))
}

// Whether every branch stays in the program.
pub spec fn is_closed(listing: [Instruction]) -> Bool {
  every item in listing { (item.target() else 0) <= listing.size }
}

pub proof fn moving_is_safe(before: [Instruction], after: [Instruction], places: [Int]) {
  require is_moved(before, after, places)

  claim act_alike(before, after) and act_alike(after, before)

  prove every state: State {
    every outcome: Outcome {
      every steps: Steps {
        is_followed(before, after, state, outcome, steps.count)
          and is_followed(after, before, state, outcome, steps.count)
      }
    }
  } by {
    moved_run_is_alike(before, after, places, Spot { at: 0, state }, outcome, steps.count)
  }
}

// Whether each instruction, and the end, has taken its origin along to its new place.
pub spec fn are_moved(
  before: [Instruction],
  origins: [Position],
  new_origins: [Position],
  places: [Int],
) -> Bool {
  places.size == before.size + 1 and every at in 0..places.size {
    if is_visitable(before, at) { origin_at(new_origins, places[at]) == origin_at(origins, at) }
  }
}

pub proof fn moving_descends(
  before: [Instruction],
  origins: [Position],
  after: [Instruction],
  new_origins: [Position],
  places: [Int],
) {
  require is_moved(before, after, places), are_moved(before, origins, new_origins, places)

  claim descends(before, origins, after, new_origins)
    and descends(after, new_origins, before, origins)

  prove every state: State {
    every visit: Visit {
      every steps: Steps {
        start = Spot { at: 0, state }
        (not visits_within(before, origins, start, visit, steps.count)
            or visits(after, new_origins, start, visit))
          and (not visits_within(after, new_origins, start, visit, steps.count)
            or visits(before, origins, start, visit))
      }
    }
  } by {
    moved_run_descends(
      before,
      origins,
      after,
      new_origins,
      places,
      Spot { at: 0, state },
      visit,
      steps.count,
    )
  }

  origins_move_forward(before, origins, after, new_origins, places)
  origins_move_back(before, origins, after, new_origins, places)
  moving_keeps_pauses(before, origins, after, new_origins, places)
}
