// Says which instructions a run gets to, and what it does there, for the claims about origins.

import ../bytecode/instruction { Command }
import ./meaning { Spot, State, Steps, spot_after }

// A run takes a step at a position. The turtle had been given the commands `before`, and has been
// given those `after` once the step is done. A run that finishes visits the program's end.
pub spec data Visit { at: Int, before: List<Command>, after: List<Command>, divides_by_zero: Bool }

pub spec fn visit_between(spot: Spot, next: Spot) -> Visit {
  Visit {
    at: spot.at,
    before: spot.state.commands,
    after: next.state.commands,
    divides_by_zero: next.at == -1,
  }
}

pub spec fn visit_after(bytes: [u8], state: State, steps: Int) -> Visit {
  start = Spot { at: 0, state }
  visit_between(spot_after(bytes, start, steps), spot_after(bytes, start, steps + 1))
}

// Whether a program that starts from a state ever makes a visit.
pub spec fn makes_visit(bytes: [u8], state: State, visit: Visit) -> Bool {
  opaque

  visit.at >= 0 and any steps: Steps {
    steps.count >= 0 and visit_after(bytes, state, steps.count) == visit
  }
}

pub spec fn position_after(bytes: [u8], state: State, steps: Int) -> Int {
  spot_after(bytes, Spot { at: 0, state }, steps).at
}

// Whether a run has finished, or divided by zero, within some steps.
pub spec fn has_ended(bytes: [u8], state: State, steps: Int) -> Bool {
  not 0 <= position_after(bytes, state, steps) < bytes.size
}

// How many of a run's first steps are taken at a position.
pub spec fn times_run(bytes: [u8], state: State, steps: Int, at: Int) -> Int {
  decreases max(steps, 0)

  if steps <= 0 { return 0 }
  times_run(bytes, state, steps - 1, at) + Int(position_after(bytes, state, steps - 1) == at)
}

// Whether two programs that start from the same state run two positions equally often, if both end.
pub spec fn run_as_often(first: [u8], at: Int, second: [u8], other: Int) -> Bool {
  opaque

  every state: State {
    every a: Steps {
      every b: Steps {
        if has_ended(first, state, a.count) and has_ended(second, state, b.count) {
          times_run(first, state, a.count, at) == times_run(second, state, b.count, other)
        }
      }
    }
  }
}
