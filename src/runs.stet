// Says which instructions a run gets to, and what it does there, for the claims about origins.

import ./instruction { Command }
import ./meaning { Spot, State, Steps, spot_after }

// A run takes a step at a position. The turtle had been given the commands `before`, and has been
// given those `after` once the step is done. A run that finishes visits the program's end.
pub spec data Visit { at: Int, before: List<Command>, after: List<Command>, divides_by_zero: Bool }

pub spec fn visit_between(spot: Spot, next: Spot) -> Visit {
  Visit {
    at: spot.at,
    before: spot.state.commands,
    after: next.state.commands,
    divides_by_zero: next.at == -1,
  }
}

pub spec fn visit_after(bytes: [u8], state: State, steps: Int) -> Visit {
  start = Spot { at: 0, state }
  visit_between(spot_after(bytes, start, steps), spot_after(bytes, start, steps + 1))
}

// Whether a program that starts from a state ever makes a visit.
pub spec fn makes_visit(bytes: [u8], state: State, visit: Visit) -> Bool {
  opaque

  visit.at >= 0 and any steps: Steps {
    steps.count >= 0 and visit_after(bytes, state, steps.count) == visit
  }
}
