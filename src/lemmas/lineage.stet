// Says when one listing's origins are true to another's. Each stage of tidying is proved to keep
// that, and at both ends it's tied to the visits that the bytes make.

part proofs/lineage

import ../bytecode/instruction { Instruction }
import ../definitions/format { is_boundary, is_jump_at, is_program, is_start, size_for, steps_over }
import ../definitions/meaning { Spot, State, Steps, gap, is_gap, listing_of, spot_after, step }
import ../definitions/runs {
  Visit, has_ended, makes_visit, run_as_often, times_run, visit_after, visit_between,
}
import ../fast/blocks { Position }
import ./pauses {
  Tally, can_pause, gap_keeps_tally, is_pause, keeps_pauses, keeps_tally, stands_for,
  step_keeps_tally, tallies, tally_is_unique,
}

// Whether every instruction of `after` has the origin of a different one of `before`, and a run
// only visits an origin where `before` makes the same visit. No pause is missed either.
pub spec fn descends(
  before: [Instruction],
  origins: [Position],
  after: [Instruction],
  new_origins: [Position],
) -> Bool {
  opaque

  origin_at(new_origins, after.size) == origin_at(origins, before.size)
    and are_among(after, new_origins, before, origins)
    and (not are_distinct(before, origins) or are_distinct(after, new_origins))
    and visits_no_more(after, new_origins, before, origins)
    and (not are_distinct(before, origins) or keeps_pauses(before, origins, after, new_origins))
}

// Where origins aren't kept, they all count as 0.
pub spec fn origin_at(origins: [Position], at: Int) -> Int { origins.get(at) else 0 }

// Whether one spot has been given the origin of another, and the rest have kept theirs.
pub spec fn is_passed(origins: [Position], new_origins: [Position], from: Int, to: Int) -> Bool {
  opaque

  every at: Int {
    origin_at(new_origins, at) == origin_at(origins, if at == to { from } else { at })
  }
}

// Whether `first` has the origin of `second`, and its own has gone to `moved`.
pub spec fn are_exchanged(
  origins: [Position],
  new_origins: [Position],
  first: Int,
  second: Int,
  moved: Int,
) -> Bool {
  opaque

  every at: Int {
    origin_at(new_origins, at)
      == origin_at(origins, if at == moved { first } else if at == first { second } else { at })
  }
}

// Whether there's an instruction or the end at a position.
pub spec fn is_visitable(listing: [Instruction], at: Int) -> Bool {
  0 <= at <= listing.size and listing.get(at) != gap
}

pub spec fn has_origin(listing: [Instruction], origins: [Position], origin: Int) -> Bool {
  any at in 0..listing.size + 1 {
    is_visitable(listing, at) and origin_at(origins, at) == origin
  }
}

pub spec fn are_among(
  listing: [Instruction],
  origins: [Position],
  other: [Instruction],
  other_origins: [Position],
) -> Bool {
  opaque

  every at in 0..listing.size + 1 {
    if is_visitable(listing, at) { has_origin(other, other_origins, origin_at(origins, at)) }
  }
}

pub spec fn are_distinct(listing: [Instruction], origins: [Position]) -> Bool {
  opaque

  every i in 0..listing.size + 1 {
    every j in 0..listing.size + 1 {
      if i != j and is_visitable(listing, i) and is_visitable(listing, j) {
        origin_at(origins, i) != origin_at(origins, j)
      }
    }
  }
}

pub spec fn visits_no_more(
  listing: [Instruction],
  origins: [Position],
  other: [Instruction],
  other_origins: [Position],
) -> Bool {
  opaque

  every state: State {
    every visit: Visit {
      if visits(listing, origins, Spot { at: 0, state }, visit) {
        visits(other, other_origins, Spot { at: 0, state }, visit)
      }
    }
  }
}

// Here a visit names the origin of its position.
pub spec fn visits(listing: [Instruction], origins: [Position], spot: Spot, visit: Visit) -> Bool {
  opaque

  any steps: Steps { visits_within(listing, origins, spot, visit, steps.count) }
}

pub spec fn visits_within(
  listing: [Instruction],
  origins: [Position],
  spot: Spot,
  visit: Visit,
  steps: Int,
) -> Bool {
  decreases max(steps, 0)

  if steps <= 0 { return false }
  is_visit(listing, origins, spot, visit)
    or visits_within(listing, origins, step(listing, spot), visit, steps - 1)
}

pub spec fn is_visit(
  listing: [Instruction],
  origins: [Position],
  spot: Spot,
  visit: Visit,
) -> Bool {
  is_visitable(listing, spot.at)
    and visit
      == Visit { ..visit_between(spot, step(listing, spot)), at: origin_at(origins, spot.at) }
}

// The origins of a program that hasn't been tidied.
pub spec fn own_origins(size: Int) -> [Position] {
  opaque

  require 0 <= size < 1 << 31

  claim result.size == size + 1 and every at in 0..size + 1 { result[at] == at }

  range_list(0, size + 1).map(at => u32(at))
}
