// Says when one listing misses no pause of another's, by counting how often each runs an origin.

part proofs/pauses

import ../bytecode/instruction { Instruction }
import ../definitions/meaning { Spot, State, Steps, gap, is_gap, step }
import ../fast/blocks { Position }
import ./lineage { origin_at }

// Whether all but the unconditional jumps of `after` are run just as often as their origins are in
// `before`, in a run that ends. None of those origins is an unconditional jump either.
pub spec fn keeps_pauses(
  before: [Instruction],
  origins: [Position],
  after: [Instruction],
  new_origins: [Position],
) -> Bool {
  opaque

  every state: State {
    every tally: Tally {
      keeps_tally(before, origins, after, new_origins, state, tally)
    }
  }
}

pub spec fn keeps_tally(
  before: [Instruction],
  origins: [Position],
  after: [Instruction],
  new_origins: [Position],
  state: State,
  tally: Tally,
) -> Bool {
  start = Spot { at: 0, state }
  not can_pause(after, new_origins, tally.origin)
    or (can_pause(before, origins, tally.origin)
      and (not tallies(after, new_origins, start, tally) or tallies(before, origins, start, tally)))
}

pub spec fn can_pause(listing: [Instruction], origins: [Position], origin: Int) -> Bool {
  opaque

  any at in 0..listing.size { is_pause(listing, origins, at, origin) }
}

pub spec fn is_pause(listing: [Instruction], origins: [Position], at: Int, origin: Int) -> Bool {
  stands_for(listing, origins, at, origin) and listing[at] is not :jump(_)
}

pub spec fn stands_for(listing: [Instruction], origins: [Position], at: Int, origin: Int) -> Bool {
  0 <= at < listing.size and listing[at] != gap and origin_at(origins, at) == origin
}

// How many times the instruction with an origin is still to be run.
pub spec data Tally { origin: Int, times: Int }

pub spec fn Tally.less(self, times: Int) -> Tally { Tally { ..self, times: @times - times } }

pub spec fn Tally.past(self, listing: [Instruction], origins: [Position], at: Int) -> Tally {
  @less(Int(stands_for(listing, origins, at, @origin)))
}

// Whether a run ends, and has used up just this tally by then.
pub spec fn tallies(listing: [Instruction], origins: [Position], spot: Spot, tally: Tally) -> Bool {
  opaque

  any steps: Steps { tallies_within(listing, origins, spot, tally, steps.count) }
}

pub spec fn tallies_within(
  listing: [Instruction],
  origins: [Position],
  spot: Spot,
  tally: Tally,
  steps: Int,
) -> Bool {
  decreases max(steps, 0)

  if not 0 <= spot.at < listing.size { return tally.times == 0 }
  left = tally.past(listing, origins, spot.at)
  steps > 0 and tallies_within(listing, origins, step(listing, spot), left, steps - 1)
}
