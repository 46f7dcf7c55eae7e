part of pauses

pub proof fn spare_step_keeps_tally(
  listing: [Instruction],
  origins: [Position],
  spot: Spot,
  tally: Tally,
  steps: Int,
) {
  decreases max(steps, 0)

  claim if tallies_within(listing, origins, spot, tally, steps - 1) {
    tallies_within(listing, origins, spot, tally, steps)
  }

  left = tally.past(listing, origins, spot.at)
  if steps > 0 {
    spare_step_keeps_tally(listing, origins, step(listing, spot), left, steps - 1)
  }
}

proof fn is_tallied(
  listing: [Instruction],
  origins: [Position],
  spot: Spot,
  tally: Tally,
  steps: Steps,
) {
  require tallies_within(listing, origins, spot, tally, steps.count)

  claim tallies(listing, origins, spot, tally)
}

pub proof fn step_keeps_tally(
  listing: [Instruction],
  origins: [Position],
  spot: Spot,
  tally: Tally,
) {
  spec (next, left) = (step(listing, spot), tally.past(listing, origins, spot.at))
  claim tallies(listing, origins, spot, tally)
    == if 0 <= spot.at < listing.size {
      tallies(listing, origins, next, left)
    } else {
      tally.times == 0
    }

  if not 0 <= spot.at < listing.size {
    if tally.times == 0 {
      is_tallied(listing, origins, spot, tally, Steps { count: 0 })
    }

    return
  }

  prove every steps: Steps {
    if tallies_within(listing, origins, spot, tally, steps.count) {
      tallies(listing, origins, next, left)
    }
  } by {
    is_tallied(listing, origins, next, left, Steps { count: steps.count - 1 })
  }

  prove every steps: Steps {
    if tallies_within(listing, origins, next, left, steps.count) {
      tallies(listing, origins, spot, tally)
    }
  } by {
    is_tallied(listing, origins, spot, tally, Steps { count: max(steps.count, 0) + 1 })
  }
}

pub proof fn gap_keeps_tally(
  listing: [Instruction],
  origins: [Position],
  from: Int,
  to: Int,
  state: State,
  tally: Tally,
) {
  require is_gap(listing, from, to)
  decreases to - from

  claim tallies(listing, origins, Spot { at: from, state }, tally)
    == tallies(listing, origins, Spot { at: to, state }, tally)

  if from == to { return }
  step_keeps_tally(listing, origins, Spot { at: from, state }, tally)
  gap_keeps_tally(listing, origins, from + 1, to, state, tally)
}

proof fn tallies_agree(
  listing: [Instruction],
  origins: [Position],
  spot: Spot,
  tally: Tally,
  other: Tally,
  steps: Int,
) {
  require tallies_within(listing, origins, spot, tally, steps),
    tallies(listing, origins, spot, other)
  require tally.origin == other.origin
  decreases max(steps, 0)

  claim tally.times == other.times

  if not 0 <= spot.at < listing.size { return }
  (left, other_left) =
    (tally.past(listing, origins, spot.at), other.past(listing, origins, spot.at))
  tallies_agree(listing, origins, step(listing, spot), left, other_left, steps - 1)
}

pub proof fn tally_is_unique(
  listing: [Instruction],
  origins: [Position],
  spot: Spot,
  tally: Tally,
  other: Tally,
) {
  require tallies(listing, origins, spot, tally), tallies(listing, origins, spot, other)
  require tally.origin == other.origin

  claim tally.times == other.times

  prove every steps: Steps {
    if tallies_within(listing, origins, spot, tally, steps.count) { tally.times == other.times }
  } by {
    tallies_agree(listing, origins, spot, tally, other, steps.count)
  }
}
