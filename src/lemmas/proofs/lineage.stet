part of lineage

pub proof fn descent_carries(
  first: [Instruction],
  first_origins: [Position],
  second: [Instruction],
  second_origins: [Position],
  third: [Instruction],
  third_origins: [Position],
) {
  require descends(first, first_origins, second, second_origins)
  require descends(second, second_origins, third, third_origins)

  claim descends(first, first_origins, third, third_origins)
}

pub proof fn one_more_step_is_spare(
  listing: [Instruction],
  origins: [Position],
  spot: Spot,
  visit: Visit,
  steps: Int,
) {
  decreases max(steps, 0)

  claim if visits_within(listing, origins, spot, visit, steps - 1) {
    visits_within(listing, origins, spot, visit, steps)
  }

  if steps > 0 {
    one_more_step_is_spare(listing, origins, step(listing, spot), visit, steps - 1)
  }
}

proof fn is_visited(
  listing: [Instruction],
  origins: [Position],
  spot: Spot,
  visit: Visit,
  steps: Steps,
) {
  require visits_within(listing, origins, spot, visit, steps.count)

  claim visits(listing, origins, spot, visit)
}

pub proof fn visits_now_or_later(
  listing: [Instruction],
  origins: [Position],
  spot: Spot,
  visit: Visit,
) {
  spec next = step(listing, spot)
  claim visits(listing, origins, spot, visit)
    == (is_visit(listing, origins, spot, visit) or visits(listing, origins, next, visit))

  if is_visit(listing, origins, spot, visit) {
    is_visited(listing, origins, spot, visit, Steps { count: 1 })
    return
  }

  prove every steps: Steps {
    if visits_within(listing, origins, spot, visit, steps.count) {
      visits(listing, origins, next, visit)
    }
  } by {
    is_visited(listing, origins, next, visit, Steps { count: steps.count - 1 })
  }

  prove every steps: Steps {
    if visits_within(listing, origins, next, visit, steps.count) {
      visits(listing, origins, spot, visit)
    }
  } by {
    is_visited(listing, origins, spot, visit, Steps { count: steps.count + 1 })
  }
}

pub proof fn gap_has_no_visits(
  listing: [Instruction],
  origins: [Position],
  from: Int,
  to: Int,
  state: State,
  visit: Visit,
  steps: Int,
) {
  require is_gap(listing, from, to)
  decreases to - from

  spec (spot, past) = (Spot { at: from, state }, Spot { at: to, state })
  claim visits(listing, origins, spot, visit) == visits(listing, origins, past, visit)
  claim if visits_within(listing, origins, spot, visit, steps) {
    visits_within(listing, origins, past, visit, steps)
  }

  if from == to { return }
  visits_now_or_later(listing, origins, spot, visit)
  one_more_step_is_spare(listing, origins, step(listing, spot), visit, steps)
  gap_has_no_visits(listing, origins, from + 1, to, state, visit, steps)
}

// A run of the bytes is always at a boundary, and its listing gets there through the gaps.
proof fn listing_keeps_up(
  bytes: [u8],
  origins: [Position],
  state: State,
  count: Int,
  visit: Visit,
  steps: Int,
) {
  require is_program(bytes), count >= 0
  decreases count

  spec (listing, start) = (listing_of(bytes), Spot { at: 0, state })
  spec (spot, next) = (spot_after(bytes, start, count), spot_after(bytes, start, count + 1))
  claim next.at == -1 or is_boundary(bytes, next.at)
  claim is_visit(listing, origins, spot, visit)
    == (spot.at >= 0
      and visit == Visit { ..visit_after(bytes, state, count), at: origin_at(origins, spot.at) })
  claim if visits(listing, origins, next, visit) or is_visit(listing, origins, spot, visit) {
    visits(listing, origins, start, visit)
  }

  claim if visits_within(listing, origins, spot, visit, steps) {
    is_visit(listing, origins, spot, visit)
      or visits_within(listing, origins, next, visit, steps - 1)
  }

  if count > 0 {
    listing_keeps_up(bytes, origins, state, count - 1, visit, steps)
  }

  visits_now_or_later(listing, origins, spot, visit)
  if not 0 <= spot.at < bytes.size { return }
  steps_over(bytes, spot.at)
  stepped = step(listing, spot)
  gap_has_no_visits(
    listing,
    origins,
    spot.at + 1,
    spot.at + size_for(bytes[spot.at]),
    stepped.state,
    visit,
    steps - 1,
  )
}

pub proof fn boundaries_are_visitable(bytes: [u8], at: Int) {
  require is_program(bytes)

  claim is_visitable(listing_of(bytes), at) == is_boundary(bytes, at)
}

proof fn bytes_keep_up(bytes: [u8], state: State, count: Int, visit: Visit, steps: Int) {
  require is_program(bytes), count >= 0

  spec spot = spot_after(bytes, Spot { at: 0, state }, count)

  require visits_within(listing_of(bytes), own_origins(bytes.size), spot, visit, steps)
  decreases max(steps, 0)

  claim makes_visit(bytes, state, visit)

  listing_keeps_up(bytes, own_origins(bytes.size), state, count, visit, steps)
  if not is_visit(listing_of(bytes), own_origins(bytes.size), spot, visit) {
    bytes_keep_up(bytes, state, count + 1, visit, steps - 1)
  }
}

pub proof fn is_made(bytes: [u8], state: State, steps: Steps) {
  spec visit = visit_after(bytes, state, steps.count)

  require steps.count >= 0, visit.at >= 0

  claim makes_visit(bytes, state, visit)
}

// This is what descent means for the bytes at both ends.
pub proof fn visit_is_traced(
  bytes: [u8],
  tidied: [u8],
  origins: [Position],
  state: State,
  visit: Visit,
) {
  require is_program(bytes), is_program(tidied), makes_visit(tidied, state, visit)
  require descends(listing_of(bytes), own_origins(bytes.size), listing_of(tidied), origins)

  spec traced = Visit { ..visit, at: origin_at(origins, visit.at) }
  claim is_boundary(tidied, visit.at) and makes_visit(bytes, state, traced)

  start = Spot { at: 0, state }
  prove every steps: Steps {
    if steps.count >= 0 and visit_after(tidied, state, steps.count) == visit {
      is_visitable(listing_of(tidied), visit.at)
        and visits(listing_of(tidied), origins, start, traced)
    }
  } by {
    listing_keeps_up(tidied, origins, state, steps.count, traced, 0)
  }

  boundaries_are_visitable(tidied, visit.at)
  prove visits(listing_of(bytes), own_origins(bytes.size), start, traced)
  prove every steps: Steps {
    if visits_within(listing_of(bytes), own_origins(bytes.size), start, traced, steps.count) {
      makes_visit(bytes, state, traced)
    }
  } by {
    bytes_keep_up(bytes, state, 0, traced, steps.count)
  }
}

// A listing's tally counts the steps that its bytes take at the one position with that origin.
proof fn tally_keeps_up(
  bytes: [u8],
  origins: [Position],
  state: State,
  count: Int,
  at: Int,
  tally: Tally,
) {
  spec (listing, start) = (listing_of(bytes), Spot { at: 0, state })

  require is_program(bytes),
    are_distinct(listing, origins),
    stands_for(listing, origins, at, tally.origin)
  decreases max(count, 0)

  spec spot = spot_after(bytes, start, count)
  claim spot.at == -1 or is_boundary(bytes, spot.at)
  claim tallies(listing, origins, start, tally)
    == tallies(listing, origins, spot, tally.less(times_run(bytes, state, count, at)))

  if count <= 0 { return }
  tally_keeps_up(bytes, origins, state, count - 1, at, tally)
  last = spot_after(bytes, start, count - 1)
  if not 0 <= last.at < bytes.size { return }
  left = tally.less(times_run(bytes, state, count, at))
  steps_over(bytes, last.at)
  prove stands_for(listing, origins, last.at, tally.origin) == (last.at == at)
  step_keeps_tally(listing, origins, last, tally.less(times_run(bytes, state, count - 1, at)))
  past = last.at + size_for(bytes[last.at])
  gap_keeps_tally(listing, origins, last.at + 1, past, step(listing, last).state, left)
}

proof fn ended_run_tallies(bytes: [u8], origins: [Position], state: State, count: Int, at: Int) {
  spec (listing, origin) = (listing_of(bytes), origin_at(origins, at))

  require is_program(bytes),
    are_distinct(listing, origins),
    stands_for(listing, origins, at, origin)
  require has_ended(bytes, state, count)

  spec (start, tally) =
    (Spot { at: 0, state }, Tally { origin, times: times_run(bytes, state, count, at) })
  claim tallies(listing, origins, start, tally)

  tally_keeps_up(bytes, origins, state, count, at, tally)
  step_keeps_tally(listing, origins, spot_after(bytes, start, count), tally.less(tally.times))
}

// And this is what it means for a pause.
pub proof fn pause_is_kept(bytes: [u8], tidied: [u8], origins: [Position], at: Int) {
  require is_program(bytes), is_program(tidied), is_start(tidied, at), not is_jump_at(tidied, at)
  require descends(listing_of(bytes), own_origins(bytes.size), listing_of(tidied), origins)

  spec origin = origin_at(origins, at)
  claim run_as_often(tidied, at, bytes, origin)

  (before, own, after) = (listing_of(bytes), own_origins(bytes.size), listing_of(tidied))
  prove are_distinct(before, own)
  prove is_pause(after, origins, at, origin)
  prove every state: State {
    every a: Steps {
      every b: Steps {
        if has_ended(tidied, state, a.count) and has_ended(bytes, state, b.count) {
          times_run(tidied, state, a.count, at) == times_run(bytes, state, b.count, origin)
        }
      }
    }
  } by {
    tally = Tally { origin, times: times_run(tidied, state, a.count, at) }
    prove keeps_tally(before, own, after, origins, state, tally)
    ended_run_tallies(tidied, origins, state, a.count, at)
    ended_run_tallies(bytes, own, state, b.count, origin)  // So the original has both tallies.
    other = Tally { origin, times: times_run(bytes, state, b.count, origin) }
    tally_is_unique(before, own, Spot { at: 0, state }, tally, other)
  }
}
