part of edits

// How often a run gets to an origin before it leaves a stretch that ends at `to`.
spec fn times_before(
  listing: [Instruction],
  origins: [Position],
  spot: Spot,
  to: Int,
  origin: Int,
) -> Int {
  decreases max(to - spot.at, 0)

  if not 0 <= spot.at < to <= listing.size { return 0 }
  here = Int(stands_for(listing, origins, spot.at, origin))
  if exit_of(listing[spot.at], spot.state) != :onward { return here }
  next = Spot { at: spot.at + 1, state: state_after(listing[spot.at], spot.state) }
  here + times_before(listing, origins, next, to, origin)
}

proof fn stretch_keeps_tally(
  listing: [Instruction],
  origins: [Position],
  spot: Spot,
  to: Int,
  tally: Tally,
  steps: Int,
) {
  require 0 <= spot.at < to <= listing.size
  decreases to - spot.at

  spec exit = run_all(instructions_in(listing, spot.at, to), spot.state, to)
  spec left = tally.less(times_before(listing, origins, spot, to, tally.origin))
  claim tallies(listing, origins, spot, tally) == tallies(listing, origins, exit, left)
  claim if tallies_within(listing, origins, spot, tally, steps) {
    tallies_within(listing, origins, exit, left, steps - 1)
  }

  (next, later) = (step(listing, spot), tally.past(listing, origins, spot.at))
  step_keeps_tally(listing, origins, spot, tally)
  spare_step_keeps_tally(listing, origins, next, later, steps)
  if exit_of(listing[spot.at], spot.state) == :onward and next.at < to {
    stretch_keeps_tally(listing, origins, next, to, later, steps)
  }
}

// `at` is the only instruction with its origin, and may be outside the stretch.
proof fn stretch_runs_once(
  listing: [Instruction],
  origins: [Position],
  spot: Spot,
  to: Int,
  at: Int,
  origin: Int,
) {
  require 0 <= spot.at <= to <= listing.size,
    are_distinct(listing, origins),
    stands_for(listing, origins, at, origin)
  decreases to - spot.at

  spec times = times_before(listing, origins, spot, to, origin)
  claim spot.at <= at < to or times == 0
  claim if spot.at <= at < to
      and is_silent(instructions_in(listing, spot.at, to), spot.state)
      and every earlier in spot.at..at { listing[earlier].target() is none } {
    times == 1
  }

  if spot.at == to { return }
  next = Spot { at: spot.at + 1, state: state_after(listing[spot.at], spot.state) }
  stretch_runs_once(listing, origins, next, to, at, origin)
}

proof fn alike_stretches_run_as_often(
  before: [Instruction],
  after: [Instruction],
  origins: [Position],
  spot: Spot,
  other: State,
  to: Int,
  origin: Int,
) {
  require 0 <= spot.at <= to <= before.size, before.size == after.size
  require every at in spot.at..to { before[at] == after[at] }
  require go_alike(instructions_in(before, spot.at, to), spot.state, other)
  decreases to - spot.at

  claim times_before(before, origins, spot, to, origin)
    == times_before(after, origins, Spot { ..spot, state: other }, to, origin)

  if spot.at == to { return }
  item = before[spot.at]
  next = Spot { at: spot.at + 1, state: state_after(item, spot.state) }
  alike_stretches_run_as_often(before, after, origins, next, state_after(item, other), to, origin)
}

spec fn branches_last(code: [Instruction]) -> Bool {
  every i in 0..code.size - 1 { code[i].target() is none }
}

// A rule only takes a jump that follows a branch, or else makes nothing but a jump of it.
proof fn rule_keeps_jumps(taken: [Instruction], made: [Instruction], end: Label) {
  require is_rule(taken, made, end)

  claim branches_last(made) and taken.size > 0
  claim taken[0].target() is not none or every item in taken { item is not :jump(_) }
  claim if taken[0] is :jump(_) {
    every item in made { item is :jump(_) }
  }
}

proof fn finds_instruction(listing: [Instruction], from: Int, at: Int, to: Int) {
  require 0 <= from <= at < to <= listing.size, listing[at] != gap
  decreases at - from

  spec code = instructions_in(listing, from, to)
  spec is_reached = every earlier in from..at { listing[earlier].target() is none }
  claim code.size > 0 and code.has(listing[at])
  claim if branches_last(code) { is_reached }
  claim if is_reached and code[0].target() is not none { code[0] == listing[at] }

  if from < at { finds_instruction(listing, from + 1, at, to) }
}

spec fn is_traced_edit(
  before: [Instruction],
  origins: [Position],
  after: [Instruction],
  new_origins: [Position],
  from: Int,
  to: Int,
) -> Bool {
  is_rewritten(before, after, from, to)
    and inherits(before, origins, after, new_origins, from, to)
    and are_distinct(before, origins)
    and are_distinct(after, new_origins)
}

proof fn stretch_keeps_pause(
  before: [Instruction],
  origins: [Position],
  after: [Instruction],
  new_origins: [Position],
  spot: Spot,
  to: Int,
  at: Int,
  origin: Int,
) {
  require is_traced_edit(before, origins, after, new_origins, spot.at, to),
    is_pause(after, new_origins, at, origin)

  claim can_pause(before, origins, origin)
  claim times_before(before, origins, spot, to, origin)
    == times_before(after, new_origins, spot, to, origin)

  from = spot.at
  (taken, made) = (instructions_in(before, from, to), instructions_in(after, from, to))
  stretch_runs_once(after, new_origins, spot, to, at, origin)
  if not from <= at < to {
    stretch_runs_once(before, origins, spot, to, at, origin)
  } else if keeps_division(taken) {
    rest_goes_alike(before, after, spot, to)
    prove is_pause(before, origins, at, origin)
    other = step(after, spot).state
    alike_stretches_run_as_often(before, after, origins, step(before, spot), other, to, origin)
  } else {
    rule_is_silent(taken, made, u32(to), spot.state)
    rule_keeps_jumps(taken, made, u32(to))
    finds_instruction(after, from, at, to)
    prove every source in from..to {
      if stands_for(before, origins, source, origin)
          and every earlier in from..source { before[earlier].target() is none } {
        is_pause(before, origins, source, origin)
          and times_before(before, origins, spot, to, origin) == 1
      }
    } by {
      finds_instruction(before, from, source, to)
      stretch_runs_once(before, origins, spot, to, source, origin)
    }
  }
}

proof fn rewritten_run_tallies(
  before: [Instruction],
  origins: [Position],
  after: [Instruction],
  new_origins: [Position],
  from: Int,
  to: Int,
  at: Int,
  spot: Spot,
  tally: Tally,
  steps: Int,
) {
  require is_traced_edit(before, origins, after, new_origins, from, to),
    is_pause(after, new_origins, at, tally.origin)
  require not from < spot.at < to, tallies_within(after, new_origins, spot, tally, steps)
  decreases max(steps, 0)

  claim tallies(before, origins, spot, tally)

  if spot.at != from {
    step_keeps_tally(before, origins, spot, tally)
    if not 0 <= spot.at < before.size { return }
    (next, left) = (step(after, spot), tally.past(after, new_origins, spot.at))
    rewritten_run_tallies(before, origins, after, new_origins, from, to, at, next, left, steps - 1)
    return
  }

  (taken, made) = (instructions_in(before, from, to), instructions_in(after, from, to))
  rule_runs_alike(taken, made, u32(to), spot.state)
  stretch_keeps_tally(before, origins, spot, to, tally, steps)
  stretch_keeps_tally(after, new_origins, spot, to, tally, steps)
  stretch_keeps_pause(before, origins, after, new_origins, spot, to, at, tally.origin)
  stretch_keeps_outcomes(before, spot, to, :begins_with([]), 0)  // This says where it can exit.
  exit = run_all(taken, spot.state, to)
  rest = tally.less(times_before(after, new_origins, spot, to, tally.origin))
  rewritten_run_tallies(before, origins, after, new_origins, from, to, at, exit, rest, steps - 1)
}

proof fn rewriting_keeps_pauses(
  before: [Instruction],
  origins: [Position],
  after: [Instruction],
  new_origins: [Position],
  from: Int,
  to: Int,
) {
  require is_traced_edit(before, origins, after, new_origins, from, to)

  claim keeps_pauses(before, origins, after, new_origins)

  prove every state: State {
    every tally: Tally {
      keeps_tally(before, origins, after, new_origins, state, tally)
    }
  } by {
    start = Spot { at: 0, state }
    prove every at in 0..after.size {
      if is_pause(after, new_origins, at, tally.origin) {
        can_pause(before, origins, tally.origin)
          and (not tallies(after, new_origins, start, tally)
            or tallies(before, origins, start, tally))
      }
    } by {
      inside = Spot { at: from, state }
      stretch_keeps_pause(before, origins, after, new_origins, inside, to, at, tally.origin)
      prove every steps: Steps {
        if tallies_within(after, new_origins, start, tally, steps.count) {
          tallies(before, origins, start, tally)
        }
      } by {
        rewritten_run_tallies(
          before, origins, after, new_origins, from, to, at, start, tally, steps.count,
        )
      }
    }
  }
}

// A threaded branch only skips a gap and a jump, so the tally mustn't be that jump's.
proof fn threaded_run_tallies(
  before: [Instruction],
  after: [Instruction],
  origins: [Position],
  label: Label,
  next: Int,
  other: Label,
  spot: Spot,
  tally: Tally,
  steps: Int,
) {
  require is_redirected(before, after, label, other), leads_on(before, label, next, other)
  require next == other or not stands_for(before, origins, next, tally.origin)
  require tallies_within(after, origins, spot, tally, steps)
  decreases max(steps, 0)

  claim tallies(before, origins, spot, tally)

  if not 0 <= spot.at < before.size { return }
  (slow, quick, left) = (step(before, spot), step(after, spot), tally.past(after, origins, spot.at))
  threaded_run_tallies(before, after, origins, label, next, other, quick, left, steps - 1)
  if slow == quick { return }
  gap_keeps_tally(before, origins, label, next, slow.state, left)
  step_keeps_tally(before, origins, Spot { at: next, state: slow.state }, left)
}

proof fn threading_keeps_pauses(
  before: [Instruction],
  after: [Instruction],
  origins: [Position],
  label: Label,
  next: Int,
  other: Label,
) {
  require is_redirected(before, after, label, other), leads_on(before, label, next, other)
  require are_distinct(before, origins)

  claim keeps_pauses(before, origins, after, origins)

  prove every state: State {
    every tally: Tally { keeps_tally(before, origins, after, origins, state, tally) }
  } by {
    start = Spot { at: 0, state }
    if can_pause(after, origins, tally.origin) {
      // No two have the same origin, so this isn't that of the jump that's skipped.
      prove next == other or not stands_for(before, origins, next, tally.origin)
      prove every steps: Steps {
        if tallies_within(after, origins, start, tally, steps.count) {
          tallies(before, origins, start, tally)
        }
      } by {
        threaded_run_tallies(before, after, origins, label, next, other, start, tally, steps.count)
      }
    }
  }
}
