part of edits

// Whether some instructions run without a command or a division by zero.
spec fn is_silent(code: [Instruction], state: State) -> Bool {
  if code.size == 0 { return true }
  (next, exit) = (state_after(code[0], state), exit_of(code[0], state))
  next.commands == state.commands
    and (exit == :to_target or (exit == :onward and is_silent(code[1..], next)))
}

spec fn silent_visit(origin: Int, state: State) -> Visit {
  Visit { at: origin, before: state.commands, after: state.commands, divides_by_zero: false }
}

spec fn are_silent(
  first: Instruction,
  second: Instruction,
  third: Instruction,
  state: State,
) -> Bool {
  next = state_after(first, state)
  if is_command(first) or exit_of(first, state) == :stop { return false }
  if first is :jump(_) { return true }
  not is_command(second)
    and not is_command(third)
    and exit_of(second, next) != :stop
    and exit_of(third, state_after(second, next)) != :stop
}

spec fn is_command(item: Instruction) -> Bool { item is :forward | :turn | :pen_up | :pen_down }

proof fn window_is_silent(window: Window, state: State) {
  claim if rewrite_for(window) is some(rewrite) and fits_three(rewrite) {
    made = rewrite.replacement()
    second = if rewrite.taken > 1 { window.1 } else { gap }
    third = if rewrite.taken > 2 { window.2 } else { gap }
    are_silent(window.0, second, third, state)
      and are_silent(made.get(0) else gap, made.get(1) else gap, gap, state)
  }
}

proof fn rule_is_silent(taken: [Instruction], made: [Instruction], end: Label, state: State) {
  require is_rule(taken, made, end), not keeps_division(taken)

  claim is_silent(taken, state) and is_silent(made, state)

  rule_fits_three(taken, made, end)
  window_is_silent(window_of(taken, end), state)
}

// Whether a run makes a visit before it leaves a stretch that ends at `to`.
spec fn visits_before(
  listing: [Instruction],
  origins: [Position],
  spot: Spot,
  to: Int,
  visit: Visit,
) -> Bool {
  decreases max(to - spot.at, 0)

  if not 0 <= spot.at < to <= listing.size { return false }
  is_visit(listing, origins, spot, visit)
    or (exit_of(listing[spot.at], spot.state) == :onward
      and visits_before(
        listing,
        origins,
        Spot { at: spot.at + 1, state: state_after(listing[spot.at], spot.state) },
        to,
        visit,
      ))
}

proof fn stretch_keeps_visits(
  listing: [Instruction],
  origins: [Position],
  spot: Spot,
  to: Int,
  visit: Visit,
  steps: Int,
) {
  require 0 <= spot.at < to <= listing.size
  decreases to - spot.at

  spec exit = run_all(instructions_in(listing, spot.at, to), spot.state, to)
  spec is_inside = visits_before(listing, origins, spot, to, visit)
  claim visits(listing, origins, spot, visit)
    == (is_inside or visits(listing, origins, exit, visit))
  claim if visits_within(listing, origins, spot, visit, steps) {
    is_inside or visits_within(listing, origins, exit, visit, steps - 1)
  }

  (item, next, rest) =
    (listing[spot.at], step(listing, spot), instructions_in(listing, spot.at + 1, to))
  visits_now_or_later(listing, origins, spot, visit)
  one_more_step_is_spare(listing, origins, next, visit, steps)
  if exit_of(item, spot.state) == :onward and next.at < to {
    stretch_keeps_visits(listing, origins, next, to, visit, steps)
  }
}

proof fn silent_stretch_visits(
  listing: [Instruction],
  origins: [Position],
  spot: Spot,
  to: Int,
  visit: Visit,
) {
  require 0 <= spot.at <= to <= listing.size,
    is_silent(instructions_in(listing, spot.at, to), spot.state)
  decreases to - spot.at

  claim if visits_before(listing, origins, spot, to, visit) {
    visit == silent_visit(visit.at, spot.state)
      and any at in spot.at..to { listing[at] != gap and origin_at(origins, at) == visit.at }
  }

  claim if visit == silent_visit(visit.at, spot.state)
      and is_run_in(listing, origins, spot.at, to, visit.at) {
    visits_before(listing, origins, spot, to, visit)
  }

  if spot.at == to { return }
  (item, next, rest) =
    (listing[spot.at], step(listing, spot), instructions_in(listing, spot.at + 1, to))
  if exit_of(item, spot.state) == :onward {
    silent_stretch_visits(listing, origins, next, to, visit)
  }
}

proof fn alike_stretches_visit(
  before: [Instruction],
  after: [Instruction],
  origins: [Position],
  spot: Spot,
  other: State,
  to: Int,
  visit: Visit,
) {
  require 0 <= spot.at <= to <= before.size, before.size == after.size
  require every at in spot.at..to { before[at] == after[at] }
  require go_alike(instructions_in(before, spot.at, to), spot.state, other)
  decreases to - spot.at

  claim visits_before(before, origins, spot, to, visit)
    == visits_before(after, origins, Spot { ..spot, state: other }, to, visit)

  if spot.at == to { return }
  item = before[spot.at]
  next = Spot { at: spot.at + 1, state: state_after(item, spot.state) }
  alike_stretches_visit(before, after, origins, next, state_after(item, other), to, visit)
}

proof fn rest_goes_alike(before: [Instruction], after: [Instruction], spot: Spot, to: Int) {
  spec (from, state) = (spot.at, spot.state)

  require is_rewritten(before, after, from, to), keeps_division(instructions_in(before, from, to))
  require differ_only_in(before, after, from, from + 1), before[from] != gap

  spec (first, second) = (state_after(before[from], state), state_after(after[from], state))
  claim after[from] == left_of(before[from]) and exit_of(before[from], state) == :onward
  claim first.commands == state.commands
    and go_alike(instructions_in(before, from + 1, to), first, second)

  (taken, made) = (instructions_in(before, from, to), instructions_in(after, from, to))
  dividend_is_unseen(taken, made, u32(to), state)
}

proof fn stretch_visit_descends(
  before: [Instruction],
  origins: [Position],
  after: [Instruction],
  new_origins: [Position],
  spot: Spot,
  to: Int,
  visit: Visit,
) {
  require is_rewritten(before, after, spot.at, to),
    inherits(before, origins, after, new_origins, spot.at, to),
    visits_before(after, new_origins, spot, to, visit)

  claim visits_before(before, origins, spot, to, visit)

  (taken, made) = (instructions_in(before, spot.at, to), instructions_in(after, spot.at, to))
  if not keeps_division(taken) {
    rule_is_silent(taken, made, u32(to), spot.state)
    silent_stretch_visits(after, new_origins, spot, to, visit)
    silent_stretch_visits(before, origins, spot, to, visit)
  } else {
    rest_goes_alike(before, after, spot, to)
    other = step(after, spot).state
    alike_stretches_visit(before, after, origins, step(before, spot), other, to, visit)
  }
}

proof fn rewritten_run_descends(
  before: [Instruction],
  origins: [Position],
  after: [Instruction],
  new_origins: [Position],
  from: Int,
  to: Int,
  spot: Spot,
  visit: Visit,
  steps: Int,
) {
  require is_rewritten(before, after, from, to),
    inherits(before, origins, after, new_origins, from, to)
  require not from < spot.at < to
  decreases max(steps, 0)

  claim if visits_within(after, new_origins, spot, visit, steps) {
    visits(before, origins, spot, visit)
  }

  if not visits_within(after, new_origins, spot, visit, steps) { return }
  if spot.at != from {
    visits_now_or_later(before, origins, spot, visit)
    rewritten_run_descends(
      before,
      origins,
      after,
      new_origins,
      from,
      to,
      step(after, spot),
      visit,
      steps - 1,
    )
    return
  }

  (taken, made) = (instructions_in(before, from, to), instructions_in(after, from, to))
  rule_runs_alike(taken, made, u32(to), spot.state)
  stretch_keeps_visits(before, origins, spot, to, visit, steps)
  stretch_keeps_visits(after, new_origins, spot, to, visit, steps)
  if visits_before(after, new_origins, spot, to, visit) {
    stretch_visit_descends(before, origins, after, new_origins, spot, to, visit)
  } else {
    stretch_keeps_outcomes(before, spot, to, :begins_with([]), 0)  // This says where it can exit.
    rewritten_run_descends(
      before,
      origins,
      after,
      new_origins,
      from,
      to,
      run_all(taken, spot.state, to),
      visit,
      steps - 1,
    )
  }
}

proof fn threaded_run_descends(
  before: [Instruction],
  after: [Instruction],
  origins: [Position],
  label: Label,
  next: Int,
  other: Label,
  spot: Spot,
  visit: Visit,
  steps: Int,
) {
  require is_redirected(before, after, label, other), leads_on(before, label, next, other)
  decreases max(steps, 0)

  claim if visits_within(after, origins, spot, visit, steps) {
    visits(before, origins, spot, visit)
  }

  if steps <= 0 { return }
  (slow, quick) = (step(before, spot), step(after, spot))
  threaded_run_descends(before, after, origins, label, next, other, quick, visit, steps - 1)
  if 0 <= spot.at < before.size { target_is_only_a_place(before[spot.at], other, spot.state) }
  if slow == quick { return }
  gap_has_no_visits(before, origins, label, next, slow.state, visit, 0)
  visits_now_or_later(before, origins, Spot { at: next, state: slow.state }, visit)
}
