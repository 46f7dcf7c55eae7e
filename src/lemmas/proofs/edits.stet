part of edits

// Runs some instructions until one leaves them, or they get to `end`.
spec fn run_all(code: [Instruction], state: State, end: Int) -> Spot {
  if code.size == 0 { return Spot { at: end, state } }
  if exit_of(code[0], state) != :onward { return performed(code[0], state, end) }
  run_all(code[1..], state_after(code[0], state), end)
}

spec fn run_three(
  first: Instruction,
  second: Instruction,
  third: Instruction,
  state: State,
  end: Int,
) -> Spot {
  if exit_of(first, state) != :onward { return performed(first, state, end) }
  next = state_after(first, state)
  if exit_of(second, next) != :onward { return performed(second, next, end) }
  performed(third, state_after(second, next), end)
}

proof fn runs_as_three(code: [Instruction], state: State, end: Int) {
  require code.size <= 3

  claim run_all(code, state, end)
    == run_three(code.get(0) else gap, code.get(1) else gap, code.get(2) else gap, state, end)
}

// Here the length does matter. The lemmas on the rules that keep no division go through three
// instructions one by one, as `run_three` does, and a longer rule would need them to go further.
spec fn fits_three(rewrite: Rewrite) -> Bool { rewrite.taken <= 3 }

proof fn rule_fits_three(taken: [Instruction], made: [Instruction], end: Label) {
  require is_rule(taken, made, end), not keeps_division(taken)

  claim rewrite_for(window_of(taken, end)) is some(rewrite) and fits_three(rewrite)
}

proof fn rule_runs_alike(taken: [Instruction], made: [Instruction], end: Label, state: State) {
  require is_rule(taken, made, end)

  claim run_all(taken, state, end) == run_all(made, state, end)

  if keeps_division(taken) {
    dividend_is_unseen(taken, made, end, state)
  } else {
    rule_fits_three(taken, made, end)  // So the two lemmas below cover it.
    runs_as_three(made, state, end)
    window_runs_alike(window_of(taken, end), end, state)
  }
}

// Whether some instructions give the same commands, and go the same way, from either state.
spec fn go_alike(code: [Instruction], first: State, second: State) -> Bool {
  if first.commands != second.commands { return false }
  if code.size == 0 { return true }
  exit_of(code[0], first) == exit_of(code[0], second)
    and go_alike(code[1..], state_after(code[0], first), state_after(code[0], second))
}

// What the rule that keeps a division leaves in place of the dividend's operator.
spec fn left_of(operator: Instruction) -> Instruction {
  if operator is :negate | :is_zero { gap } else { :drop }
}

proof fn dividend_is_unseen(taken: [Instruction], made: [Instruction], end: Label, state: State) {
  require is_rule(taken, made, end), keeps_division(taken)

  spec (operator, left) = (taken[0], left_of(taken[0]))
  spec (first, second) = (state_after(operator, state), state_after(left, state))
  claim made == without_gap(left) + taken[1..]
  claim exit_of(operator, state) == :onward and first.commands == state.commands
  claim go_alike(taken[1..], first, second)
  claim run_all(taken, state, end) == run_all(made, state, end)

  prove taken[1..] == [:swap, taken[2], :drop]
  prove operator is :add | :subtract | :multiply | :less | :equal | :negate | :is_zero
  prove differ_at_top(first, second)  // Only the dividend has changed.
  quotient_is_unseen(taken[2], first, second, end)
}

spec fn differ_at_top(first: State, second: State) -> Bool {
  first.stack.popped() == second.stack.popped()
    and first.variables == second.variables
    and first.commands == second.commands
}

proof fn quotient_is_unseen(division: Instruction, first: State, second: State, end: Int) {
  require division is :divide | :remainder, differ_at_top(first, second)

  spec code = [Instruction.swap, division, :drop]
  claim go_alike(code, first, second) and run_all(code, first, end) == run_all(code, second, end)

  (a, b) = (state_after(:swap, first), state_after(:swap, second))
  (c, d) = (state_after(division, a), state_after(division, b))

  // Only the quotients differ, and a division by zero leaves none.
  prove differ_at_top(c, d) and (a.stack.top() != 0 or c == d)
}

proof fn window_runs_alike(window: Window, end: Label, state: State) {
  claim if rewrite_for(window) is some(rewrite)
      and fits_three(rewrite)
      and (rewrite.taken > 1 or window.1 == :label(end))
      and (rewrite.taken > 2 or window.2 == :label(end)) {
    made = rewrite.replacement()
    second = if rewrite.taken > 1 { window.1 } else { gap }
    third = if rewrite.taken > 2 { window.2 } else { gap }
    rewrite.taken > 0
      and run_three(window.0, second, third, state, end)
        == run_three(made.get(0) else gap, made.get(1) else gap, gap, state, end)
  } by {
    top_goes_back(state.stack)
    top_goes_back(state.stack.popped())
    cases window.0  // Without this it's a long search, which each importer's release would repeat.
  }
}

proof fn stretch_keeps_outcomes(
  listing: [Instruction],
  spot: Spot,
  to: Int,
  outcome: Outcome,
  steps: Int,
) {
  require 0 <= spot.at < to <= listing.size
  decreases to - spot.at

  spec exit = run_all(instructions_in(listing, spot.at, to), spot.state, to)
  claim leads_to(listing, spot, outcome) == leads_to(listing, exit, outcome)
  claim if steps > 0 and shows_after(listing, spot, outcome, steps) {
    shows_after(listing, exit, outcome, steps - 1)
  }

  claim exit.at == to
    or exit.at == -1
    or any item in listing { item.target() is some(target) and target == exit.at }

  (item, next, rest) =
    (listing[spot.at], step(listing, spot), instructions_in(listing, spot.at + 1, to))
  step_keeps_outcomes(listing, spot, outcome)
  if shows_after(listing, spot, outcome, steps) { stays_shown(listing, spot, outcome, steps) }
  prove ([item] + rest)[1..] == rest
  if exit_of(item, spot.state) == :onward and next.at < to {
    stretch_keeps_outcomes(listing, next, to, outcome, steps)
  }
}

spec fn is_patched(before: [Instruction], after: [Instruction], from: Int, to: Int) -> Bool {
  differ_only_in(before, after, from, to)
    and is_unentered(before, from, to)
    and every state: State {
      run_all(instructions_in(before, from, to), state, to)
        == run_all(instructions_in(after, from, to), state, to)
    }
}

proof fn stretch_is_followed(before: [Instruction], after: [Instruction], from: Int, to: Int) {
  require is_patched(before, after, from, to)

  claim every state: State {
    every outcome: Outcome {
      every steps: Steps { is_followed(before, after, state, outcome, steps.count) }
    }
  } by {
    patched_run_is_alike(before, after, from, to, Spot { at: 0, state }, outcome, steps.count)
  }
}

proof fn patched_run_is_alike(
  before: [Instruction],
  after: [Instruction],
  from: Int,
  to: Int,
  spot: Spot,
  outcome: Outcome,
  steps: Int,
) {
  require is_patched(before, after, from, to), not from < spot.at < to
  decreases max(steps, 0)

  claim if shows_after(before, spot, outcome, steps) { leads_to(after, spot, outcome) }

  if not shows_after(before, spot, outcome, steps) { return }
  if steps <= 0 { return }
  if spot.at == from {
    stretch_keeps_outcomes(before, spot, to, outcome, steps)
    stretch_keeps_outcomes(after, spot, to, outcome, steps)
    exit = run_all(instructions_in(before, from, to), spot.state, to)
    patched_run_is_alike(before, after, from, to, exit, outcome, steps - 1)
  } else {
    step_keeps_outcomes(after, spot, outcome)
    patched_run_is_alike(before, after, from, to, step(before, spot), outcome, steps - 1)
  }
}

proof fn passes_on(
  listing: [Instruction],
  label: Label,
  next: Int,
  other: Label,
  state: State,
  outcome: Outcome,
  steps: Int,
) {
  require leads_on(listing, label, next, other)

  claim leads_to(listing, Spot { at: label, state }, outcome)
    == leads_to(listing, Spot { at: other, state }, outcome)
  claim if shows_after(listing, Spot { at: label, state }, outcome, steps) {
    shows_after(listing, Spot { at: other, state }, outcome, steps)
  }

  gap_keeps_outcomes(listing, label, next, state, outcome, steps)
  if next == other { return }
  spot = Spot { at: next, state }
  step_keeps_outcomes(listing, spot, outcome)
  if shows_after(listing, spot, outcome, steps) { stays_shown(listing, spot, outcome, steps) }
}

proof fn threaded_run_is_alike(
  before: [Instruction],
  after: [Instruction],
  label: Label,
  next: Int,
  other: Label,
  spot: Spot,
  outcome: Outcome,
  steps: Int,
) {
  require is_redirected(before, after, label, other), leads_on(before, label, next, other)
  decreases max(steps, 0)

  claim if shows_after(before, spot, outcome, steps) { leads_to(after, spot, outcome) }
  claim if shows_after(after, spot, outcome, steps) { leads_to(before, spot, outcome) }

  if steps <= 0 {
    if not shows_after(before, spot, outcome, steps) { return }
    return
  }

  (slow, quick) = (step(before, spot), step(after, spot))
  step_keeps_outcomes(before, spot, outcome)
  threaded_run_is_alike(before, after, label, next, other, quick, outcome, steps - 1)
  if slow == quick { return }
  target_is_only_a_place(before[spot.at], other, spot.state)
  passes_on(before, label, next, other, slow.state, outcome, steps - 1)
}
