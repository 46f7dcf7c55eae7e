part of meaning

pub proof fn top_goes_back(stack: Stack) { claim stack.popped().pushed(stack.top()) == stack }

pub proof fn target_is_only_a_place(instruction: Instruction, target: u32, state: State) {
  claim state_after(instruction.with_target(target), state) == state_after(instruction, state)
  claim exit_of(instruction.with_target(target), state) == exit_of(instruction, state)
}

// What a run has shown, it goes on showing.
pub proof fn stays_shown(listing: [Instruction], spot: Spot, outcome: Outcome, steps: Int) {
  require shows_after(listing, spot, outcome, steps)
  decreases max(steps, 0)

  claim shows_after(listing, step(listing, spot), outcome, steps)

  if steps > 0 {
    stays_shown(listing, step(listing, spot), outcome, steps - 1)
  }
}

pub proof fn is_led_to(listing: [Instruction], spot: Spot, outcome: Outcome, steps: Steps) {
  require shows_after(listing, spot, outcome, steps.count)

  claim leads_to(listing, spot, outcome)
}

pub proof fn step_keeps_outcomes(listing: [Instruction], spot: Spot, outcome: Outcome) {
  claim leads_to(listing, spot, outcome) == leads_to(listing, step(listing, spot), outcome)

  next = step(listing, spot)
  prove every steps: Steps {
    if shows_after(listing, spot, outcome, steps.count) { leads_to(listing, next, outcome) }
  } by {
    stays_shown(listing, spot, outcome, steps.count)
    is_led_to(listing, next, outcome, steps)
  }

  prove every steps: Steps {
    if shows_after(listing, next, outcome, steps.count) { leads_to(listing, spot, outcome) }
  } by {
    is_led_to(listing, spot, outcome, Steps { count: max(steps.count, 0) + 1 })
  }
}

pub proof fn acts_like_itself(listing: [Instruction]) { claim act_alike(listing, listing) }

pub proof fn likeness_carries(first: [Instruction], second: [Instruction], third: [Instruction]) {
  require act_alike(first, second), act_alike(second, third)

  claim act_alike(first, third) and act_alike(third, first)
}

pub spec fn is_gap(listing: [Instruction], from: Int, to: Int) -> Bool {
  0 <= from <= to <= listing.size and every at in from..to { listing[at] == gap }
}

pub proof fn gap_keeps_outcomes(
  listing: [Instruction],
  from: Int,
  to: Int,
  state: State,
  outcome: Outcome,
  steps: Int,
) {
  require is_gap(listing, from, to)
  decreases to - from

  claim leads_to(listing, Spot { at: from, state }, outcome)
    == leads_to(listing, Spot { at: to, state }, outcome)
  claim if shows_after(listing, Spot { at: from, state }, outcome, steps) {
    shows_after(listing, Spot { at: to, state }, outcome, steps)
  }

  if from == to { return }
  spot = Spot { at: from, state }
  step_keeps_outcomes(listing, spot, outcome)
  if shows_after(listing, spot, outcome, steps) { stays_shown(listing, spot, outcome, steps) }
  gap_keeps_outcomes(listing, from + 1, to, state, outcome, steps)
}

pub proof fn instruction_keeps_outcomes(listing: [Instruction], spot: Spot, next: Int) {
  require 0 <= spot.at, is_gap(listing, spot.at + 1, next)

  claim every outcome: Outcome {
    leads_to(listing, performed(listing[spot.at], spot.state, next), outcome)
      == leads_to(listing, spot, outcome)
  } by {
    step_keeps_outcomes(listing, spot, outcome)
    gap_keeps_outcomes(listing, spot.at + 1, next, step(listing, spot).state, outcome, 0)
  }
}

// Whether a second program gets to what a first has shown after some steps.
pub spec fn is_followed(
  first: [Instruction],
  second: [Instruction],
  state: State,
  outcome: Outcome,
  steps: Int,
) -> Bool {
  start = Spot { at: 0, state }
  not shows_after(first, start, outcome, steps) or leads_to(second, start, outcome)
}

pub proof fn operands_read_alike(first: [u8], at: Int, second: [u8], place: Int, opcode: u8) {
  require 0 <= at <= first.size - size_for(opcode), 0 <= place <= second.size - size_for(opcode)
  require every spot in at + 1..at + size_for(opcode) { first[spot] == second[spot - at + place] }

  claim if size_for(opcode) > 1 { byte_at(first, at + 1) == byte_at(second, place + 1) }
  claim if 0x01 <= opcode <= 0x03 {
    value_at(first, at, opcode) == value_at(second, place, opcode)
  }

  claim if 0x40 <= opcode <= 0x42 {
    target_at(first, at) - at == target_at(second, place) - place
  }
}

spec fn commands_of(outcome: Outcome) -> [Command] {
  match outcome {
    :begins_with(commands) | :divides_by_zero(commands) => commands
    :finishes(state) => state.commands
  }
}

// Whether one run could show both.
pub spec fn are_compatible(a: Outcome, b: Outcome) -> Bool {
  a == b
    or (a is :begins_with(_) and commands_of(a).is_prefix_of(commands_of(b)))
    or (b is :begins_with(_) and commands_of(b).is_prefix_of(commands_of(a)))
}

proof fn both_are_shown(
  listing: [Instruction],
  spot: Spot,
  a: Outcome,
  b: Outcome,
  a_steps: Int,
  b_steps: Int,
) {
  require shows_after(listing, spot, a, a_steps), shows_after(listing, spot, b, b_steps)
  decreases max(max(a_steps, b_steps), 0)

  claim are_compatible(a, b)

  if a_steps <= 0 and b_steps <= 0 { return }
  both_are_shown(listing, step(listing, spot), a, b, a_steps - 1, b_steps - 1)
}

pub proof fn outcomes_are_compatible(listing: [Instruction], spot: Spot, a: Outcome, b: Outcome) {
  require leads_to(listing, spot, a), leads_to(listing, spot, b)

  claim are_compatible(a, b)

  prove every a_steps: Steps {
    every b_steps: Steps {
      if shows_after(listing, spot, a, a_steps.count)
          and shows_after(listing, spot, b, b_steps.count) {
        are_compatible(a, b)
      }
    }
  } by {
    both_are_shown(listing, spot, a, b, a_steps.count, b_steps.count)
  }
}
