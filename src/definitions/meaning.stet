// Says what a whole program does, for the claims that tidying doesn't change that. The interpreter
// is proved to follow it.

part proofs/meaning

import ../bytecode/instruction { Command, Instruction }
import ./format { is_start, size_for, target_at }

// A listing has an item for each byte of a program. That's the instruction which starts there, or
// else a gap, which does nothing. Its branches name positions.
pub const gap: Instruction = :label(0)

pub spec fn listing_of(bytes: [u8]) -> [Instruction] {
  opaque

  claim result.size == bytes.size
  claim every at in 0..bytes.size {
    result[at] == if is_start(bytes, at) { instruction_at(bytes, at, bytes[at]) } else { gap }
  }

  range_list(0, bytes.size)
    .map(at => if is_start(bytes, at) { instruction_at(bytes, at, bytes[at]) } else { gap })
}

// The instruction with an opcode, and the operand that follows a position.
pub spec fn instruction_at(bytes: [u8], at: Int, opcode: u8) -> Instruction {
  instruction_for(
    opcode,
    byte_at(bytes, at + 1),
    value_at(bytes, at, opcode),
    u32.wrap(target_at(bytes, at)),
  )
}

pub spec fn instruction_for(opcode: u8, variable: u8, value: i32, target: u32) -> Instruction {
  match opcode {
    0x01..=0x03 => :push(value)
    0x04 => :load(variable)
    0x05 => :store(variable)
    0x10 => :dup
    0x11 => :drop
    0x12 => :swap
    0x13 => :over
    0x20 => :add
    0x21 => :subtract
    0x22 => :multiply
    0x23 => :divide
    0x24 => :remainder
    0x25 => :less
    0x26 => :equal
    0x27 => :negate
    0x28 => :is_zero
    0x30 => :forward
    0x31 => :turn
    0x32 => :pen_up
    0x33 => :pen_down
    0x40 => :jump(target)
    0x41 => :jump_if_zero(target)
    0x42 => :jump_if_not_zero(target)
    else => gap
  }
}

// The operand that follows a position, for a push with this opcode.
pub spec fn value_at(bytes: [u8], at: Int, opcode: u8) -> i32 {
  opaque

  (first, second) = (byte_at(bytes, at + 1), byte_at(bytes, at + 2))
  (third, fourth) = (byte_at(bytes, at + 3), byte_at(bytes, at + 4))
  match opcode {
    0x01 => i32(signed(first))
    0x02 => i32(first + 0x100 * signed(second))
    else => i32(first + 0x100 * second + 0x1_0000 * third + 0x100_0000 * signed(fourth))
  }
}

spec fn signed(byte: u8) -> Int {
  if byte < 0x80 { byte } else { byte - 0x100 }
}

pub spec fn byte_at(bytes: [u8], at: Int) -> u8 {
  if 0 <= at < bytes.size { bytes[at] } else { 0 }
}

// A stack rests on endless zeros, which aren't listed. So stacks that act alike are equal.
pub spec type Stack { numbers: List<i32> }
  claim @numbers.size == 0 or @numbers[0] != 0

pub spec fn Stack.of(numbers: [i32]) -> Stack {
  if numbers.size == 0 { return Stack { numbers: [] } }
  Stack.of(numbers[..numbers.size - 1]).pushed(numbers[numbers.size - 1])
}

pub spec fn Stack.top(self) -> i32 {
  if @numbers.size == 0 { 0 } else { @numbers[@numbers.size - 1] }
}

pub spec fn Stack.popped(self) -> Stack { Stack { numbers: @numbers[..max(@numbers.size - 1, 0)] } }

pub spec fn Stack.pushed(self, number: i32) -> Stack {
  claim result.top() == number and result.popped() == self

  if @numbers.size == 0 and number == 0 { self } else { Stack { numbers: @numbers + [number] } }
}

// `commands` is all that the turtle has been told so far.
pub spec data State { stack: Stack, variables: [i32; 256], commands: List<Command> }

pub spec fn state_after(instruction: Instruction, state: State) -> State {
  opaque

  var after = State { ..state, stack: stack_after(instruction, state) }
  match instruction {
    :store(variable) => after.variables[variable] = state.stack.top()
    :forward => after.commands = state.commands + [Command.forward(state.stack.top())]
    :turn => after.commands = state.commands + [Command.turn(state.stack.top())]
    :pen_up => after.commands = state.commands + [Command.pen_up]
    :pen_down => after.commands = state.commands + [Command.pen_down]
    else => {}
  }

  after
}

spec fn stack_after(instruction: Instruction, state: State) -> Stack {
  stack = state.stack
  (a, b, rest) = (stack.popped().top(), stack.top(), stack.popped().popped())
  match instruction {
    :push(value) => stack.pushed(value)
    :load(variable) => stack.pushed(state.variables[variable])
    :dup => stack.pushed(b)
    :over => stack.pushed(a)
    :swap => rest.pushed(b).pushed(a)
    :add => rest.pushed(i32.wrap(a + b))
    :subtract => rest.pushed(i32.wrap(a - b))
    :multiply => rest.pushed(i32.wrap(a * b))
    :divide => if b == 0 { rest } else { rest.pushed(i32.wrap(Int(a) / b)) }
    :remainder => if b == 0 { rest } else { rest.pushed(i32.wrap(Int(a) % b)) }
    :less => rest.pushed(if a < b { 1 } else { 0 })
    :equal => rest.pushed(if a == b { 1 } else { 0 })
    :negate => stack.popped().pushed(i32.wrap(-Int(b)))
    :is_zero => stack.popped().pushed(if b == 0 { 1 } else { 0 })
    :store(_) | :drop | :forward | :turn | :jump_if_zero(_) | :jump_if_not_zero(_) => stack.popped()
    :pen_up | :pen_down | :jump(_) | :label(_) => stack
  }
}

// Where an instruction sends the program.
pub type Exit = onward | to_target | stop

pub spec fn exit_of(instruction: Instruction, state: State) -> Exit {
  claim if result == :to_target { instruction.target() is not none }

  match instruction {
    :jump(_) => :to_target
    :jump_if_zero(_) if state.stack.top() == 0 => :to_target
    :jump_if_not_zero(_) if state.stack.top() != 0 => :to_target
    :divide | :remainder if state.stack.top() == 0 => :stop
    else => :onward
  }
}

// How far a run has got. After a division by zero, it's at -1.
pub spec data Spot { at: Int, state: State }

// A run that has ended stays as it is.
pub spec fn step(listing: [Instruction], spot: Spot) -> Spot {
  if not 0 <= spot.at < listing.size { return spot }
  performed(listing[spot.at], spot.state, spot.at + 1)
}

pub spec fn performed(instruction: Instruction, state: State, next: Int) -> Spot {
  at = match exit_of(instruction, state) {
    :onward => next
    :to_target => Int(instruction.target() else 0)
    :stop => -1
  }

  Spot { at, state: state_after(instruction, state) }
}

// Where a run is after a number of instructions. Unlike `step`, this doesn't count the gaps.
pub spec fn spot_after(bytes: [u8], start: Spot, count: Int) -> Spot {
  decreases max(count, 0)

  if count <= 0 { return start }
  spot = spot_after(bytes, start, count - 1)
  opcode = bytes.get(spot.at) else return spot
  performed(instruction_at(bytes, spot.at, opcode), spot.state, spot.at + size_for(opcode))
}

// Something that can be seen of a run. The first covers runs that never end.
pub spec type Outcome =
  | begins_with(List<Command>)
  | finishes(State)
  | divides_by_zero(List<Command>)

pub spec fn shows(listing: [Instruction], spot: Spot, outcome: Outcome) -> Bool {
  match outcome {
    :begins_with(commands) => commands.is_prefix_of(spot.state.commands)
    :finishes(state) => spot.at == listing.size and spot.state == state
    :divides_by_zero(commands) => spot.at == -1 and spot.state.commands == commands
  }
}

pub spec fn shows_after(listing: [Instruction], spot: Spot, outcome: Outcome, steps: Int) -> Bool {
  decreases max(steps, 0)

  if steps <= 0 { return shows(listing, spot, outcome) }
  shows_after(listing, step(listing, spot), outcome, steps - 1)
}

pub spec data Steps { count: Int }

pub spec fn leads_to(listing: [Instruction], spot: Spot, outcome: Outcome) -> Bool {
  opaque

  any steps: Steps { shows_after(listing, spot, outcome, steps.count) }
}

// From any state, two programs give the turtle the same commands in the same order. Either both
// finish in the same state, or both divide by zero, or both run forever.
pub spec fn act_alike(first: [Instruction], second: [Instruction]) -> Bool {
  opaque

  every state: State {
    every outcome: Outcome {
      leads_to(first, Spot { at: 0, state }, outcome)
        == leads_to(second, Spot { at: 0, state }, outcome)
    }
  }
}
