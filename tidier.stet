// Shortens the bytecode that a children's turtle editor produces. README.md describes the format.

pub module

import ./src/bytecode/instruction
import ./src/bytecode/interpreter
import ./src/bytecode/program { Program, can_assemble, is_reason_for }
import ./src/definitions/format { has_fault, is_program }
import ./src/definitions/meaning { act_alike, listing_of }
import ./src/fast/fast
import ./src/fast/origins
import ./src/plain/slider

pub type Instruction = instruction.Instruction
pub type Label = instruction.Label
pub type Invalid = instruction.Invalid
pub type Unassembled = program.Unassembled
pub type Tidied = origins.Tidied
pub type Drawing = interpreter.Drawing
pub type Trace = interpreter.Trace
pub type Ending = interpreter.Ending
pub type Line = interpreter.Line
pub type Point = interpreter.Point

// Returns a program that draws the same lines, and is no longer.
pub fn tidy(bytes: [u8]) -> List<u8> fails Invalid {
  claim succeeds == is_program(bytes)
  claim if fails fault { has_fault(bytes, fault) }

  // The result is a program that's no longer. It gives the turtle the same commands in the same
  // order, and ends the same way.
  claim if succeeds { is_program(result) and result.size <= bytes.size }
  claim if succeeds { act_alike(listing_of(bytes), listing_of(result)) }

  // The only recursion is in a bit tree, which is at most five deep.
  claim never panics except ["deep recursion"]
  claim terminates

  fast_tidy(bytes)
}

// This claim has a function to itself. Beside those above, which are slow to evaluate, it would be
// tested on fewer calls.
fn fast_tidy(bytes: [u8]) -> List<u8> fails Invalid {
  tested claim same as plain_tidy

  fast.tidy(bytes) else refuse(bytes)
}

// This says what `tidy` has to return.
fn plain_tidy(bytes: [u8]) -> List<u8> fails Invalid { slider.tidy(program.decode(bytes)).encode() }

// Returns what `tidy` does, with the original instruction that each tidied one stands for.
pub fn tidy_with_origins(bytes: [u8]) -> Tidied fails Invalid {
  claim succeeds == is_program(bytes)
  claim if fails fault { has_fault(bytes, fault) }
  claim if succeeds { is_program(result.bytes) and result.bytes.size <= bytes.size }
  claim if succeeds { act_alike(listing_of(bytes), listing_of(result.bytes)) }
  claim if succeeds { result.is_mapped_to(bytes) and result.is_true_to(bytes) }
  claim if succeeds { result.misses_no_pause(bytes) }
  claim never panics except ["deep recursion"]
  claim terminates

  origins.tidy(bytes) else refuse(bytes)
}

// The fast tidier only finds that bytes are broken. The decoder takes the time to say what's wrong.
fn refuse(bytes: [u8]) -> never fails Invalid {
  proved require not is_program(bytes)

  claim fails fault and has_fault(bytes, fault)

  _ = program.decode(bytes)
  panic("only broken bytes are refused")
}

// Runs a program in the reference interpreter, for at most max_steps instructions.
pub fn run(bytes: [u8], max_steps: Size) -> Drawing fails Invalid {
  claim succeeds == is_program(bytes)
  claim if fails fault { has_fault(bytes, fault) }
  claim if succeeds { result.is_by(listing_of(bytes)) }
  claim if succeeds { result.is_run_of(bytes, max_steps) }
  claim never panics
  claim terminates

  interpreter.run(bytes, max_steps, wants_moves: false).drawing
}

// The same, with the position of the move that drew each line, and of where the run stopped.
pub fn run_traced(bytes: [u8], max_steps: Size) -> Trace fails Invalid {
  claim succeeds == is_program(bytes)
  claim if fails fault { has_fault(bytes, fault) }
  claim if succeeds { result.drawing.is_by(listing_of(bytes)) }
  claim if succeeds {
    result.drawing.is_run_of(bytes, max_steps) and result.is_of(bytes)
  }

  claim never panics
  claim terminates

  interpreter.run(bytes, max_steps, wants_moves: true)
}

// Returns the bytes of a program. Its labels can be any numbers.
pub fn assemble(instructions: [Instruction]) -> List<u8> fails Unassembled {
  claim succeeds == can_assemble(instructions)
  claim if fails reason { is_reason_for(instructions, reason) }

  Program.of(instructions).encode()
}

// Returns a program's instructions, with a label wherever a branch lands. Labels count from 0.
pub fn disassemble(bytes: [u8]) -> List<Instruction> fails Invalid {
  claim succeeds == is_program(bytes)
  claim if fails fault { has_fault(bytes, fault) }
  claim never panics
  claim terminates

  program.decode(bytes).instructions
}
