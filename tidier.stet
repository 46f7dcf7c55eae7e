// Shortens the bytecode that a children's turtle editor produces. README.md describes the format.

pub module

import ./src/instruction
import ./src/program { Program }

pub type Instruction = instruction.Instruction
pub type Label = instruction.Label
pub type Invalid = instruction.Invalid
pub type Unassembled = program.Unassembled

// Returns the bytes of a program. Its labels can be any numbers.
pub fn assemble(instructions: [Instruction]) -> List<u8> fails Unassembled {
  Program.of(instructions).encode()
}

// Returns a program's instructions, with a label wherever a branch lands. Labels count from 0.
pub fn disassemble(bytes: [u8]) -> List<Instruction> fails Invalid {
  program.decode(bytes).instructions
}
