import tidier { Instruction, assemble, disassemble, tidy }

// Labels in the result count from 0, whatever they were called before.
pub fn tidied(instructions: [Instruction]) -> List<Instruction> {
  disassemble(tidy(assemble(instructions)))
}

pub fn is_left_alone(instructions: [Instruction]) -> Bool {
  tidy(assemble(instructions)) == assemble(instructions)
}
