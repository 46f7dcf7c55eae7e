// Tidies or runs a list of instructions, for the tests whose answers are worked out by hand.

import tidier {
  Ending, Instruction, assemble, disassemble, run, run_traced, tidy, tidy_with_origins,
}

// Labels in the result count from 0, whatever they were called before.
pub fn tidied(instructions: [Instruction]) -> List<Instruction> {
  disassemble(tidy(assemble(instructions)))
}

pub fn is_left_alone(instructions: [Instruction]) -> Bool {
  tidy(assemble(instructions)) == assemble(instructions)
}

// Checks what some code becomes, and looks up every position both ways. The last origin is the
// end's.
pub fn expect_origins(code: [Instruction], tidied_code: [Instruction], origins: [Int]) {
  bytes = assemble(code)
  tidied = tidy_with_origins(bytes)
  expect tidied.bytes == assemble(tidied_code) and tidied.bytes == tidy(bytes)

  var starts: List<Int> = [0]
  for each in tidied_code {
    if each is not :label(_) { starts.push(starts[starts.size - 1] + each.byte_size()) }
  }

  expect starts.size == origins.size
  for at in -2..bytes.size + 3 {
    expect tidied.origin_of(at) == starts.find(at).map(i => origins[i])
    expect tidied.position_of(at) == origins.find(at).map(i => starts[i])
  }
}

// Returns the moves of a run, how it ended and where.
pub fn traced(code: [Instruction], max_steps: Size = 100) -> (List<Size>, Ending, Size) {
  trace = run_traced(assemble(code), max_steps)
  expect trace.drawing == run(assemble(code), max_steps)
  (trace.moves, trace.drawing.ending, trace.stopped_at)
}
