// Pausing at a marked block. A label here has the number of the position that it's at.

import tidier { Instruction, assemble, run, tidy_with_origins }
import ./helpers/blame { times_run }
import ./helpers/tidying { expect_origins }

test "a pause that's missed is at an unconditional jump, so the editor can tell" {
  start: List<Instruction> = [:label(0), :pen_up, :load(0)]
  move: List<Instruction> = [:push(5), :forward]
  code = start + [Instruction.jump_if_zero(11)] + move + [Instruction.label(11), :jump(0)]
  threaded = start + [Instruction.jump_if_zero(0)] + move + [Instruction.jump(0)]
  expect_origins(code, threaded, [0, 1, 3, 8, 10, 11, 16])

  tidied = tidy_with_origins(assemble(code))
  expect times_run(assemble(code), 100)[11] == 25 and times_run(tidied.bytes, 100)[11] == 0
  expect tidied.bytes[11] == 0x40
}

test "a pause in a loop comes on every lap" {
  count: List<Instruction> = [:push(3), :label(2), :dup, :push(0), :equal, :jump_if_not_zero(25)]
  body: List<Instruction> = [:push(2), :push(5), :multiply, :forward, :push(1), :subtract]
  bytes = assemble(count + body + [Instruction.jump(2), :label(25), :drop])
  tidied = tidy_with_origins(bytes)
  (origin, times) = each((6, 4), (15, 3), (16, 3), (19, 3), (25, 1))
  position = tidied.position_of(origin) else panic("that instruction is kept")
  expect times_run(tidied.bytes, 100)[position] == times and times_run(bytes, 100)[origin] == times
  expect run(tidied.bytes, 100).lines.size == 3
}
