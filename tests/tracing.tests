import tidier { Instruction, assemble, run, run_traced }
import /bench/editor { naive_program }
import ./helpers/tidying { traced }

test "a run that finishes stops at the program's end" {
  expect traced([:push(300), :forward, :turn, :forward]) == ([3, 5], :finished, 6)
  expect traced([:jump(0), :forward, :label(0)]) == ([], :finished, 6)
  expect traced([], each(0, 100)) == ([], :finished, 0)
}

test "a run that divides by zero stops at that instruction, even with its last step" {
  code: List<Instruction> = [:forward, each(Instruction.divide, Instruction.remainder)]
  expect traced(code, each(2, 100)) == ([0], :divided_by_zero, 1)
}

test "a run that's out of steps stops at the next instruction to run" {
  code: List<Instruction> = [:pen_down, :label(0), :forward, :jump(0)]
  expect traced(code, 0) == ([], :out_of_steps, 0)
  expect traced(code, 2) == ([1], :out_of_steps, 2)
  expect traced(code, 5) == ([1, 1], :out_of_steps, 1)
}

test "a move with the pen up isn't listed" {
  expect traced([:forward, :pen_up, :forward, :pen_down, :forward]) == ([0, 4], :finished, 5)
}

test "broken bytes are refused, even where they'd never run" {
  expect run_traced([0x30, 0x02, 0x05], each(0, 100)) fails :truncated(1)
  expect run_traced([0x40, 1, 0, 0, 0, 0xff], 100) fails :unknown_opcode(5)
}

test "each line's move is where a run stops when it's one step short of that line" (seed: u64) {
  bytes = assemble(naive_program(seed, 30))
  var earlier = run_traced(bytes, 0)
  for steps in 1..60 {
    trace = run_traced(bytes, steps)
    has_drawn = trace.drawing.lines.size > earlier.drawing.lines.size
    expect trace.drawing == run(bytes, steps)
    expect trace.moves
      == if has_drawn { earlier.moves + [earlier.stopped_at] } else { earlier.moves }
    earlier = trace
  }
}
