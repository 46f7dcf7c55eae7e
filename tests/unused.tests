// Calculations whose answers nobody uses. A label here has the number of the position that it's at.

import tidier { Instruction, assemble, run, run_traced, tidy, tidy_with_origins }
import ./helpers/tidying { expect_origins, is_left_alone, tidied }

test "an empty if goes, with its condition" {
  expect_origins(
    [:load(0), :push(3), :less, :jump_if_zero(10), :label(10), :push(10), :forward],
    [:push(10), :forward],
    [10, 12, 13],
  )
}

test "a loose sum goes" {
  expect_origins(
    [
      :load(0),
      :load(1),
      :add,
      :load(2),
      :push(300),
      :multiply,
      :negate,
      :subtract,
      :drop,
      :push(90),
      :turn,
    ],
    [:push(90), :turn],
    [14, 16, 17],
  )
}

test "so does an empty if with an empty else, and a division by a number that isn't zero" {
  condition: List<Instruction> = [:load(0), :push(2), :remainder, :push(0), :equal]
  empty_if: List<Instruction> = [:jump_if_zero(18), :jump(18), :label(18)]
  loose_sum: List<Instruction> = [:load(0), :push(4), :divide, :drop]
  move: List<Instruction> = [:load(0), :forward]
  expect_origins(condition + empty_if + loose_sum + move, move, [24, 26, 27])
}

test "a divisor may be wide, or have to be folded first" {
  division = each(Instruction.divide, Instruction.remainder)
  for divisor in [-1, 1, 256, 65536, -0x8000_0000] {
    expect tidied([:load(0), :push(i32(divisor)), division, :drop]) == []
  }

  expect_origins([:push(1), :push(2), :add, division, :drop], [:drop], [6, 7])
}

test "a division that might be by zero stays, and still stops the turtle" {
  division = each(Instruction.divide, Instruction.remainder)
  divisor = each(Instruction.push(0), Instruction.load(1))
  code: List<Instruction> = [:load(0), divisor, division, :push(3), :less, :drop, :forward]
  expect_origins(code, [:load(0), divisor, division, :drop, :forward], [0, 2, 4, 8, 9, 10])
  expect run(tidy(assemble(code)), 100).ending == :divided_by_zero
}

test "so does one that a branch can bring another divisor to" {
  expect is_left_alone([:push(4), :label(2), :divide, :drop, :push(0), :jump(2)])
}

test "a number that was already on the stack is still dropped" {
  expect_origins(
    [:push(5), :push(7), :forward, :load(0), :multiply, :drop, :pen_up],
    [:push(5), :push(7), :forward, :drop, :pen_up],
    [0, 2, 4, 8, 9, 10],
  )
}

test "so are two, and the first drop comes from an operator" {
  expect_origins(
    [:load(0), :load(1), :load(2), :forward, :add, :push(1), :less, :drop, :forward],
    [:load(0), :load(1), :load(2), :forward, :drop, :drop, :forward],
    [0, 2, 4, 6, 7, 11, 12, 13],
  )
}

test "the last drop comes from the branch that threw the answer away" {
  expect_origins([:add, :less, :jump_if_zero(7), :label(7)], [:drop, :drop, :drop], [0, 1, 2, 7])
}

test "a sum that's stored too is still worked out" {
  expect_origins(
    [:load(0), :push(1), :add, :dup, :store(0), :push(9), :less, :drop],
    [:load(0), :push(1), :add, :dup, :store(0), :drop],
    [0, 2, 4, 5, 6, 11, 12],
  )
}

test "the shuffles in a calculation go with it" {
  expect tidied([:load(0), :dup, :multiply, :over, :swap, :subtract, :drop]) == []
  expect tidied([:swap, :less, :drop]) == [:drop, :drop]
}

test "a calculation only goes back as far as a spot that a branch lands on" {
  expect is_left_alone([:add, :label(1), :drop, :turn, :jump(1)])
  expect_origins(
    [:load(0), :label(2), :add, :drop, :turn, :jump(2)],
    [:load(0), :label(2), :drop, :drop, :turn, :jump(2)],
    [0, 2, 3, 4, 5, 10],
  )
}

test "the rest goes once that spot has lost its last branch" {
  expect tidied([:load(0), :load(1), :label(4), :add, :drop, :turn, :push(1), :jump_if_zero(4)])
    == [:turn]
}

test "a sum of half a million numbers goes" {
  set_time_limit(120s)
  bytes =
    assemble([:load(0)]).repeat(500_000) + assemble([:add]).repeat(499_999) + assemble([:drop])
  traced = tidy_with_origins(bytes)
  expect tidy(bytes) == [] and traced.bytes == [] and traced.origin_of(0) == 1_500_000
}

test "a division goes when its divisor is swapped into place over a calculation" {
  division = each(Instruction.divide, Instruction.remainder)
  expect_origins([:push(4), :load(0), :load(1), :add, :swap, division, :drop], [], [10])
}

test "so does one whose dividend is a sum of half a million numbers" {
  set_time_limit(120s)
  dividend = assemble([:load(0)]).repeat(500_000) + assemble([:add]).repeat(499_999)
  bytes = assemble([:push(4)]) + dividend + assemble([:swap, :divide, :drop])
  traced = tidy_with_origins(bytes)
  expect tidy(bytes) == [] and traced.bytes == [] and traced.origin_of(0) == 1_500_004
}

test "so does one in an empty if" {
  remainder: List<Instruction> = [:push(2), :load(0), :push(1), :add, :swap, :remainder]
  empty_if: List<Instruction> = [:push(0), :equal, :jump_if_zero(17), :label(17)]
  move: List<Instruction> = [:push(10), :forward]
  expect_origins(remainder + empty_if + move, move, [17, 19, 20])
}

test "so does one that's added to a number that was already on the stack" {
  start: List<Instruction> = [:push(5), :push(7), :forward]
  quotient: List<Instruction> = [:push(4), :load(0), :negate, :swap, :divide]
  end: List<Instruction> = [:drop, :pen_up]
  expect_origins(start + quotient + [Instruction.add] + end, start + end, [0, 2, 4, 13, 14, 15])
}

fn expect_division_by_zero(code: [Instruction], origin: Size) {
  traced = tidy_with_origins(assemble(code))
  trace = run_traced(traced.bytes, 100)
  expect traced.bytes == tidy(assemble(code))
  expect trace.drawing.ending == :divided_by_zero and trace.drawing.lines == []
  expect traced.origin_of(trace.stopped_at) == origin
}

test "a swapped division by zero still stops the turtle" {
  end: List<Instruction> = [:swap, :divide, :drop, :push(10), :forward]
  expect_division_by_zero([Instruction.push(0), :load(0), :load(1), :add] + end, 8)

  // The sum uses up the 4, so the divisor is an empty stack's zero.
  expect_division_by_zero([Instruction.push(4), :load(0), :add] + end, 6)
}

test "a dividend is still worked out if its quotient is used, or a branch lands after it" {
  expect is_left_alone([:push(4), :load(0), :negate, :swap, :divide, :forward])
  var code: List<Instruction> = [:push(4), :load(0), :negate, :swap, :divide, :drop, :jump(0)]
  code.insert(each(3, 4, 5), :label(0))
  expect is_left_alone(code)
}

test "a swapped division that might be by zero stays, and loses its dividend's arithmetic" {
  expect_origins(
    [:load(2), :load(0), :load(1), :add, :swap, :divide, :drop],
    [:load(0), :load(2), :divide, :drop],
    [2, 0, 8, 9, 10],
  )
}

test "a division stays if its divisor doesn't fold, or it's swapped over one that stays" {
  expect is_left_alone([:load(0), :push(-32768), :negate, :divide, :drop])
  expect is_left_alone([:push(4), :load(0), :load(1), :divide, :swap, :divide, :drop])
}

test "what's worked out before a division that stays is kept" {
  start: List<Instruction> = [:load(0), :load(1), :multiply, :load(2), :load(3), :divide]
  expect_origins(start + [Instruction.add, :drop], start + [Instruction.drop, :drop], [
    0, 2, 4, 5, 7, 9, 10, 11, 12,
  ])
}

test "an empty if keeps a condition that has branches in it" {
  first: List<Instruction> = [:load(0), :jump_if_zero(17)]
  second: List<Instruction> = [:load(1), :push(5), :less, :jump(19)]
  condition = first + second + [Instruction.label(17), :push(0), :label(19)]
  expect_origins(
    condition + [Instruction.jump_if_zero(24), :label(24)],
    condition + [Instruction.drop],
    [0, 2, 7, 9, 11, 12, 17, 19, 24],
  )
}
