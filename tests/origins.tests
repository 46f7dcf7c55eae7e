// A label here has the number of the position that it's at.

import tidier { Instruction, assemble, tidy_with_origins }
import ./helpers/tidying { expect_origins, traced }

const sum: List<Instruction> = [:push(20), :push(30), :add, :swap, :swap, :forward]

test "a folded number comes from its operator" {
  expect_origins(sum, [:push(50), :forward], [4, 7, 8])
  expect_origins([:push(7), :dup, :multiply, :is_zero], [:push(0)], [4, 5])
}

test "instructions that change places take their origins along" {
  expect_origins(
    [
      :push(300),
      :load(1),
      :swap,
      :subtract,
      :turn,
      :push(100),
      :push(100),
      :multiply,
      :negate,
      :forward,
    ],
    [:load(1), :push(300), :subtract, :turn, :push(-10000), :forward],
    [3, 0, 6, 7, 13, 14, 15],
  )

  expect_origins(
    [:load(1), :load(1), :swap, :load(1), :swap],
    [:load(1), :load(1), :load(1)],
    [2, 5, 0, 8],
  )
}

test "a branch that's turned round and takes over a jump's target keeps its origin" {
  code: List<Instruction> = [
    :load(0),
    :push(0),
    :equal,
    :jump_if_zero(15),
    :jump(18),
    :label(15),
    :push(10),
    :forward,
    :label(18),
    :push(20),
    :forward,
  ]

  tidied: List<Instruction> = [
    :load(0),
    :jump_if_zero(10),
    :push(10),
    :forward,
    :label(10),
    :push(20),
    :forward,
  ]
  expect_origins(code, tidied, [0, 5, 15, 17, 18, 20, 21])
  expect traced(tidied) == ([12], :finished, 13) and traced(code) == ([20], :finished, 21)
}

test "so does one that becomes a jump or a drop" {
  expect_origins(
    [:label(0), :turn, :push(0), :jump_if_zero(0)],
    [:label(0), :turn, :jump(0)],
    [0, 3, 8],
  )
  expect_origins([:is_zero, :jump_if_zero(6), :label(6)], [:drop], [1, 6])
  expect_origins([:jump_if_zero(10), :jump(10), :label(10)], [:drop], [0, 10])
}

test "a test for zero comes from its equal" {
  expect_origins([:push(0), :equal, :turn], [:is_zero, :turn], [2, 3, 4])
}

test "what's left of a shuffle is its own origin" {
  expect_origins([:dup, :swap], [:dup], [0, 2])
  expect_origins([:swap, :add], [:add], [1, 2])
  expect_origins([:negate, :drop], [:drop], [1, 2])
  expect_origins([:swap, :drop, :drop], [:drop, :drop], [1, 2, 3])
}

test "unreachable code is nobody's origin, even where it looks just the same" {
  expect_origins(
    [
      :push(0),
      :jump_if_zero(15),
      :push(10),
      :forward,
      :jump(18),
      :label(15),
      :push(10),
      :forward,
      :label(18),
    ],
    [:push(10), :forward],
    [15, 17, 18],
  )

  expect_origins([:label(0), :turn, :jump(0), :jump(0)], [:label(0), :turn, :jump(0)], [0, 1, 11])
}

test "an unreachable loop stays, and is tidied" {
  expect_origins(
    [:jump(16), :label(5), :push(2), :push(3), :add, :forward, :jump(5), :label(16), :pen_up],
    [:jump(13), :label(5), :push(5), :forward, :jump(5), :label(13), :pen_up],
    [0, 9, 10, 11, 16, 17],
  )
}

test "a division by zero is traced back" {
  code: List<Instruction> = [
    :push(2),
    :push(3),
    :add,
    :forward,
    :push(8),
    :push(4),
    :divide,
    :push(1),
    :push(1),
    :subtract,
    :remainder,
    :forward,
  ]

  tidied: List<Instruction> = [:push(5), :forward, :push(2), :push(0), :remainder, :forward]
  expect_origins(code, tidied, [4, 5, 10, 15, 16, 17, 18])
  expect traced(tidied) == ([2], :divided_by_zero, 7)
    and traced(code) == ([5], :divided_by_zero, 16)
  expect traced(tidied, 2) == ([2], :out_of_steps, 3)
}

test "a threaded jump is its own origin" {
  start: List<Instruction> = [
    :push(2),
    :label(2),
    :dup,
    :jump_if_zero(24),
    :pen_up,
    :push(5),
    :forward,
    :pen_down,
    :push(9),
    :forward,
    :push(1),
    :subtract,
  ]

  end: List<Instruction> = [
    :jump(30),
    :label(24),
    :drop,
    :jump(35),
    :label(30),
    :jump(2),
    :label(35),
  ]
  tidied = start + [Instruction.jump(2), :label(24), :drop]
  expect_origins(start + end, tidied, [0, 2, 3, 8, 9, 11, 12, 13, 15, 16, 18, 19, 24, 35])
  expect traced(start + end) == ([15, 15], :finished, 35)
  expect traced(tidied) == ([15, 15], :finished, 25)
}

test "the empty program has an end" {
  expect_origins([:swap, :swap], [], [2])
  expect_origins([], [], [0])
}

test "a push that's only written in fewer bytes is its own origin" {
  tidied = tidy_with_origins([0x30, 0x03, 5, 0, 0, 0, 0x30])
  expect tidied.bytes == [0x30, 0x01, 5, 0x30]
  expect [0, 1, 2, 3, 4].map(at => tidied.origin_of(at)) == [0, 1, none, 6, 7]
}

test "a position that's far outside the program gives nothing" {
  tidied = tidy_with_origins(assemble(sum))
  at = each(Int.min_value(), 0xffff_ffff, 1 << 32, Int.max_value())
  expect tidied.origin_of(at) is none and tidied.position_of(at) is none
}

test "broken bytes are refused" {
  expect tidy_with_origins([0x30, 0x02, 0x05]) fails :truncated(1)
}

test "a long program is traced all the way along" {
  count = 200_000
  tidied = tidy_with_origins(assemble(sum).repeat(count))
  expect tidied.bytes == assemble([:push(50), :forward]).repeat(count)
  for k in 0..count {
    expect tidied.origin_of(3 * k) == 8 * k + 4 and tidied.origin_of(3 * k + 2) == 8 * k + 7
    expect tidied.position_of(8 * k + 4) == 3 * k and tidied.position_of(8 * k + 7) == 3 * k + 2
  }
}
