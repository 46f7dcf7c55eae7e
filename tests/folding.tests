import tidier { Instruction, assemble, tidy }
import ./helpers/tidying { is_left_alone, tidied }

test "each operator is folded" {
  expect tidied([:push(7), :push(2), :add]) == [:push(9)]
  expect tidied([:push(7), :push(2), :subtract]) == [:push(5)]
  expect tidied([:push(7), :push(2), :multiply]) == [:push(14)]
  expect tidied([:push(-7), :push(2), :divide]) == [:push(-3)]
  expect tidied([:push(-7), :push(2), :remainder]) == [:push(-1)]
  expect tidied([:push(2), :push(7), :less]) == [:push(1)]
  expect tidied([:push(2), :push(7), :equal]) == [:push(0)]
  expect tidied([:push(7), :negate]) == [:push(-7)]
  expect tidied([:push(7), :is_zero]) == [:push(0)]
  expect tidied([:push(7), :dup, :multiply]) == [:push(49)]
}

test "folding wraps as the turtle does" {
  expect tidied([:push(0x7fff_ffff), :push(1), :add]) == [:push(-0x8000_0000)]
  expect tidied([:push(-0x8000_0000), :push(-1), :divide]) == [:push(-0x8000_0000)]
  expect tidied([:push(-0x8000_0000), :push(-1), :remainder]) == [:push(0)]
  expect tidied([:push(-0x8000_0000), :negate]) == [:push(-0x8000_0000)]
}

test "a division by zero stays" {
  expect is_left_alone([:push(1), :push(0), each(Instruction.divide, Instruction.remainder)])
}

test "a fold that would take more bytes isn't made" {
  expect is_left_alone([:push(-32768), :negate])
}

test "arithmetic that changes nothing is dropped" {
  expect tidied([:load(0), :push(0), :add, :push(1), :multiply, :negate, :negate]) == [:load(0)]
  expect tidied([:load(0), :push(0), :subtract, :push(1), :divide]) == [:load(0)]
  expect tidied([:load(0), :push(0), :equal]) == [:load(0), :is_zero]
  expect is_left_alone([:push(0), :load(0), :subtract])
}

test "the window steps back to fold what a fold has exposed" {
  expect tidied([:push(1), :push(2), :push(3), :push(4), :add, :multiply, :add]) == [:push(15)]
}

test "a wide push of a small number is narrowed" {
  expect tidy([0x03, 90, 0, 0, 0, 0x31]) == [0x01, 90, 0x31]
}

test "nothing is folded across a spot that a branch lands on" {
  expect is_left_alone([:push(1), :label(0), :push(2), :add, :dup, :forward, :jump(0)])
  expect is_left_alone([:push(1), :push(2), :label(0), :add, :dup, :forward, :jump(0)])
}

test "offsets are repaired when code between a branch and its target shrinks" {
  before = assemble([
    :label(0),
    :push(1),
    :push(2),
    :add,
    :forward,
    :jump_if_zero(1),
    :push(3),
    :negate,
    :jump(0),
    :label(1),
  ])
  expect tidy(before) == [0x01, 3, 0x30, 0x41, 7, 0, 0, 0, 0x01, 0xfd, 0x40, 0xf1, 0xff, 0xff, 0xff]
}

test "the empty program stays empty, and broken bytes are refused" {
  expect tidy([]) == []
  expect tidy([0x01, 5, 0x02, 1]) fails :truncated(2)
  expect tidy([0x01, 5, 0x40, 0xfa, 0xff, 0xff, 0xff]) fails :branch_into_middle(2)
}
