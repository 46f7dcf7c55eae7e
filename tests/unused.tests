// Calculations whose answers nobody uses. A label here has the number of the position that it's at.

import tidier { Instruction, assemble, tidy, tidy_with_origins }
import ./helpers { is_left_alone, tidied }
import ./origins { expect_origins }

test "an empty if goes, with its condition" {
  expect_origins(
    [:load(0), :push(3), :less, :jump_if_zero(10), :label(10), :push(10), :forward],
    [:push(10), :forward],
    [10, 12, 13],
  )
}

test "a loose sum goes" {
  expect_origins(
    [
      :load(0),
      :load(1),
      :add,
      :load(2),
      :push(300),
      :multiply,
      :negate,
      :subtract,
      :drop,
      :push(90),
      :turn,
    ],
    [:push(90), :turn],
    [14, 16, 17],
  )
}

test "a number that was already on the stack is still dropped" {
  expect_origins(
    [:push(5), :push(7), :forward, :load(0), :multiply, :drop, :pen_up],
    [:push(5), :push(7), :forward, :drop, :pen_up],
    [0, 2, 4, 8, 9, 10],
  )
}

test "so are two, and the first drop comes from an operator" {
  expect_origins(
    [:load(0), :load(1), :load(2), :forward, :add, :push(1), :less, :drop, :forward],
    [:load(0), :load(1), :load(2), :forward, :drop, :drop, :forward],
    [0, 2, 4, 6, 7, 11, 12, 13],
  )
}

test "the last drop comes from the branch that threw the answer away" {
  expect_origins([:add, :less, :jump_if_zero(7), :label(7)], [:drop, :drop, :drop], [0, 1, 2, 7])
}

test "a sum that's stored too is still worked out" {
  expect_origins(
    [:load(0), :push(1), :add, :dup, :store(0), :push(9), :less, :drop],
    [:load(0), :push(1), :add, :dup, :store(0), :drop],
    [0, 2, 4, 5, 6, 11, 12],
  )
}

test "the shuffles in a calculation go with it" {
  expect tidied([:load(0), :dup, :multiply, :over, :swap, :subtract, :drop]) == []
  expect tidied([:swap, :less, :drop]) == [:drop, :drop]
}

test "a calculation only goes back as far as a spot that a branch lands on" {
  expect is_left_alone([:add, :label(1), :drop, :turn, :jump(1)])
  expect_origins(
    [:load(0), :label(2), :add, :drop, :turn, :jump(2)],
    [:load(0), :label(2), :drop, :drop, :turn, :jump(2)],
    [0, 2, 3, 4, 5, 10],
  )
}

test "the rest goes once that spot has lost its last branch" {
  expect tidied([:load(0), :load(1), :label(4), :add, :drop, :turn, :push(1), :jump_if_zero(4)])
    == [:turn]
}

test "a sum of half a million numbers goes" {
  set_time_limit(120s)
  bytes =
    assemble([:load(0)]).repeat(500_000) + assemble([:add]).repeat(499_999) + assemble([:drop])
  traced = tidy_with_origins(bytes)
  expect tidy(bytes) == [] and traced.bytes == [] and traced.origin_of(0) == 1_500_000
}
