import tidier { Instruction }
import ./helpers/tidying { is_left_alone, tidied }

test "a branch on a constant is decided, and what it skips is dropped" {
  expect tidied([:push(0), :jump_if_zero(0), :turn, :label(0), :forward]) == [:forward]
  expect tidied([:push(3), :jump_if_zero(0), :turn, :label(0), :forward]) == [:turn, :forward]
  expect tidied([:push(0), :jump_if_not_zero(0), :turn, :label(0), :forward]) == [:turn, :forward]
  expect tidied([:push(3), :jump_if_not_zero(0), :turn, :label(0), :forward]) == [:forward]
}

test "a test for zero is merged into its branch" {
  expect tidied([:label(0), :is_zero, :jump_if_zero(0)]) == [:label(0), :jump_if_not_zero(0)]
  expect tidied([:label(0), :push(0), :equal, :jump_if_not_zero(0)])
    == [:label(0), :jump_if_zero(0)]
}

test "a branch to the next instruction only drops its number" {
  expect tidied([:jump(0), :label(0), :forward]) == [:forward]
  expect tidied([each(Instruction.jump_if_zero(0), Instruction.jump_if_not_zero(0)), :label(0)])
    == [:drop]
}

test "a branch over a jump becomes the opposite branch" {
  expect tidied([:label(0), :jump_if_zero(1), :jump(0), :label(1)])
    == [:label(0), :jump_if_not_zero(0)]
  expect tidied([:label(0), :jump_if_not_zero(1), :jump(0), :label(1)])
    == [:label(0), :jump_if_zero(0)]
}

test "code after a jump stays if a branch lands on it" {
  expect is_left_alone([:jump_if_zero(0), :turn, :jump(1), :label(0), :forward, :label(1)])
}

test "a spot that has lost its last branch no longer holds up a fold" {
  far_back: List<Instruction> = [
    :push(1),
    :label(0),
    :push(2),
    :add,
    :forward,
    :pen_up,
    :turn,
    :pen_down,
    :push(0),
    :jump_if_not_zero(0),
  ]

  expect tidied(far_back) == [:push(3), :forward, :pen_up, :turn, :pen_down]
}

test "a spot that still has one of its two branches does" {
  kept: List<Instruction> = [:push(1), :label(0), :push(2), :add, :forward, :jump_if_zero(0)]
  expect tidied(kept + [Instruction.push(1), Instruction.jump_if_zero(0)]) == kept
}
