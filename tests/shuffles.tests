import tidier { Instruction }
import ./helpers/tidying { is_left_alone, tidied }

test "pairs that cancel are dropped" {
  expect tidied([:swap, :swap]) == []
  expect tidied([
    each(Instruction.push(5), Instruction.load(5), Instruction.dup, Instruction.over),
    :drop,
  ]) == []
  expect tidied([:load(3), :store(3)]) == []
  expect is_left_alone([:load(3), :store(4)]) and is_left_alone([:store(3), :load(3)])
}

test "a swap is dropped only where the order doesn't matter" {
  symmetric = each(Instruction.add, Instruction.multiply, Instruction.equal)
  expect tidied([:swap, symmetric]) == [symmetric]
  expect tidied([:dup, :swap]) == [:dup]
  expect tidied([:swap, :drop, :drop]) == [:drop, :drop]
  expect is_left_alone([
    :swap,
    :subtract,
    :swap,
    :divide,
    :swap,
    :remainder,
    :swap,
    :less,
    :swap,
    :drop,
  ])
}

test "two numbers are pushed in the order that a swap would leave them" {
  expect tidied([:push(1), :load(2), :swap]) == [:load(2), :push(1)]
  expect tidied([:push(2), :push(10), :swap, :divide]) == [:push(5)]
  expect tidied([:push(1), :load(2), :swap, :negate]) == [:load(2), :push(-1)]
}

test "work on a number that's dropped goes too, unless it can stop the turtle" {
  expect tidied([:load(0), :negate, :is_zero, :drop]) == []
  expect is_left_alone([:load(0), :divide, :drop])
}

test "nested pairs cancel from the inside out" {
  expect tidied([:swap, :dup, :over, :swap, :swap, :drop, :drop, :swap, :forward]) == [:forward]
}

test "a pair doesn't cancel if a branch lands between them" {
  expect is_left_alone([:swap, :label(0), :swap, :forward, :jump(0)])
}

test "a branch to a pair that cancels lands on what followed it" {
  expect tidied([:turn, :label(0), :swap, :swap, :forward, :jump(0)])
    == [:turn, :label(0), :forward, :jump(0)]
  expect tidied([:jump_if_zero(0), :turn, :label(0), :dup, :drop])
    == [:jump_if_zero(0), :turn, :label(0)]
}
