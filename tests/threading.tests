import tidier { Instruction, assemble, run, tidy }
import ./helpers/tidying { is_left_alone, tidied }

test "a branch to a chain of jumps goes straight to its end" {
  chain: List<Instruction> = [
    :jump_if_zero(1),
    :turn,
    :label(3),
    :forward,
    :jump(9),
    :label(2),
    :jump(3),
    :label(1),
    :jump(2),
    :label(9),
  ]

  expect tidied(chain) == [:jump_if_zero(0), :turn, :label(0), :forward]
}

test "a jump stays for the code that falls into it" {
  expect tidied([:label(0), :jump_if_zero(1), :turn, :label(1), :jump(0)])
    == [:label(0), :jump_if_zero(0), :turn, :jump(0)]
}

test "a jump is threaded through code that has cancelled" {
  expect tidied([:label(0), :jump_if_zero(1), :turn, :label(1), :swap, :swap, :jump(0)])
    == [:label(0), :jump_if_zero(0), :turn, :jump(0)]
}

test "threading can leave an earlier branch with nowhere to go" {
  expect tidied([:jump_if_zero(1), :label(0), :forward, :turn, :pen_up, :label(1), :jump(0)])
    == [:drop, :label(0), :forward, :turn, :pen_up, :jump(0)]
}

test "labels that come together are one spot" {
  expect tidied([:jump_if_zero(0), :jump_if_zero(1), :label(0), :dup, :drop, :label(1)])
    == [:jump_if_zero(0), :drop, :label(0)]
}

test "a jump to itself stays" { expect is_left_alone([:label(0), :jump(0)]) }

test "an endless loop of jumps becomes one jump, whichever way it runs" {
  size = each(2, 3, 7, 100)
  stride = each(1, -1, 11)  // Each of these visits the whole ring.
  var ring: List<Instruction> = [:forward]
  for at in 0..size {
    ring.extend([:label(u32(at)), :jump(u32((at + stride).floor_mod(size)))])
  }

  expect tidied(ring) == [:forward, :label(0), :jump(0)]
  expect run(tidy(assemble(ring)), 100).ending == :out_of_steps
}

test "a loop that does nothing is still endless" {
  expect tidied([
    :label(0),
    :push(1),
    :jump_if_zero(1),
    :swap,
    :swap,
    :jump(0),
    :label(1),
    :forward,
  ]) == [:label(0), :jump(0)]
}
