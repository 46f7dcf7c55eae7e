// Finds the few instructions where a rule may end, so that the window can skip all the rest.

import masks { bitmask_x64 }
import ./blocks { Follower, block_size }
import ./opcodes
import ./tape { origin }

// Returns a mask for each block. A needless stop only costs time, but a missing one loses a
// rewrite.
pub simd fn find_stops(code: [u8], starts: [u64]) -> List<u64> {
  require code.size == starts.size * block_size

  var stops = List.filled(starts.size, u64(0))
  var pushes = Follower {}, loads = Follower {}, ones = Follower {}
  var operands = Follower {}, tests = Follower {}, forks = Follower {}
  for block in origin / block_size..starts.size - 1 {
    at = block * block_size
    live = starts[block]
    if live == 0 { continue }

    var row = [u8(0); block_size]
    for k in 0..block_size { row[k] = opcodes.unlabeled(code[at + k]) }

    labeled = live & bitmask_x64(k => opcodes.is_labeled(code[at + k]))
    push = live & bitmask_x64(k => opcodes.is_push(row[k]))
    load = live & bitmask_x64(k => row[k] == opcodes.load)
    swap = live & bitmask_x64(k => row[k] == opcodes.swap)
    unary = live & bitmask_x64(k => opcodes.is_unary(row[k]))
    jump = live & bitmask_x64(k => row[k] == opcodes.jump)
    conditional = live & bitmask_x64(k => opcodes.is_conditional(row[k]))
    nothing = live & bitmask_x64(k => row[k] == opcodes.nothing)

    // Only a push's first byte is looked at, so 256 passes for a zero.
    zero = push & bitmask_x64(k => code[at + k + 1] == 0)
    one = push & bitmask_x64(k => code[at + k + 1] == 1)
    second_constant = pushes.after(push, live) & (push | bitmask_x64(k => row[k] == opcodes.dup))
    after_fork = forks.after(conditional | nothing, live)
    other_variable = (load <<% 2) & bitmask_x64(k => code[at + k - 1] != code[at + k + 1])

    var found = swap | (bitmask_x64(k => row[k] == opcodes.drop) & live & ~after_fork)
    found |= operands.after(second_constant | zero | swap, live)
      & bitmask_x64(k => opcodes.is_operator(row[k]))
    found |= ones.after(one, live) & bitmask_x64(k => opcodes.is_multiply_or_divide(row[k]))
    found |= tests.after(push | unary, live) & (unary | conditional)
    found |= loads.after(load, live) & bitmask_x64(k => row[k] == opcodes.store) & ~other_variable

    // A jump is fine if a label follows it, and it goes somewhere else.
    odd_jump =
      jump & bitmask_x64(k => (code[at + k + 5] < opcodes.labeled) | (code[at + k + 1] == 0))
    stops[block] =
      (found & ~labeled) | (after_fork & (jump | labeled)) | (jump & labeled) | odd_jump
  }

  stops
}
