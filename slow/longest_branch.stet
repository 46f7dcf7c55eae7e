// Tidies the largest program as one tape, with a branch across all of it each way and a jump to
// thread at its far end. It takes about 7 GB of memory, so the gate doesn't run it.

import tidier

const max_size = (1 << 31) - 1
const forward: u8 = 0x30
const jump: u8 = 0x40
const jump_if_zero: u8 = 0x41

fn add_branch(edit bytes: List<u8>, opcode: u8, target: Size) {
  bytes.push(opcode)
  bytes.put_le32(u32.wrap(target - (bytes.size + 4)))
}

fn main() -> u8 {
  // The second branch goes to the last instruction, which jumps back to the start.
  var bytes = List<u8>()
  bytes.reserve_exact(max_size)
  add_branch(edit bytes, jump_if_zero, max_size)
  add_branch(edit bytes, jump_if_zero, max_size - 5)
  bytes.extend([0x12, 0x12])  // swap, swap
  bytes.grow_to(max_size - 5, forward)
  add_branch(edit bytes, jump, 0)
  tidied = tidier.tidy(bytes)

  bytes.clear()
  add_branch(edit bytes, jump_if_zero, max_size - 2)
  add_branch(edit bytes, jump_if_zero, 0)
  bytes.grow_to(max_size - 7, forward)
  add_branch(edit bytes, jump, 0)
  if tidied == bytes { return 0 }
  Log.line("the longest branches weren't repaired")
  1
}
