// Finds where a program's instructions start, a block at a time.

import masks { bitmask_x64 }
import ./blocks { Widths, block_size }
import ./opcodes

// Each list has a mask for each block.
pub data Scan { starts: List<u64>, branches: List<u64>, has_unknown_opcode: Bool }

// Only whole blocks are scanned. The last instruction may run past them.
pub simd fn scan(code: [u8]) -> Scan {
  block_count = code.size / block_size
  var starts = List.filled(block_count, u64(0)), branches = List.filled(block_count, u64(0))
  var carried: u64 = 0, unknown: u64 = 0
  for block in 0..block_count {
    var row = [u8(0); block_size], known = [u8(0); block_size]
    for k in 0..block_size { row[k] = code[block * block_size + k] }
    for k in 0..block_size { known[k] = known_opcodes[Int(min(row[k], 63))] }

    branch = bitmask_x64(k => opcodes.is_branch(row[k]))
    four = branch | bitmask_x64(k => row[k] == opcodes.push32)
    widths = Widths {
      one: four | bitmask_x64(k => row[k] -% opcodes.push8 < opcodes.store),
      two: four | bitmask_x64(k => row[k] == opcodes.push16),
      four,
    }

    found = find_starts(widths, carried)
    carried = widths.overhang(found)
    unknown |= found & ~branch & bitmask_x64(k => known[k] == 0)
    starts[block] = found
    branches[block] = found & branch
  }

  Scan { starts, branches, has_unknown_opcode: unknown != 0 }
}

// A byte starts an instruction unless an earlier start has it as an operand. Each pass applies that
// rule to a guess, and gets at least one more byte right. Few operands look like opcodes, so a few
// passes usually settle the whole block.
inline fn find_starts(widths: Widths, carried: u64) -> u64 {
  var starts = ~carried
  loop {
    var guess = starts
    for _ in 0..6 {  // Testing after each pass would be a branch that's hard to predict.
      guess = starts
      starts = ~(carried | widths.operands(guess))
    }

    if starts == guess { return starts }
  }
}

// This has a 1 for each opcode that isn't a branch's.
const known_opcodes: [u8; 64] = known_opcode_table()

fn known_opcode_table() -> [u8; 64] {
  var known = [u8(0); 64]
  known[opcodes.push8..=opcodes.store].fill(1)
  known[opcodes.dup..=opcodes.over].fill(1)
  known[opcodes.add..=opcodes.is_zero].fill(1)
  known[opcodes.forward..=opcodes.pen_down].fill(1)
  known
}
