// Finds where a program's instructions start, a block at a time.

import masks { bitmask_x64 }
import ./blocks { Widths, block_size }
import ./opcodes

// Each list has a mask for each block.
pub data Scan { starts: List<u64>, branches: List<u64>, has_unknown_opcode: Bool }

// Only whole blocks are scanned. The last instruction may run past them.
pub simd fn scan(code: [u8]) -> Scan {
  block_count = code.size / block_size
  var starts = List.filled(block_count, u64(0)), branches = List.filled(block_count, u64(0))
  var carried: u64 = 0, any_unknown: u64 = 0
  for first in 0..block_count by group_size {
    count = min(group_size, block_count - first)
    var widths = GroupWidths {}, unknown = [u64(0); group_size]
    for i in 0..count {
      var row = [u8(0); block_size], known = [u8(0); block_size]
      for k in 0..block_size { row[k] = code[(first + i) * block_size + k] }
      for k in 0..block_size { known[k] = known_opcodes[Int(min(row[k], 63))] }

      branch = bitmask_x64(k => opcodes.is_branch(row[k]))
      four = branch | bitmask_x64(k => row[k] == opcodes.push32)
      widths.one[i] = four | bitmask_x64(k => row[k] -% opcodes.push8 < opcodes.store)
      widths.two[i] = four | bitmask_x64(k => row[k] == opcodes.push16)
      widths.four[i] = four
      unknown[i] = ~branch & bitmask_x64(k => known[k] == 0)
      branches[first + i] = branch
    }

    found = find_starts(widths, edit carried)
    for i in 0..count {
      starts[first + i] = found[i]
      branches[first + i] &= found[i]
      any_unknown |= unknown[i] & found[i]
    }
  }

  Scan { starts, branches, has_unknown_opcode: any_unknown != 0 }
}

// This many blocks are worked on side by side, with one mask in each lane of a vector.
const group_size = 8

type Group = [u64; group_size]

data GroupWidths {
  one: Group = [0; group_size],
  two: Group = [0; group_size],
  four: Group = [0; group_size],
}

// A byte starts an instruction unless an earlier start has it as an operand. Each pass applies that
// rule to a guess, and gets at least one more byte right. Few operands look like opcodes, so a few
// passes usually settle the whole group. `carried` is the operand that hangs over from the last
// one.
inline fn find_starts(widths: GroupWidths, edit carried: u64) -> Group {
  var starts = [~u64(0); group_size]
  loop {
    var operands = [u64(0); group_size], overhangs = [u64(0); group_size], changed: u64 = 0
    for i in 0..group_size {
      block = Widths { one: widths.one[i], two: widths.two[i], four: widths.four[i] }
      operands[i] = block.operands(starts[i])
      overhangs[i] = block.overhang(starts[i])
    }

    var from_before = [u64(0); group_size]
    for i in 0..group_size {
      from_before[i] = overhangs[(i + group_size - 1) % group_size]
    }

    for i in 0..group_size {
      better = ~(operands[i] | (if i == 0 { carried } else { from_before[i] }))
      changed |= better ^ starts[i]
      starts[i] = better
    }

    if changed == 0 {
      carried = from_before[0]
      return starts
    }
  }
}

// This has a 1 for each opcode that isn't a branch's.
const known_opcodes: [u8; 64] = known_opcode_table()

fn known_opcode_table() -> [u8; 64] {
  var known = [u8(0); 64]
  known[opcodes.push8..=opcodes.store].fill(1)
  known[opcodes.dup..=opcodes.over].fill(1)
  known[opcodes.add..=opcodes.is_zero].fill(1)
  known[opcodes.forward..=opcodes.pen_down].fill(1)
  known
}
