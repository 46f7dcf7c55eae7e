// Finds where a program's instructions start, a block at a time.

part proofs/scanner

import masks { bitmask_x64 }
import ../definitions/format { is_opcode, is_start, operand_left, size_for }
import ./blocks { Widths, block_size, is_set }
import ./opcodes

// Each list has a mask for each block.
pub data Scan { starts: List<u64>, branches: List<u64>, has_unknown_opcode: Bool }

// Only whole blocks are scanned. The last instruction may run past them.
pub simd fn scan(code: [u8]) -> Scan {
  claim result.starts.size == code.size / 64 and result.branches.size == code.size / 64
  claim is_scanned(code, result.starts, result.branches, 64 * (code.size / 64))
  claim result.has_unknown_opcode == not are_known(code, 64 * (code.size / 64))
  claim never panics
  claim terminates

  block_count = code.size / block_size
  var starts = List.filled(block_count, u64(0)), branches = List.filled(block_count, u64(0))
  var carried: u64 = 0, any_unknown: u64 = 0, first: Size = 0
  while first < block_count {
    invariant first <= block_count and starts.size == block_count and branches.size == block_count
    invariant is_scanned(code, starts, branches, 64 * first)
    invariant (any_unknown == 0) == are_known(code, 64 * first)
    invariant first == block_count or hangs_over(code, 64 * first, carried)

    count = min(group_size, block_count - first)
    var widths = GroupWidths {}, unknown = [u64(0); group_size], branching = [u64(0); group_size]
    for i in 0..count {
      invariant every j in 0..i {
        is_classified(code, 64 * (first + j), widths.of_block(j), branching[j], unknown[j])
      }

      block = classify(code, (first + i) * block_size)
      widths.one[i] = block.widths.one
      widths.two[i] = block.widths.two
      widths.four[i] = block.widths.four
      unknown[i] = block.unknown
      branching[i] = block.branches
    }

    spec carried_in = carried
    found = find_starts(widths, edit carried)
    for i in 0..count {
      invariant starts.size == block_count and branches.size == block_count
      invariant is_scanned(code, starts, branches, 64 * (first + i))
      invariant (any_unknown == 0) == are_known(code, 64 * (first + i))
      invariant hangs_over(code, 64 * (first + i), carry_into(widths, found, carried_in, i))

      proof block_is_right(
        code,
        64 * (first + i),
        widths.of_block(i),
        branching[i],
        unknown[i],
        carry_into(widths, found, carried_in, i),
        found[i],
      )
      proof scans_block(code, starts, branches, first + i, found[i], branching[i] & found[i])
      starts[first + i] = found[i]
      branches[first + i] = branching[i] & found[i]
      any_unknown |= unknown[i] & found[i]
    }

    first += count
  }

  Scan { starts, branches, has_unknown_opcode: any_unknown != 0 }
}

pub spec fn is_scanned(code: [u8], starts: [u64], branches: [u64], end: Int) -> Bool {
  every at in 0..end {
    is_set(starts, at) == is_start(code, at)
      and is_set(branches, at) == (is_start(code, at) and 0x40 <= code[at] <= 0x42)
  }
}

pub spec fn are_known(code: [u8], end: Int) -> Bool {
  every at in 0..end {
    if is_start(code, at) { is_opcode(code[at]) }
  }
}

// What each byte of a block would be, as an opcode.
data Classified { widths: Widths, branches: u64, unknown: u64 }

inline fn classify(code: [u8], at: Size) -> Classified {
  proved require at + block_size <= code.size

  claim is_classified(code, at, result.widths, result.branches, result.unknown)

  var row = [u8(0); block_size], known = [u8(0); block_size]
  for k in 0..block_size { row[k] = code[at + k] }
  for k in 0..block_size { known[k] = known_opcodes[Int(min(row[k], 63))] }
  prove every k in 0..64 { (known[k] != 0) == (row[k] < 64 and is_opcode(row[k])) }

  branches = bitmask_x64(k => opcodes.is_branch(row[k]))
  four = branches | bitmask_x64(k => row[k] == opcodes.push32)
  widths = Widths {
    one: four | bitmask_x64(k => row[k] -% opcodes.push8 < opcodes.store),
    two: four | bitmask_x64(k => row[k] == opcodes.push16),
    four,
  }

  Classified { widths, branches, unknown: ~branches & bitmask_x64(k => known[k] == 0) }
}

// This many blocks are worked on side by side, with one mask in each lane of a vector.
const group_size = 8

type Group = [u64; group_size]

data GroupWidths {
  one: Group = [0; group_size],
  two: Group = [0; group_size],
  four: Group = [0; group_size],
}

inline fn GroupWidths.of_block(self, i: Int) -> Widths {
  Widths { one: @one[i], two: @two[i], four: @four[i] }
}

// A byte starts an instruction unless an earlier start has it as an operand. Each pass applies that
// rule to a guess, and gets at least one more byte right. Few operands look like opcodes, so a few
// passes usually settle the whole group. `carried` is the operand that hangs over from the last
// one.
inline fn find_starts(widths: GroupWidths, edit carried: u64) -> Group {
  claim every i in 0..group_size { result[i] == next_guess(widths, result, old carried, i) }
  claim carried == carry_into(widths, result, old carried, group_size)

  var starts = [~u64(0); group_size]
  spec var passes = 0
  loop {
    decreases 512 - passes

    spec guess = starts
    var operands = [u64(0); group_size], overhangs = [u64(0); group_size], changed: u64 = 0
    for i in 0..group_size {
      operands[i] = widths.of_block(i).operands(starts[i])
      overhangs[i] = widths.of_block(i).overhang(starts[i])
    }

    var from_before = [u64(0); group_size]
    for i in 0..group_size {
      from_before[i] = overhangs[(i + group_size - 1) % group_size]
    }

    for i in 0..group_size {
      invariant every j in 0..group_size {
        starts[j] == if j < i { next_guess(widths, guess, carried, j) } else { guess[j] }
      }

      invariant (changed == 0) == every j in 0..i { starts[j] == guess[j] }

      better = ~(operands[i] | (if i == 0 { carried } else { from_before[i] }))
      prove (changed | (better ^ starts[i]) == 0) == (changed == 0 and better == starts[i]) by bits
      changed |= better ^ starts[i]
      starts[i] = better
    }

    if changed == 0 {
      carried = from_before[0]
      return starts
    }

    proof pass_settles_more(widths, guess, starts, carried, passes)
    spec passes += 1
  }
}

// This has a 1 for each opcode that isn't a branch's.
const known_opcodes: [u8; 64] = known_opcode_table()

fn known_opcode_table() -> [u8; 64] {
  var known = [u8(0); 64]
  known[opcodes.push8..=opcodes.store].fill(1)
  known[opcodes.dup..=opcodes.over].fill(1)
  known[opcodes.add..=opcodes.is_zero].fill(1)
  known[opcodes.forward..=opcodes.pen_down].fill(1)
  known
}
