// Helps to work on a program a block of 64 bytes at a time. A mask has a bit for each byte of a
// block, and the first byte's is the lowest.

part proofs/blocks

import masks { clear_first_set_bit, first_set_bit }

pub const block_size = 64

// An index into a tape's code.
pub type Position = u32

// No tape or program is long enough to have this position.
pub const nowhere: Position = 0xffff_ffff

pub inline fn has_lane(mask: u64, k: Int) -> Bool { (mask >> k) & 1 != 0 }

pub inline fn has_position(block_masks: [u64], at: Size) -> Bool {
  has_lane(block_masks[at / block_size], at % block_size)
}

// The same, for claims. Nothing is set outside the masks.
pub spec fn is_set(block_masks: [u64], at: Int) -> Bool {
  0 <= at < 64 * block_masks.size and has_bit(block_masks[at / 64], at % 64)
}

// Returns the first bit of each run of set bits, and its third, and so on. Where a run starts at an
// even lane, the subtraction borrows all along it, and so turns its odd lanes into its even ones.
pub inline fn every_other(mask: u64) -> u64 {
  claim every k in 0..64 {
    if has_bit(result, k) { has_bit(mask, k) and not has_bit(result, k + 1) }
  } by bits

  odd_lanes: u64 = 0xaaaa_aaaa_aaaa_aaaa
  ((((mask <<% 1) | odd_lanes) -% mask) ^ odd_lanes) & mask
}

expect every_other(0b1111_0_111_00_11_0_1) == 0b0101_0_101_00_01_0_1

expect every_other(~u64(0)) == 0x5555_5555_5555_5555
  and every_other(~u64(1)) == 0xaaaa_aaaa_aaaa_aaaa

// The bytes of a block that would take at least one, two and four bytes of operand, as opcodes.
pub data Widths { one: u64, two: u64, four: u64 }

pub spec fn Widths.is_operand(self, starts: u64, k: Int) -> Bool {
  (has_bit(starts, k - 1) and has_bit(@one, k - 1))
    or (has_bit(starts, k - 2) and has_bit(@two, k - 2))
    or (has_bit(starts, k - 3) and has_bit(@four, k - 3))
    or (has_bit(starts, k - 4) and has_bit(@four, k - 4))
}

// Returns the operands of the instructions at `starts`, as far as they're in the same block.
pub inline fn Widths.operands(self, starts: u64) -> u64 {
  claim every k in 0..64 { has_bit(result, k) == @is_operand(starts, k) }

  four = starts & @four
  ((starts & @one) <<% 1) | ((starts & @two) <<% 2) | (four <<% 3) | (four <<% 4)
}

// Returns the rest of those operands, as a mask of the next block.
pub inline fn Widths.overhang(self, starts: u64) -> u64 {
  claim every k in 0..64 { has_bit(result, k) == @is_operand(starts, 64 + k) }

  four = starts & @four
  ((starts & @one) >> 63) | ((starts & @two) >> 62) | (four >> 61) | (four >> 60)
}

// Returns the position of each bit that's set, given a mask for each block.
pub simd fn positions_in(block_masks: [u64]) -> List<Position> {
  require block_masks.size * block_size < 1 << 32

  claim lists_bits(result, block_masks, 64 * block_masks.size)
  claim never panics
  claim terminates

  var count: Size = 0
  for block, mask in block_masks {
    invariant count == bits_before(block_masks, block)

    count += mask.count_ones()
  }

  var positions = List<Position>.filled(count + batch_size, 0), found: Size = 0
  for block, mask in block_masks {
    invariant positions.size == count + batch_size and found == bits_before(block_masks, block)
    invariant found <= count and lists_bits(positions[..found], block_masks, 64 * block)

    var rest = mask
    proof bits_only_add_up(block_masks, block + 1, block_masks.size)
    loop {
      invariant found + rest.count_ones() == bits_before(block_masks, block + 1)
      decreases rest

      list_batch(edit positions, edit found, edit rest, block, proof_only(block_masks))
      if rest == 0 { break }
    }
  }

  positions.truncate(count)
  positions
}

// Moves the first few bits of `rest`, which is what's left of a block's mask, to the list.
inline fn list_batch(
  edit positions: [Position],
  edit found: Size,
  edit rest: u64,
  block: Size,
  block_masks: ProofOnly<List<u64>>,
) {
  proved require block < block_masks.size < 1 << 26 and found + batch_size <= positions.size
  proved require is_rest_of(block_masks[block], rest)
  proved require lists_bits(positions[..found], block_masks, 64 * block + first_set_bit(rest))

  claim found + rest.count_ones() == old found + (old rest).count_ones() and found <= positions.size
  claim is_rest_of(block_masks[block], rest) and (rest == 0 or rest < old rest)
  claim lists_bits(positions[..found], block_masks, 64 * block + first_set_bit(rest))

  first = found
  spec var listed = Int(found)
  found += min(rest.count_ones(), batch_size)
  for k in 0..batch_size {
    invariant listed + rest.count_ones() == first + (old rest).count_ones()
    invariant first <= listed <= first + k and (rest == 0 or listed == first + k)

    spec earlier = positions[..listed]
    positions[first..first + batch_size][k] = u32(block * block_size + first_set_bit(rest))
    proof if rest != 0 {
      clears_one_bit(block_masks[block], rest)
      lists_next_bit(earlier, positions[..listed + 1], block_masks, block, rest)
    }

    spec listed += Int(rest != 0)
    rest = clear_first_set_bit(rest)
  }
}

// Whether a list has the positions of just the bits before `end`, in order.
pub spec fn lists_bits(positions: [Position], block_masks: [u64], end: Int) -> Bool {
  (every at in positions { at < end and is_set(block_masks, at) })
    and (every at in 0..end {
      if is_set(block_masks, at) {
        any listed in positions { listed == at }
      }
    })
    and every j in 0..positions.size {
      every i in 0..j { positions[i] < positions[j] }
    }
}

// Writing a whole batch, and counting only the real ones, saves most blocks a mispredicted branch.
const batch_size = 6

// Follows one kind of instruction through the blocks, in order.
pub data Follower { carried: u64 = 0 }

// Returns the instructions of a block that come just after one of that kind, across any hole. An
// addition's carry runs through a hole, and stops at the next start. A block that has no starts has
// to be skipped.
pub inline fn Follower.after(edit self, kind: u64, starts: u64) -> u64 {
  // Lane j has the last start before lane k. Lane -1 is the block before, and 64 the one after.
  claim every k in 0..65 {
    every j in -1..k {
      if old @carried <= 1 and kind & ~starts == 0 and are_next_starts(starts, j, k) {
        is_after_kind = if j < 0 { old @carried == 1 } else { has_bit(kind, j) }
        if k == 64 { @carried == Int(is_after_kind) } else { has_bit(result, k) == is_after_kind }
      }
    }
  } by {
    carry_runs_through(kind, starts, old @carried, j, k)
  }

  claim every k in 0..64 {
    if has_bit(result, k) { has_bit(starts, k) }
  }

  sum = (kind | ~starts) +% kind
  (sum +% replace(edit @carried, u64(Int(sum < kind)))) & starts
}

pub spec fn are_next_starts(starts: u64, j: Int, k: Int) -> Bool {
  starts != 0
    and (j == -1 or has_bit(starts, j))
    and (k == 64 or has_bit(starts, k))
    and is_clear_between(starts, j, k)
}

pub spec fn is_clear_between(mask: u64, j: Int, k: Int) -> Bool {
  every i in 0..64 {
    if j < i < k { not has_bit(mask, i) }
  }
}
