// Helps to work on a program a block of 64 bytes at a time. A mask has a bit for each byte of a
// block, and the first byte's is the lowest.

import masks { clear_first_set_bit, first_set_bit }

pub const block_size = 64

// An index into a tape's code.
pub type Position = u32

pub inline fn has_lane(mask: u64, k: Int) -> Bool { (mask >> k) & 1 != 0 }

pub inline fn has_position(block_masks: [u64], at: Size) -> Bool {
  has_lane(block_masks[at / block_size], at % block_size)
}

// Returns the first bit of each run of set bits, and its third, and so on. Where a run starts at an
// even lane, the subtraction borrows all along it, and so turns its odd lanes into its even ones.
pub inline fn every_other(mask: u64) -> u64 {
  odd_lanes: u64 = 0xaaaa_aaaa_aaaa_aaaa
  ((((mask <<% 1) | odd_lanes) -% mask) ^ odd_lanes) & mask
}

expect every_other(0b1111_0_111_00_11_0_1) == 0b0101_0_101_00_01_0_1

expect every_other(~u64(0)) == 0x5555_5555_5555_5555
  and every_other(~u64(1)) == 0xaaaa_aaaa_aaaa_aaaa

// The bytes of a block that would take at least one, two and four bytes of operand, as opcodes.
pub data Widths { one: u64, two: u64, four: u64 }

// Returns the operands of the instructions at `starts`, as far as they're in the same block.
pub inline fn Widths.operands(self, starts: u64) -> u64 {
  four = starts & @four
  ((starts & @one) <<% 1) | ((starts & @two) <<% 2) | (four <<% 3) | (four <<% 4)
}

// Returns the rest of those operands, as a mask of the next block.
pub inline fn Widths.overhang(self, starts: u64) -> u64 {
  four = starts & @four
  ((starts & @one) >> 63) | ((starts & @two) >> 62) | (four >> 61) | (four >> 60)
}

// Returns the position of each bit that's set, given a mask for each block.
pub simd fn positions_in(block_masks: [u64]) -> List<Position> {
  require block_masks.size * block_size < 1 << 32

  var count: Size = 0
  for mask in block_masks { count += mask.count_ones() }

  var positions = List<Position>.filled(count + batch_size, 0), found: Size = 0
  for block, mask in block_masks {
    var rest = mask
    loop {
      edit batch = positions[found..found + batch_size]
      found += min(rest.count_ones(), batch_size)
      for k in 0..batch_size {
        batch[k] = u32(block * block_size + first_set_bit(rest))
        rest = clear_first_set_bit(rest)
      }

      if rest == 0 { break }
    }
  }

  positions.truncate(count)
  positions
}

// Writing a whole batch, and counting only the real ones, saves most blocks a mispredicted branch.
const batch_size = 6

// Follows one kind of instruction through the blocks, in order.
pub data Follower { carried: u64 = 0 }

// Returns the instructions of a block that come just after one of that kind, across any hole. An
// addition's carry runs through a hole, and stops at the next start. A block that has no starts has
// to be skipped.
pub inline fn Follower.after(edit self, kind: u64, starts: u64) -> u64 {
  sum = (kind | ~starts) +% kind
  (sum +% replace(edit @carried, u64(Int(sum < kind)))) & starts
}
