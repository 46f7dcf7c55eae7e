part of blocks

spec fn bits_before(block_masks: [u64], block: Int) -> Int {
  claim 0 <= result <= 64 * max(block, 0)

  if not 0 < block <= block_masks.size { return 0 }
  bits_before(block_masks, block - 1) + block_masks[block - 1].count_ones()
}

proof fn bits_only_add_up(block_masks: [u64], block: Int, later: Int) {
  require 0 <= block <= later <= block_masks.size

  claim bits_before(block_masks, block) <= bits_before(block_masks, later)
}

// Whether `rest` is a mask without some of its first bits.
spec fn is_rest_of(mask: u64, rest: u64) -> Bool {
  every k in first_set_bit(rest)..64 { has_bit(rest, k) == has_bit(mask, k) }
}

proof fn clears_one_bit(mask: u64, rest: u64) {
  require rest != 0, is_rest_of(mask, rest)

  claim clear_first_set_bit(rest).count_ones() == rest.count_ones() - 1
  claim is_rest_of(mask, clear_first_set_bit(rest))
}

proof fn lists_next_bit(
  earlier: [Position],
  positions: [Position],
  block_masks: [u64],
  block: Int,
  rest: u64,
) {
  require 0 <= block < block_masks.size, rest != 0, is_rest_of(block_masks[block], rest)
  require lists_bits(earlier, block_masks, 64 * block + first_set_bit(rest))
  require positions.size == earlier.size + 1,
    every i in 0..earlier.size { positions[i] == earlier[i] }
  require positions[earlier.size] == 64 * block + first_set_bit(rest)

  claim lists_bits(positions, block_masks, 64 * block + first_set_bit(clear_first_set_bit(rest)))
}

proof fn carry_runs_through(kind: u64, starts: u64, carried: u64, j: Int, k: Int) {
  require carried <= 1, kind & ~starts == 0, -1 <= j < k <= 64, are_next_starts(starts, j, k)

  spec sum = (kind | ~starts) +% kind
  spec is_after_kind = if j < 0 { carried == 1 } else { has_bit(kind, j) }
  claim is_after_kind
    == (if k == 64 { sum < kind } else { has_bit((sum +% carried) & starts, k) }) by bits
}
