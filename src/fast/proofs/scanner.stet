part of scanner

spec fn is_classified(code: [u8], at: Int, widths: Widths, branches: u64, unknown: u64) -> Bool {
  0 <= at <= code.size - 64 and every k in 0..64 {
    has_bit(widths.one, k) == (size_for(code[at + k]) > 1)
      and has_bit(widths.two, k) == (size_for(code[at + k]) > 2)
      and has_bit(widths.four, k) == (size_for(code[at + k]) == 5)
      and has_bit(branches, k) == (0x40 <= code[at + k] <= 0x42)
      and has_bit(unknown, k) == not is_opcode(code[at + k])
  }
}

// Whether an instruction starts at `from`, and reaches as far as `at`.
spec fn covers(code: [u8], from: Int, at: Int) -> Bool {
  is_start(code, from) and at < from + size_for(code[from])
}

proof fn operand_has_owner(code: [u8], at: Int, k: Int) {
  require 0 <= at <= code.size, 0 <= k

  claim (k < operand_left(code, at))
    == (covers(code, at - 1, at + k)
      or covers(code, at - 2, at + k)
      or covers(code, at - 3, at + k)
      or covers(code, at - 4, at + k))
}

// Whether a mask has just the rest of the operand that a position is in.
spec fn hangs_over(code: [u8], at: Int, carried: u64) -> Bool {
  every k in 0..64 { has_bit(carried, k) == (k < operand_left(code, at)) }
}

spec fn carry_into(widths: GroupWidths, starts: Group, carried: u64, i: Int) -> u64 {
  if 0 < i <= group_size { widths.of_block(i - 1).overhang(starts[i - 1]) } else { carried }
}

spec fn next_guess(widths: GroupWidths, starts: Group, carried: u64, i: Int) -> u64 {
  require 0 <= i < group_size

  ~(widths.of_block(i).operands(starts[i]) | carry_into(widths, starts, carried, i))
}

// Whether another pass would leave the first `count` bits of a guess alone.
spec fn is_settled(widths: GroupWidths, starts: Group, carried: u64, count: Int) -> Bool {
  every i in 0..group_size {
    every k in 0..64 {
      if 64 * i + k < count {
        has_bit(next_guess(widths, starts, carried, i), k) == has_bit(starts[i], k)
      }
    }
  }
}

proof fn pass_settles_more(
  widths: GroupWidths,
  guess: Group,
  better: Group,
  carried: u64,
  count: Int,
) {
  require 0 <= count,
    is_settled(widths, guess, carried, count),
    any i in 0..group_size { better[i] != guess[i] }
  require every i in 0..group_size { better[i] == next_guess(widths, guess, carried, i) }

  claim count < 512 and is_settled(widths, better, carried, count + 1)

  prove every i in 0..group_size {
    if count >= 512 { better[i] == guess[i] }
  } by {
    same_bits(better[i], guess[i])
  }

  prove every i in 0..group_size {
    every k in 0..64 {
      if 64 * i + k <= count {
        has_bit(next_guess(widths, better, carried, i), k) == has_bit(better[i], k)
      }
    }
  } by {
    guess_looks_back(widths, guess, better, carried, i, count - 64 * i)
  }
}

// A bit of the next guess depends only on earlier bits of this one.
proof fn guess_looks_back(
  widths: GroupWidths,
  a: Group,
  b: Group,
  carried: u64,
  i: Int,
  count: Int,
) {
  require 0 <= i < group_size
  require every k in 0..64 {
    if k < count { has_bit(a[i], k) == has_bit(b[i], k) }
  }

  require i == 0 or every k in 0..64 {
    if k < count + 64 { has_bit(a[i - 1], k) == has_bit(b[i - 1], k) }
  }

  claim every k in 0..64 {
    if k <= count {
      has_bit(next_guess(widths, a, carried, i), k) == has_bit(next_guess(widths, b, carried, i), k)
    }
  }

  if i > 0 and count >= 0 { same_bits(a[i - 1], b[i - 1]) }
}

proof fn same_bits(a: u64, b: u64) {
  require every k in 0..64 { has_bit(a, k) == has_bit(b, k) }

  claim a == b by bits
}

// A guess that a pass leaves alone is right.
proof fn block_is_right(
  code: [u8],
  at: Int,
  widths: Widths,
  branches: u64,
  unknown: u64,
  carried: u64,
  starts: u64,
) {
  require is_classified(code, at, widths, branches, unknown), hangs_over(code, at, carried)
  require starts == ~(widths.operands(starts) | carried)

  claim every k in 0..64 { has_bit(starts, k) == is_start(code, at + k) }
  claim every k in 0..64 {
    has_bit(branches & starts, k) == (is_start(code, at + k) and 0x40 <= code[at + k] <= 0x42)
  }

  claim hangs_over(code, at + 64, widths.overhang(starts))
  claim are_known(code, at + 64) == (are_known(code, at) and unknown & starts == 0)

  lanes_are_right(code, at, widths, branches, unknown, carried, starts, 64)
  prove every k in 0..64 {
    has_bit(widths.overhang(starts), k) == (k < operand_left(code, at + 64))
  } by {
    operand_has_owner(code, at + 64, k)
  }
}

proof fn lanes_are_right(
  code: [u8],
  at: Int,
  widths: Widths,
  branches: u64,
  unknown: u64,
  carried: u64,
  starts: u64,
  count: Int,
) {
  require is_classified(code, at, widths, branches, unknown), hangs_over(code, at, carried)
  require starts == ~(widths.operands(starts) | carried), 0 <= count <= 64
  decreases count

  claim every k in 0..count { has_bit(starts, k) == is_start(code, at + k) }

  if count == 0 { return }
  lane = count - 1
  lanes_are_right(code, at, widths, branches, unknown, carried, starts, lane)
  operand_has_owner(code, at, lane)
  operand_has_owner(code, at + lane, 0)
  prove has_bit(starts, lane) == not (widths.is_operand(starts, lane) or has_bit(carried, lane))
}

proof fn scans_block(
  code: [u8],
  starts: [u64],
  branches: [u64],
  block: Int,
  found: u64,
  branching: u64,
) {
  require 0 <= block < starts.size,
    starts.size == branches.size,
    is_scanned(code, starts, branches, 64 * block)
  require every k in 0..64 { has_bit(found, k) == is_start(code, 64 * block + k) }
  require every k in 0..64 {
    has_bit(branching, k)
      == (is_start(code, 64 * block + k) and 0x40 <= code[64 * block + k] <= 0x42)
  }

  claim is_scanned(
    code,
    starts.with_item_at(block, found),
    branches.with_item_at(block, branching),
    64 * (block + 1),
  )
}
