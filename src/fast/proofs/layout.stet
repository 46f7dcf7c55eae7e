part of packer

// A byte of the tape once labels are gone and pushes are narrowed.
spec fn final_byte(sheet: Sheet, at: Int) -> u8 {
  opaque

  if not sheet.is_live(at) { return sheet.byte(at) }
  narrowed(
    sheet.opcode(at),
    sheet.byte(at + 1),
    sheet.byte(at + 2),
    sheet.byte(at + 3),
    sheet.byte(at + 4),
  )
}

proof fn final_opcode_is_right(sheet: Sheet, at: Int) {
  require sheet.is_sound()

  spec (was, now) = (sheet.opcode(at), final_byte(sheet, at))
  claim if not sheet.is_live(at) { now == sheet.byte(at) }
  claim if sheet.is_live(at) {
    (is_opcode(was) or was == opcodes.nothing)
      and (now == was
        or (0 < now < was <= opcodes.push32
          and value_at(sheet.code, at, now) == value_at(sheet.code, at, was)))
  }
}

spec fn is_narrowed(sheet: Sheet, code: [u8], end: Int) -> Bool {
  code.size == sheet.code.size and every at in program_start..code.size {
    code[at] == if at < end { final_byte(sheet, at) } else { sheet.code[at] }
  }
}

spec fn is_live_branch(sheet: Sheet, at: Int) -> Bool { sheet.has(at) and sheet.is_branch(at) }

// Whether an instruction starts at `from`, and still reaches as far as `at` when it's narrowed.
spec fn covers(sheet: Sheet, from: Int, at: Int) -> Bool {
  sheet.is_live(from) and at < from + size_for(final_byte(sheet, from))
}

// The same, of any instruction that starts before `edge`.
spec fn is_covered(sheet: Sheet, edge: Int, at: Int) -> Bool {
  covers(sheet, edge - 1, at)
    or covers(sheet, edge - 2, at)
    or covers(sheet, edge - 3, at)
    or covers(sheet, edge - 4, at)
}

spec fn is_kept_opcode(sheet: Sheet, at: Int) -> Bool {
  sheet.is_live(at) and final_byte(sheet, at) != opcodes.nothing
}

spec fn is_kept(sheet: Sheet, at: Int) -> Bool {
  opaque

  is_kept_opcode(sheet, at) or is_covered(sheet, at, at)
}

// Where a spot of the tape is in the packed program.
spec fn place_of(sheet: Sheet, at: Int) -> Int {
  claim 0 <= result <= max(at - program_start, 0)

  if at <= program_start { 0 } else { place_of(sheet, at - 1) + Int(is_kept(sheet, at - 1)) }
}

spec fn are_kept(sheet: Sheet, at: Int, bytes: u64) -> Bool {
  every k in 0..64 { has_bit(bytes, k) == is_kept(sheet, at + k) }
}

spec fn is_overhang(sheet: Sheet, at: Int, carried: u64) -> Bool {
  every k in 0..64 { has_bit(carried, k) == is_covered(sheet, at, at + k) }
}

spec fn is_laid_out(sheet: Sheet, layout: [Kept], blocks: Int) -> Bool {
  64 * layout.size == sheet.code.size and blocks < layout.size and every block in 1..blocks {
    layout[block].packed_at == place_of(sheet, 64 * block)
      and are_kept(sheet, 64 * block, layout[block].bytes)
  }
}

spec fn has_width(widths: Widths, k: Int, opcode: u8) -> Bool {
  has_bit(widths.one, k) == (size_for(opcode) > 1)
    and has_bit(widths.two, k) == (size_for(opcode) > 2)
    and has_bit(widths.four, k) == (size_for(opcode) == 5)
}

proof fn operands_are_kept(
  sheet: Sheet,
  at: Int,
  live: u64,
  widths: Widths,
  carried: u64,
  opcodes_kept: u64,
) {
  require is_overhang(sheet, at, carried)
  require every k in 0..64 { has_bit(live, k) == sheet.is_live(at + k) }
  require every k in 0..64 {
    if has_bit(live, k) { has_width(widths, k, final_byte(sheet, at + k)) }
  }

  require every k in 0..64 { has_bit(opcodes_kept, k) == is_kept_opcode(sheet, at + k) }

  claim are_kept(sheet, at, opcodes_kept | widths.operands(live) | carried)
  claim is_overhang(sheet, at + 64, widths.overhang(live))

  prove every k in 0..64 {
    (widths.is_operand(live, k) or has_bit(carried, k)) == is_covered(sheet, at + k, at + k)
  }

  prove every k in 0..64 {
    widths.is_operand(live, 64 + k) == is_covered(sheet, at + 64, at + 64 + k)
  }
}

spec fn first_bits(mask: u64, count: Int) -> u64 {
  if 0 <= count < 64 { mask & ((u64(1) <<% count) -% 1) } else { mask }
}

proof fn counts_one_more_bit(mask: u64, k: Int) {
  require 0 <= k < 64

  claim first_bits(mask, k + 1).count_ones()
    == first_bits(mask, k).count_ones() + Int(has_bit(mask, k))

  prove first_bits(mask, k + 1)
    == if has_bit(mask, k) {
      first_bits(mask, k) | (u64(1) <<% k)
    } else {
      first_bits(mask, k)
    } by bits
}

proof fn counts_places(sheet: Sheet, at: Int, bytes: u64, count: Int) {
  require program_start <= at,
    0 <= count <= 64,
    every k in 0..count { has_bit(bytes, k) == is_kept(sheet, at + k) }
  decreases count

  claim place_of(sheet, at + count) == place_of(sheet, at) + first_bits(bytes, count).count_ones()

  if count == 0 { return }
  counts_places(sheet, at, bytes, count - 1)
  counts_one_more_bit(bytes, count - 1)
}
