part of packer

spec fn lists_branches(sheet: Sheet, branches: [Position]) -> Bool {
  (every branch in branches { is_live_branch(sheet, branch) })
    and (every at in 0..sheet.code.size {
      if is_live_branch(sheet, at) {
        any branch in branches { branch == at }
      }
    })
    and every j in 0..branches.size {
      every i in 0..j { branches[i] < branches[j] }
    }
}

// Whether every instruction has its final opcode, and the branches before `done` their final
// offset.
spec fn is_repaired(sheet: Sheet, code: [u8], done: Int) -> Bool {
  code.size == sheet.code.size and every at in program_start..sheet.end() {
    if sheet.is_live(at) { is_repaired_at(sheet, code, done, at) }
  }
}

spec fn is_repaired_at(sheet: Sheet, code: [u8], done: Int, at: Int) -> Bool {
  0 <= at
    and sheet.past(at) <= code.size
    and code[at] == final_byte(sheet, at)
    and if sheet.is_branch(at) and at < done {
      target_at(code, at) - at == place_of(sheet, sheet.target(at)) - place_of(sheet, at)
    } else {
      every spot in at + 1..sheet.past(at) { code[spot] == sheet.byte(spot) }
    }
}

proof fn narrowing_keeps_operands(sheet: Sheet, code: [u8]) {
  require sheet.is_sound(), is_narrowed(sheet, code, code.size - 64)

  claim is_repaired(sheet, code, 0)
}

proof fn repairs_one_more(sheet: Sheet, before: [u8], after: [u8], done: Int, branch: Int) {
  require sheet.is_sound(),
    is_repaired(sheet, before, done),
    is_live_branch(sheet, branch),
    after.size == before.size
  require done <= branch, every at in done..branch { not is_live_branch(sheet, at) }
  require every at in 0..after.size { branch < at < branch + 5 or after[at] == before[at] }
  require target_at(after, branch) - branch
    == place_of(sheet, sheet.target(branch)) - place_of(sheet, branch)

  claim is_repaired(sheet, after, branch + 1)

  prove sheet.is_whole(branch)
}

// Whether each byte that's kept, up to `end`, is in its place.
spec fn is_gathered(sheet: Sheet, loose: [u8], packed: [u8], end: Int) -> Bool {
  end <= loose.size and every at in program_start..end {
    if is_kept(sheet, at) {
      place_of(sheet, at) < packed.size and packed[place_of(sheet, at)] == loose[at]
    }
  }
}

spec fn is_closed_up_to(sheet: Sheet, loose: [u8], code: [u8], end: Int) -> Bool {
  code.size == loose.size
    and end >= 0
    and is_gathered(sheet, loose, code, end)
    and every at in end..code.size { code[at] == loose[at] }
}

// How many of a byte's first k bits are set.
spec fn rank_of(kept: u8, k: Int) -> Int {
  claim 0 <= result <= 8

  first_bits(kept, k).count_ones()
}

spec fn is_group_gathered(before: [u8], after: [u8], from: Int, to: Int, kept: u8) -> Bool {
  before.size == after.size
    and 0 <= from <= before.size - 16
    and 0 <= to <= before.size - 16
    and (every k in 0..8 {
      if has_bit(kept, k) { after[to + rank_of(kept, k)] == before[from + k] }
    })
    and every at in 0..after.size { to <= at < to + 16 or after[at] == before[at] }
}

proof fn table_is_right(kept: u8, k: Int) {
  require 0 <= k < 8, has_bit(kept, k)

  claim set_bits[kept][rank_of(kept, k)] == k

  row_is_right(kept)
}

// The table is too large to go through in a proof, so the build lists the rows that are right.
const right_rows: List<u8> =
  List.filled_by(256, byte => u8(byte)).filter(byte => is_row_right(byte, set_bits[byte]))

proof fn row_is_right(kept: u8) {
  claim is_row_right(kept, set_bits[kept])

  prove right_rows.has(kept)
}

fn is_row_right(kept: u8, row: [Bit; 16]) -> Bool {
  every k in 0..8 {
    not has_lane(kept, k) or row[(u64(kept) & ((u64(1) << k) - 1)).count_ones()] == k
  }
}

proof fn places_are_in_order(sheet: Sheet, at: Int, later: Int) {
  require program_start <= at <= later
  decreases later - at

  claim place_of(sheet, at) + Int(at < later and is_kept(sheet, at)) <= place_of(sheet, later)

  if at < later { places_are_in_order(sheet, at, later - 1) }
}

proof fn closes_one_more(
  sheet: Sheet,
  loose: [u8],
  before: [u8],
  after: [u8],
  from: Int,
  kept: u8,
) {
  require program_start <= from, is_closed_up_to(sheet, loose, before, from)
  require is_group_gathered(before, after, from, place_of(sheet, from), kept)
  require every k in 0..8 { has_bit(kept, k) == is_kept(sheet, from + k) }

  claim is_closed_up_to(sheet, loose, after, from + 8)
  claim place_of(sheet, from + 8) == place_of(sheet, from) + kept.count_ones()

  prove every at in program_start..from + 8 {
    if is_kept(sheet, at) { after[place_of(sheet, at)] == loose[at] }
  } by {
    if at < from {
      places_are_in_order(sheet, at, from)  // So an earlier byte isn't overwritten.
    } else {
      counts_places(sheet, from, kept, at - from)
    }
  }
}

spec fn places_of(sheet: Sheet) -> [Int] {
  opaque

  claim result.size == sheet.end() + 1
    and every at in 0..result.size { result[at] == place_of(sheet, at) }

  range_list(0, sheet.end() + 1).map(at => place_of(sheet, at))
}

spec fn is_packed(sheet: Sheet, loose: [u8], packed: [u8]) -> Bool {
  sheet.is_sound()
    and is_repaired(sheet, loose, loose.size)
    and packed.size == place_of(sheet, sheet.end())
    and is_gathered(sheet, loose, packed, sheet.end())
}

proof fn start_is_not_covered(sheet: Sheet, at: Int) {
  require sheet.is_sound(), sheet.is_live(at)

  claim every from in at - 4..at { not covers(sheet, from, at) }
}

proof fn operand_stays_together(sheet: Sheet, from: Int, at: Int) {
  require program_start <= from <= at <= from + size_for(final_byte(sheet, from)),
    is_kept_opcode(sheet, from)
  decreases at - from

  claim place_of(sheet, at) == place_of(sheet, from) + at - from

  if at == from { return }
  operand_stays_together(sheet, from, at - 1)
}

proof fn instruction_is_copied(sheet: Sheet, loose: [u8], packed: [u8], from: Int) {
  require is_packed(sheet, loose, packed), sheet.has(from), is_kept_opcode(sheet, from)

  spec (size, place) = (size_for(final_byte(sheet, from)), place_of(sheet, from))
  claim from + size <= sheet.past(from) <= sheet.end()
    and place_of(sheet, from + size) == place + size <= packed.size
  claim packed[place] == final_byte(sheet, from)
  claim every at in from..from + size { loose[at] == packed[at - from + place] }

  operand_stays_together(sheet, from, from + size)
}

// The start of the instruction that a kept byte belongs to.
spec fn start_of(sheet: Sheet, at: Int) -> Int {
  opaque

  claim if is_kept(sheet, at) {
    at - 4 <= result <= at and covers(sheet, result, at) and is_kept_opcode(sheet, result)
  }

  if covers(sheet, at - 4, at) { return at - 4 }
  if covers(sheet, at - 3, at) { return at - 3 }
  if covers(sheet, at - 2, at) { return at - 2 }
  if covers(sheet, at - 1, at) { at - 1 } else { at }
}

proof fn gets_a_boundary(sheet: Sheet, loose: [u8], packed: [u8], at: Int) {
  require is_packed(sheet, loose, packed),
    program_start <= at <= sheet.end(),
    not is_covered(sheet, at, at)
  decreases at

  claim is_boundary(packed, place_of(sheet, at))

  if at == program_start { return }
  if not is_kept(sheet, at - 1) {
    gets_a_boundary(sheet, loose, packed, at - 1)
    return
  }

  from = start_of(sheet, at - 1)
  start_is_not_covered(sheet, from)
  gets_a_boundary(sheet, loose, packed, from)
  instruction_is_copied(sheet, loose, packed, from)
  steps_over(packed, place_of(sheet, from))
}

proof fn operand_gets_no_boundary(sheet: Sheet, loose: [u8], packed: [u8], at: Int) {
  require is_packed(sheet, loose, packed),
    program_start <= at < sheet.end(),
    is_kept(sheet, at),
    not is_kept_opcode(sheet, at)

  claim not is_boundary(packed, place_of(sheet, at)) and not sheet.is_live(at)

  from = start_of(sheet, at)
  final_opcode_is_right(sheet, from)
  start_is_not_covered(sheet, from)
  gets_a_boundary(sheet, loose, packed, from)
  operand_stays_together(sheet, from, at)
  steps_over(packed, place_of(sheet, from))
}

proof fn instruction_reads_back(sheet: Sheet, loose: [u8], packed: [u8], at: Int) {
  require is_packed(sheet, loose, packed), sheet.has(at), is_kept_opcode(sheet, at)

  spec place = place_of(sheet, at)
  claim is_whole(packed, place) and lands_well(packed, place)
  claim listing_of(packed)[place] == repaired(sheet.item(at), places_of(sheet))

  final_opcode_is_right(sheet, at)
  start_is_not_covered(sheet, at)
  gets_a_boundary(sheet, loose, packed, at)
  instruction_is_copied(sheet, loose, packed, at)
  prove is_repaired_at(sheet, loose, loose.size, at)
  operands_read_alike(loose, at, packed, place, final_byte(sheet, at))
  if sheet.is_branch(at) {
    lands_on_label(sheet, at)
    start_is_not_covered(sheet, sheet.target(at))
    gets_a_boundary(sheet, loose, packed, sheet.target(at))  // So the branch still lands well.
  }
}

spec fn is_placed(sheet: Sheet, packed: [u8], at: Int) -> Bool {
  if not is_kept(sheet, at) { return sheet.item(at) == gap }
  place = place_of(sheet, at)
  place < packed.size
    and listing_of(packed)[place] == repaired(sheet.item(at), places_of(sheet))
    and (not is_boundary(packed, place) or (is_whole(packed, place) and lands_well(packed, place)))
}

proof fn spot_is_placed(sheet: Sheet, loose: [u8], packed: [u8], at: Int) {
  require is_packed(sheet, loose, packed), program_start <= at < sheet.end()

  claim is_placed(sheet, packed, at)

  if is_kept_opcode(sheet, at) {
    instruction_reads_back(sheet, loose, packed, at)
  } else if is_kept(sheet, at) {
    operand_gets_no_boundary(sheet, loose, packed, at)
  }
}

// The spot before `end` that a place of the packed program came from.
spec fn source_of(sheet: Sheet, place: Int, end: Int) -> Int {
  require 0 <= place < place_of(sheet, end)
  decreases end

  claim program_start <= result < end
    and is_kept(sheet, result)
    and place_of(sheet, result) == place

  if place < place_of(sheet, end - 1) { source_of(sheet, place, end - 1) } else { end - 1 }
}

proof fn packing_is_safe(sheet: Sheet, loose: [u8], packed: [u8]) {
  require is_packed(sheet, loose, packed)

  claim is_program(packed) and is_moved(sheet.listing(), listing_of(packed), places_of(sheet))
  claim act_alike(sheet.listing(), listing_of(packed))

  end = sheet.end()
  prove every place in 0..packed.size {
    if is_boundary(packed, place) { is_whole(packed, place) and lands_well(packed, place) }
  } by {
    spot_is_placed(sheet, loose, packed, source_of(sheet, place, end))
  }

  prove every at in program_start..end { is_placed(sheet, packed, at) }

  moving_is_safe(sheet.listing(), listing_of(packed), places_of(sheet))
}

// Whether each byte that's kept, up to `end`, has its origin in its place.
spec fn has_origins_up_to(sheet: Sheet, origins: [Position], packed: [Position], end: Int) -> Bool {
  end <= origins.size and every at in program_start..end {
    if is_kept(sheet, at) {
      place_of(sheet, at) < packed.size
        and packed[place_of(sheet, at)] == if sheet.is_live(at) { origins[at] } else { nowhere }
    }
  }
}

proof fn live_byte_is_an_instruction(sheet: Sheet, at: Int) {
  require sheet.is_sound(), program_start <= at < sheet.end()

  claim (sheet.item(at) != gap) == (is_kept(sheet, at) and sheet.is_live(at))
}

proof fn origins_are_packed(
  sheet: Sheet,
  origins: [Position],
  packed: [Instruction],
  new_origins: [Position],
) {
  spec (listing, places, end) = (sheet.listing(), places_of(sheet), sheet.end())

  require sheet.is_sound(), is_moved(listing, packed, places), end < origins.size
  require has_origins_up_to(sheet, origins, new_origins, end)
  require new_origins.size == packed.size + 1, new_origins[packed.size] == origins[end]

  claim descends(listing, origins, packed, new_origins)
  claim every place, each in new_origins { is_visitable(packed, place) or each == nowhere } by {
    place_has_a_spot(listing, packed, places, place, end)
    at = spot_for(places, place, end)
    if program_start <= at < end { live_byte_is_an_instruction(sheet, at) }
  }

  moving_descends(listing, origins, packed, new_origins, places)
}
