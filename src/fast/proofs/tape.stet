part of tape

spec fn is_padded(bytes: [u8], code: [u8]) -> Bool {
  code.size % 64 == 0
    and bytes.size + 128 < code.size <= bytes.size + 192
    and lies_at(bytes, code, program_start)
    and every at in 0..code.size {
      program_start <= at < program_start + bytes.size or code[at] == padding
    }
}

spec fn are_whole(bytes: [u8]) -> Bool {
  every at in 0..bytes.size {
    if is_boundary(bytes, at) { is_whole(bytes, at) }
  }
}

proof fn padding_is_boundaries(code: [u8], from: Int, to: Int) {
  require is_boundary(code, from),
    from <= to <= code.size,
    every at in from..to { code[at] == padding }

  claim every at in from..to + 1 { is_boundary(code, at) }
}

proof fn padding_hides_no_fault(bytes: [u8], code: [u8]) {
  require is_padded(bytes, code)

  claim are_whole(bytes)
    == (are_known(code, code.size) and is_start(code, program_start + bytes.size))

  end = program_start + bytes.size
  reads_alike(bytes, code, program_start, bytes.size)
  if are_whole(bytes) {
    prove every at in program_start..end {
      if is_start(code, at) { is_opcode(code[at]) }
    } by {
      reads_alike(bytes, code, program_start, at - program_start)
    }
  } else if are_known(code, code.size) and is_start(code, end) {
    prove every at in 0..bytes.size {
      if is_boundary(bytes, at) { is_whole(bytes, at) }
    } by {
      reads_alike(bytes, code, program_start, at)
    }
  }
}

spec fn are_apart(branches: [Position], starts: [u64], end: Int) -> Bool {
  (every branch in branches {
    program_start <= branch <= end - 5
      and every at in branch + 1..branch + 5 { not is_set(starts, at) }
  }) and are_in_order(branches)
}

spec fn lands_on_tape(code: [u8], starts: [u64], end: Int, branch: Int) -> Bool {
  program_start <= target_at(code, branch) <= end and is_set(starts, target_at(code, branch))
}

proof fn branches_are_found(
  bytes: [u8],
  code: [u8],
  starts: [u64],
  masks: [u64],
  branches: [Position],
) {
  require is_padded(bytes, code), are_whole(bytes), bytes.size < 1 << 31
  require is_scanned(code, starts, masks, code.size), lists_bits(branches, masks, code.size)

  claim are_apart(branches, starts, program_start + bytes.size)
  claim is_program(bytes) == every branch in branches {
    lands_on_tape(code, starts, program_start + bytes.size, branch)
  }

  end = program_start + bytes.size
  padding_is_boundaries(code, 0, program_start)
  prove every branch in branches {
    is_start(code, branch)
      and is_start(bytes, branch - program_start)
      and is_branch_at(bytes, branch - program_start)
      and size_for(code[branch]) == 5
  } by {
    reads_alike(bytes, code, program_start, branch - program_start)
  }

  prove every branch in branches {
    every at in branch + 1..branch + 5 { not is_set(starts, at) }
  } by {
    steps_over(code, branch)
  }

  prove every at in 0..bytes.size {
    if is_branch_at(bytes, at) {
      lands_well(bytes, at) == lands_on_tape(code, starts, end, program_start + at)
    }
  } by {
    if 0 <= target_at(bytes, at) <= bytes.size {
      reads_alike(bytes, code, program_start, target_at(bytes, at))
    }
  }

  if every branch in branches { lands_on_tape(code, starts, end, branch) } {
    prove every at in 0..bytes.size {
      if is_boundary(bytes, at) { lands_well(bytes, at) }
    } by {
      reads_alike(bytes, code, program_start, at)
    }
  }
}

spec fn count_to(plain: [u8], branches: [Position], label: Int) -> Int {
  branches.count(branch => target_at(plain, branch) == label)
}

// Whether some branches have been counted, and `code` is `plain` with their targets labeled.
spec fn is_counted(plain: [u8], code: [u8], branches: [Position], counts: [Int]) -> Bool {
  plain.size == code.size
    and (every at, count in counts {
      count == count_to(plain, branches, at) + Int(at == counts.size - 1)
    })
    and every at in 0..code.size {
      code[at]
        == if at < counts.size and counts[at] > 0 { plain[at] | opcodes.labeled } else { plain[at] }
    }
}

proof fn counts_one_more(
  plain: [u8],
  code_before: [u8],
  code: [u8],
  branches: [Position],
  i: Int,
  counts_before: [Int],
  counts: [Int],
) {
  require 0 <= i < branches.size, is_counted(plain, code_before, branches[..i], counts_before)

  spec target = target_at(plain, branches[i])

  require 0 <= target < counts.size <= plain.size, counts.size == counts_before.size
  require code == code_before.with_item_at(target, code_before[target] | opcodes.labeled)
  require every at, count in counts { count == counts_before[at] + Int(at == target) }

  claim is_counted(plain, code, branches[..i + 1], counts)

  prove every at in 0..counts.size {
    count_to(plain, branches[..i + 1], at) == count_to(plain, branches[..i], at) + Int(at == target)
  }
}

spec fn are_short_ones(plain: [u8], branches: [Position], short: [Position]) -> Bool {
  are_in_order(short) and every branch in short {
    branches.has(branch) and branch + 5 <= target_at(plain, branch) <= branch + 10
  }
}

spec fn is_decoded(bytes: [u8], plain: [u8], branches: [Position], sheet: Sheet) -> Bool {
  is_program(bytes)
    and is_padded(bytes, plain)
    and sheet.end() == program_start + bytes.size
    and sheet.landings.is_sound()
    and sheet.is_unmerged()
    and is_counted(plain, sheet.code, branches, sheet.landings.counts)
    and sheet.live.size == plain.size
    and are_in_order(branches)
    and (every at in 0..plain.size { sheet.live[at] == is_start(plain, at) })
    and (every at in 0..plain.size {
      if is_start(plain, at) and 0x40 <= plain[at] <= 0x42 {
        any branch in branches { branch == at }
      }
    })
    and every branch in branches {
      program_start <= target_at(plain, branch) and is_start(plain, target_at(plain, branch))
    }
}

// Where each spot of a tape was in the program.
spec fn unpadded_places(end: Int) -> [Int] {
  opaque

  require end >= 0

  claim result.size == end + 1
    and every at in 0..end + 1 { result[at] == max(at - program_start, 0) }

  range_list(0, end + 1).map(at => max(at - program_start, 0))
}

proof fn only_starts_are_labeled(bytes: [u8], plain: [u8], branches: [Position], sheet: Sheet) {
  require is_decoded(bytes, plain, branches, sheet)

  claim every at in 0..sheet.end() {
    if sheet.landings.counts[at] > 0 { sheet.has(at) }
  }

  claim every at in 0..plain.size { sheet.is_live(at) or sheet.code[at] == plain[at] }
  claim sheet.is_padded()

  padding_is_boundaries(plain, 0, program_start)
  padding_hides_no_fault(bytes, plain)
  padding_is_boundaries(plain, sheet.end(), plain.size)
}

proof fn decoded_spot_is_right(
  bytes: [u8],
  plain: [u8],
  branches: [Position],
  sheet: Sheet,
  at: Int,
) {
  require is_decoded(bytes, plain, branches, sheet), program_start <= at < sheet.end()

  claim if sheet.is_live(at) {
    sheet.opcode(at) == plain[at]
      and is_opcode(plain[at])
      and sheet.is_whole(at)
      and sheet.is_live(sheet.past(at))
      and (not sheet.is_branch(at) or target_at(sheet.code, at) == target_at(plain, at))
  }

  claim listing_of(bytes)[at - program_start]
    == repaired(sheet.item(at), unpadded_places(sheet.end()))

  reads_alike(bytes, plain, program_start, at - program_start)
  if not sheet.is_live(at) { return }
  only_starts_are_labeled(bytes, plain, branches, sheet)
  steps_over(plain, at)
  prove is_whole(bytes, at - program_start) and lands_well(bytes, at - program_start)
  prove sheet.opcode(at) == plain[at]
  prove sheet.is_hole(at + 1, sheet.past(at))
  operands_read_alike(sheet.code, at, bytes, at - program_start, plain[at])
}

proof fn all_branches_are_counted(
  listing: [Instruction],
  plain: [u8],
  branches: [Position],
  label: Int,
  size: Int,
  count: Int,
) {
  require 0 <= size <= listing.size, 0 <= count <= branches.size, are_in_order(branches)
  require every at in 0..size {
    if goes_to(listing[at], label) {
      target_at(plain, at) == label and any i in 0..count { branches[i] == at }
    }
  }

  decreases size + count

  claim branches_to(listing[..size], label) <= count_to(plain, branches[..count], label)

  if size == 0 { return }
  if not goes_to(listing[size - 1], label) {
    all_branches_are_counted(listing, plain, branches, label, size - 1, count)
  } else if branches[count - 1] >= size {
    all_branches_are_counted(listing, plain, branches, label, size, count - 1)
  } else {
    all_branches_are_counted(listing, plain, branches, label, size - 1, count - 1)
  }
}

proof fn decoded_sheet_is_right(bytes: [u8], plain: [u8], branches: [Position], sheet: Sheet) {
  require is_decoded(bytes, plain, branches, sheet)

  claim sheet.is_sound()
    and sheet.is_intact_from(program_start)
    and act_alike(listing_of(bytes), sheet.listing())
    and is_moved(sheet.listing(), listing_of(bytes), unpadded_places(sheet.end()))

  (listing, end) = (sheet.listing(), sheet.end())
  only_starts_are_labeled(bytes, plain, branches, sheet)
  prove every at in program_start..end {
    if sheet.is_live(at) {
      sheet.opcode(at) == plain[at]
        and is_opcode(plain[at])
        and sheet.is_whole(at)
        and sheet.is_live(sheet.past(at))
    }
  } by {
    decoded_spot_is_right(bytes, plain, branches, sheet, at)
  }

  prove every label in 0..end + 1 { sheet.spare_count(label) >= 0 } by {
    all_branches_are_counted(listing, plain, branches, label, end, branches.size)
  }

  prove every at in program_start..end {
    listing_of(bytes)[at - program_start] == repaired(listing[at], unpadded_places(end))
  } by {
    decoded_spot_is_right(bytes, plain, branches, sheet, at)
  }

  moving_is_safe(listing, listing_of(bytes), unpadded_places(end))
}
