// A block's pairs are cancelled at once. That comes to the same as cancelling them one at a time.

part of sweeper

spec fn Pairs.is_right(self, code: [u8], at: Int, live: u64, k: Int) -> Bool {
  0 <= at + k
    and at + k + 3 < code.size < 1 << 32
    and (not has_bit(@after_one, k)
      or (cancels_after_one(code, at + k) and not has_bit(@after_one, k + 1)))
    and (not has_bit(@after_two, k) or cancels_after_two(code, at + k))
    and (not has_bit(@after_three, k) or cancels_after_three(code, at + k))
    and (not has_bit(@tests, k) or (is_zero_test(code, at + k) and k < 63))
    and (not @has_first(k) or has_bit(live, k))
    and has_bit(@labeled, k) == (@has_first(k) and code[at + k] >= opcodes.labeled)
}

spec fn Pairs.has_first(self, k: Int) -> Bool {
  has_bit(@after_one, k) or has_bit(@after_two, k) or has_bit(@after_three, k) or has_bit(@tests, k)
}

// These three only count the pairs that begin in the first `done` lanes.
spec fn Pairs.has_second(self, k: Int, done: Int) -> Bool {
  (has_bit(@after_one, k - 1) and k - 1 < done)
    or (has_bit(@after_two, k - 2) and k - 2 < done)
    or (has_bit(@after_three, k - 3) and k - 3 < done)
}

spec fn Pairs.is_left(self, k: Int, was_live: Bool, done: Int) -> Bool {
  (k < done and has_bit(@labeled, k))
    or (was_live and not (k < done and @has_first(k)) and not @has_second(k, done))
}

spec fn Pairs.byte_left(self, k: Int, byte: u8, done: Int) -> u8 {
  if k < done and has_bit(@labeled, k) { return opcodes.labeled | opcodes.nothing }
  if k - 1 < done and has_bit(@tests, k - 1) { opposite(byte) } else { byte }
}

// The sheet as it would be if the instructions that a block is owed had already been removed.
spec fn carrying(code: [u8], starts: [u64], landings: Landings, block: Int, carried: u64) -> Sheet {
  if not 0 <= block < starts.size or carried == 0 { return Sheet.of(code, starts, landings) }
  Sheet.of(code, starts.with_item_at(block, starts[block] & ~carried), landings)
}

proof fn nothing_is_left_to_carry(code: [u8], starts: [u64], landings: Landings, carried: u64) {
  spec sheet = carrying(code, starts, landings, starts.size - 1, carried)

  require sheet.is_padded()

  claim sheet == Sheet.of(code, starts, landings)
}

spec fn cancelling(sheet: Sheet, at: Int, pairs: Pairs, done: Int) -> Sheet {
  opaque

  claim result.landings == sheet.landings
    and result.code.size == sheet.code.size
    and result.live.size == sheet.live.size
  claim every spot in 0..sheet.code.size {
    result.code[spot] == pairs.byte_left(spot - at, sheet.code[spot], done)
  }

  claim every spot in 0..sheet.live.size {
    result.live[spot] == pairs.is_left(spot - at, sheet.live[spot], done)
  }

  Sheet {
    ..sheet,
    code: range_list(0, sheet.code.size)
      .map(spot => pairs.byte_left(spot - at, sheet.byte(spot), done)),
    live: range_list(0, sheet.live.size)
      .map(spot => pairs.is_left(spot - at, sheet.is_live(spot), done)),
  }
}

proof fn block_is_cancelled(
  old_code: [u8],
  old_starts: [u64],
  code: [u8],
  starts: [u64],
  landings: Landings,
  block: Int,
  carried: u64,
  pairs: Pairs,
) {
  require 0 < block < old_starts.size - 1, code.size == old_code.size
  require starts == old_starts.with_item_at(block, pairs.starts_left(old_starts[block] & ~carried))
  require every spot in 0..code.size {
    code[spot] == pairs.byte_left(spot - 64 * block, old_code[spot], 64)
  }

  spec expected =
    cancelling(carrying(old_code, old_starts, landings, block, carried), 64 * block, pairs, 64)
  spec actual = carrying(code, starts, landings, block + 1, pairs.overhang())
  claim actual == expected

  prove every spot in 0..actual.live.size { actual.live[spot] == expected.live[spot] }
}

proof fn cancelling_follows(sheet: Sheet, at: Int, live: u64, pairs: Pairs, done: Int) {
  require sheet.is_sound(), is_tight_from(sheet, at), 0 <= done <= 64
  require every k in 0..64 { pairs.is_right(sheet.code, at, live, k) }
  require every k in 0..64 { has_bit(live, k) == sheet.is_live(at + k) }
  decreases done

  spec after = cancelling(sheet, at, pairs, done)
  claim follows(sheet, after) and is_tight_from(after, at + done)

  if done == 0 {
    prove after.code == sheet.code and after.live == sheet.live
    return
  }

  (lane, before) = (done - 1, cancelling(sheet, at, pairs, done - 1))
  cancelling_follows(sheet, at, live, pairs, lane)
  if pairs.has_first(lane) {
    lane_has_pair(sheet, at, live, pairs, lane)
    pair_may_go(before, after, at + lane)
    follows_on(sheet, before, after)
  } else {
    prove after.code == before.code and after.live == before.live
  }
}

spec fn is_pair(sheet: Sheet, first: Int) -> Bool {
  code = sheet.code
  sheet.has(first)
    and first + 3 < code.size < 1 << 32
    and (cancels_after_one(code, first)
      or cancels_after_two(code, first)
      or cancels_after_three(code, first)
      or is_zero_test(code, first))
}

spec fn without_second(sheet: Sheet, first: Int) -> Sheet {
  second = sheet.past(first)
  if sheet.opcode(first) != opcodes.is_zero { return discarding(sheet, second) }
  changing(sheet, second, opposite(sheet.opcode(second)))
}

spec fn without_pair(sheet: Sheet, first: Int) -> Sheet {
  half = without_second(sheet, first)
  if sheet.is_label(first) {
    changing(half, first, opcodes.nothing)
  } else {
    discarding(half, first)
  }
}

// No two pairs share an instruction, so the earlier ones have left this one as it was.
proof fn lane_has_pair(sheet: Sheet, at: Int, live: u64, pairs: Pairs, lane: Int) {
  require sheet.is_padded(), 0 <= lane < 64, pairs.has_first(lane), sheet.is_live(at + lane)
  require every k in 0..64 { pairs.is_right(sheet.code, at, live, k) }

  spec (before, after) =
    (cancelling(sheet, at, pairs, lane), cancelling(sheet, at, pairs, lane + 1))
  spec first = at + lane
  claim is_pair(before, first) and after == without_pair(before, first)

  prove pairs.is_right(sheet.code, at, live, lane) and is_pair(sheet, first)
  prove not pairs.has_second(lane, lane) and not has_bit(pairs.tests, lane - 1)
  prove every spot in first..first + 4 { before.code[spot] == sheet.code[spot] }
  prove is_pair(before, first)
  prove has_bit(pairs.tests, lane) == (sheet.opcode(first) == opcodes.is_zero)
  prove has_bit(pairs.after_two, lane) == (sheet.past(first) == first + 2)
  prove after.live == without_pair(before, first).live
}

proof fn pair_is_rule(sheet: Sheet, first: Int) {
  require sheet.is_sound(), is_pair(sheet, first), is_tight_at(sheet, first)

  spec second = sheet.past(first)
  claim are_joined(sheet, first, second)
  claim if sheet.opcode(first) == opcodes.is_zero {
    opcodes.is_conditional(sheet.opcode(second))
  } else {
    is_rule([sheet.item(first), sheet.item(second)], [], u32(second + 1))
  }

  prove sheet.is_whole(first) and are_joined(sheet, first, second)
}

proof fn pair_may_go(before: Sheet, after: Sheet, first: Int) {
  require before.is_sound(),
    is_pair(before, first),
    is_tight_from(before, first),
    after == without_pair(before, first)

  claim follows(before, after) and is_tight_from(after, first + 1)

  (second, half) = (before.past(first), without_second(before, first))
  pair_is_rule(before, first)
  if before.opcode(first) == opcodes.is_zero {
    testing_is_rule(before, first, second)
    changing_is_sound(before, half, second, opposite(before.opcode(second)))
  } else {
    discarding_is_sound(before, half, second)
  }

  if before.is_label(first) {
    changing_is_sound(half, after, first, opcodes.nothing)
  } else {
    discarding_is_sound(half, after, first)
  }

  pair_improves(before, after, first, second, second + 1)
  prove every at in first + 1..after.end() { is_tight_at(after, at) } by {
    prove is_tight_at(before, at)
  }
}
