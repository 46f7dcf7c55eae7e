part of sweeper

// Whether the byte after each instruction is the next one's opcode, or plainly none at all.
spec fn is_tight_from(sheet: Sheet, from: Int) -> Bool {
  every at in from..sheet.end() { is_tight_at(sheet, at) }
}

spec fn is_tight_at(sheet: Sheet, at: Int) -> Bool {
  not sheet.has(at)
    or sheet.opcode(at) == opcodes.nothing
    or sheet.is_live(sheet.past(at))
    or sheet.byte(sheet.past(at)) == opcodes.nothing
}

spec fn is_hopped_up_to(sheet: Sheet, at: Int) -> Bool {
  sheet.is_unmerged() and is_tight_from(sheet, program_start) and sheet.is_intact_from(at)
}

spec fn is_past_hop(before: Sheet, after: Sheet, branch: Int) -> Bool {
  follows(before, after)
    and is_hopped_up_to(after, branch + 1)
    and every later in branch + 1..before.end() {
      if is_short(before, later) { is_short(after, later) }
    }
}

proof fn short_branch_may_stay(sheet: Sheet, branch: Int) {
  require sheet.is_sound(), is_hopped_up_to(sheet, branch), is_short(sheet, branch)

  spec target = target_at(sheet.code, branch)
  claim is_past_hop(sheet, sheet, branch)
  claim sheet.target(branch) == target <= sheet.end()
    and sheet.is_label(target)
    and sheet.landings.counts[target] > 0

  lands_on_label(sheet, branch)
}

spec fn reversing(sheet: Sheet, branch: Int) -> Sheet {
  if sheet.opcode(branch) == opcodes.jump { return sheet }
  changing(sheet, branch + 5, opposite(sheet.opcode(branch)))
}

spec fn emptying(sheet: Sheet, at: Int) -> Sheet {
  if not 0 <= at < sheet.live.size { return sheet }
  Sheet {
    ..changing(sheet, at, opcodes.nothing),
    live: sheet.live.with_item_at(at, sheet.is_label(at)),
  }
}

proof fn emptying_is_sound(before: Sheet, after: Sheet, at: Int) {
  require before.is_sound(), before.has(at), after == emptying(before, at)

  claim is_replaced(before, after, at, gap) by { editing_is_sound(before, after, at, at + 1) }
}

spec fn is_hop(sheet: Sheet, branch: Int) -> Bool {
  if sheet.opcode(branch) == opcodes.jump { return target_at(sheet.code, branch) == branch + 5 }
  target_at(sheet.code, branch) != branch + 5 and sheet.byte(branch + 5) == opcodes.jump
}

proof fn hop_may_go(sheet: Sheet, branch: Int) {
  require sheet.is_sound(),
    is_hopped_up_to(sheet, branch),
    is_short(sheet, branch),
    is_hop(sheet, branch)

  spec (emptied, target) =
    (emptying(reversing(sheet, branch), branch), target_at(sheet.code, branch))
  claim target <= sheet.end() and is_past_hop(sheet, forgetting(emptied, target), branch)
  claim emptied.is_label(target) and emptied.opcode(target) != opcodes.nothing

  short_branch_may_stay(sheet, branch)
  hop_is_rule(sheet, reversing(sheet, branch), emptied, branch)
  forgetting_is_sound(emptied, forgetting(emptied, target), target)
  hop_leaves_the_rest(sheet, forgetting(emptied, target), branch)
}

proof fn hop_is_rule(sheet: Sheet, reversed: Sheet, emptied: Sheet, branch: Int) {
  require sheet.is_sound(),
    is_hopped_up_to(sheet, branch),
    is_short(sheet, branch),
    is_hop(sheet, branch)
  require reversed == reversing(sheet, branch), emptied == emptying(reversed, branch)

  claim improves(sheet, emptied) and emptied.spare_count(sheet.target(branch)) > 0

  next = branch + 5
  short_branch_may_stay(sheet, branch)
  prove sheet.is_whole(branch) and sheet.is_live(next)
  if sheet.opcode(branch) == opcodes.jump {
    emptying_is_sound(sheet, emptied, branch)
    going_nowhere_is_rule(sheet, branch)
    single_improves(sheet, emptied, branch, next)
    loses_branch(sheet, emptied, branch, branch, branch)
  } else {
    prove sheet.has(next) and sheet.is_whole(next) and sheet.target(branch) == next + 5
    hopping_is_rule(sheet, branch, next)
    changing_is_sound(sheet, reversed, next, opposite(sheet.opcode(branch)))
    emptying_is_sound(reversed, emptied, branch)
    pair_improves(sheet, emptied, branch, next, next + 5)
    loses_branch(sheet, emptied, branch, next, branch)
  }
}

proof fn hop_leaves_the_rest(before: Sheet, after: Sheet, branch: Int) {
  require before.is_sound(),
    is_hopped_up_to(before, branch),
    follows(before, after),
    after.is_unmerged()
  require after.opcode(branch) == opcodes.nothing,
    after.is_live(branch) or after.byte(branch) == opcodes.nothing
  require every at in 0..before.code.size {
    at == branch
      or (after.is_live(at) == before.is_live(at)
        and (before.is_live(at) or after.code[at] == before.code[at])
        and (after.opcode(at) == before.opcode(at)
          or (before.is_branch(at) and after.is_branch(at))))
  }

  claim is_past_hop(before, after, branch)

  prove every at in program_start..after.end() { is_tight_at(after, at) } by {
    prove is_tight_at(before, at)
  }

  prove every at in branch + 1..before.end() {
    if is_short(before, at) { is_short(after, at) }
  } by {
    prove before.is_whole(at)
  }
}

proof fn flips_one_bit(starts: [u64], at: Int, is_flipped: Bool) {
  require 0 <= at < 64 * starts.size

  spec word = starts[at / 64] ^ (u64(Int(is_flipped)) <<% (at % 64))
  claim bits_of(starts.with_item_at(at / 64, word))
    == bits_of(starts).with_item_at(at, is_set(starts, at) != is_flipped)
}
