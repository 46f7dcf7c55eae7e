// The edits that keep a tape sound, and when they add up to one of the rules in rules.stet. The
// sweeper and the rewriter cite these for each change that they make.

part proofs/progress, rules/tape_rules

import ../bytecode/instruction { Instruction, Label, branch_size }
import ../definitions/format { is_opcode, size_for, target_at }
import ../definitions/meaning { act_alike, gap, instruction_for, is_gap, operands_read_alike }
import ../fast/blocks { Position }
import ../fast/opcodes {
  is_conditional, is_operator, is_push_or_load, is_unary, is_zero, jump, jump_if_not_zero,
  jump_if_zero, nothing, opposite, push16,
}
import ../fast/rules/constants { can_fold, fold, fold_unary, push_for }
import ../fast/tape { program_start }
import ../plain/rules { keeps_division }
import ./edits {
  differ_only_in, instructions_in, is_redirected, is_rewritten, is_rule, is_run_in, is_unentered,
  rewriting_descends, rewriting_is_safe, threading_descends, threading_is_safe, without_gap,
}
import ./lineage { are_exchanged, descends, is_passed, origin_at }
import ./sheet { Sheet, branches_to, goes_to, lands_on_label }

// Whether a sheet is sound, does just what an earlier one did, and weighs no more.
pub spec fn follows(before: Sheet, after: Sheet) -> Bool {
  after.is_sound()
    and after.end() == before.end()
    and after.code.size == before.code.size
    and act_alike(before.listing(), after.listing())
    and weight(after) <= weight(before)
}

pub spec fn improves(before: Sheet, after: Sheet) -> Bool {
  follows(before, after) and weight(after) < weight(before)
}

// Each rule and each threaded jump lowers this, so there can't be an endless run of them.
pub spec fn weight(sheet: Sheet) -> Int { weight_of(sheet.listing()) + sheet.landings.unmerged }

pub spec fn weight_of(listing: [Instruction]) -> Int {
  opaque

  claim 0 <= result <= max_item_weight * listing.size

  listing.sum(item => item_weight(item))
}

// No instruction takes more bytes than a branch.
pub const max_item_weight = 1 + branch_size

// An operator that a rule may turn into a drop has to weigh more than that drop.
spec fn item_weight(item: Instruction) -> Int {
  if item is :add | :subtract | :multiply | :less | :equal { return 3 }
  if item == gap { 0 } else { 1 + item.byte_size() }
}

pub proof fn follows_itself(sheet: Sheet) {
  require sheet.is_sound()

  claim follows(sheet, sheet)
}

pub proof fn follows_on(first: Sheet, second: Sheet, third: Sheet) {
  require follows(first, second), follows(second, third)

  claim follows(first, third)
}

// Whether only a stretch has changed, and it has whole instructions, the same labels and no new
// branch.
pub spec fn is_edited(before: Sheet, after: Sheet, from: Int, to: Int) -> Bool {
  before.has(from)
    and from < to <= before.end()
    and is_same_outside(before, after, from, to)
    and every at in from..to { is_fair_edit(before, after, at) }
}

pub spec fn is_same_outside(before: Sheet, after: Sheet, from: Int, to: Int) -> Bool {
  after.landings == before.landings
    and after.code.size == before.code.size
    and after.live.size == before.live.size
    and (every at in 0..before.code.size { from <= at < to or after.code[at] == before.code[at] })
    and every at in 0..before.live.size { from <= at < to or after.live[at] == before.live[at] }
}

pub spec fn is_fair_edit(before: Sheet, after: Sheet, at: Int) -> Bool {
  if after.is_label(at) != before.is_label(at) { return false }
  if not after.is_live(at) { return true }
  after.is_whole(at)
    and (not after.is_branch(at)
      or (before.is_live(at)
        and before.is_branch(at)
        and target_at(after.code, at) == target_at(before.code, at)))
}

pub proof fn editing_is_sound(before: Sheet, after: Sheet, from: Int, to: Int) {
  require before.is_sound(), is_edited(before, after, from, to)

  claim after.is_sound() and differ_only_in(before.listing(), after.listing(), from, to)

  prove every at in 0..before.end() { from <= at < to or is_untouched(before, after, at) } by {
    if before.has(at) { stays_untouched(before, after, at) }
  }

  prove every label in 0..before.end() + 1 {
    after.spare_count(label) >= before.spare_count(label)
  } by {
    no_branch_is_added(before.listing(), after.listing(), label, before.end())
  }
}

pub spec fn is_replaced(before: Sheet, after: Sheet, at: Int, item: Instruction) -> Bool {
  are_sound(before, after)
    and 0 <= at < before.end()
    and after.listing() == before.listing().with_item_at(at, item)
}

pub spec fn discarding(sheet: Sheet, at: Int) -> Sheet {
  if not 0 <= at < sheet.live.size { return sheet }
  Sheet { ..sheet, live: sheet.live.with_item_at(at, false) }
}

pub proof fn discarding_is_sound(before: Sheet, after: Sheet, at: Int) {
  require before.is_sound(),
    before.has(at),
    not before.is_label(at),
    after == discarding(before, at)

  claim is_replaced(before, after, at, gap) by { editing_is_sound(before, after, at, at + 1) }
}

// The sheet with another opcode at a position, which keeps its label and its operand.
pub spec fn changing(sheet: Sheet, at: Int, opcode: u8) -> Sheet {
  if not 0 <= at < sheet.code.size { return sheet }
  Sheet {
    ..sheet,
    code: sheet.code.with_item_at(at, u8.wrap(sheet.byte(at) - sheet.opcode(at) + opcode)),
  }
}

pub spec fn can_become(sheet: Sheet, at: Int, opcode: u8) -> Bool {
  sheet.has(at) and match opcode {
    opcodes.nothing => sheet.is_label(at)
    0x40..=0x42 => sheet.is_branch(at)
    else => is_opcode(opcode) and size_for(opcode) == 1
  }
}

pub spec fn changed(sheet: Sheet, at: Int, opcode: u8) -> Instruction {
  instruction_for(opcode, 0, 0, sheet.target(at))
}

pub proof fn changing_is_sound(before: Sheet, after: Sheet, at: Int, opcode: u8) {
  require before.is_sound(), can_become(before, at, opcode), after == changing(before, at, opcode)

  claim is_replaced(before, after, at, changed(before, at, opcode))

  prove before.is_whole(at)
    and after.opcode(at) == opcode
    and target_at(after.code, at) == target_at(before.code, at)

  editing_is_sound(before, after, at, at + 1)
}

// Where a rule has changed two instructions and removed a branch, its label counts one too many.
pub proof fn loses_branch(before: Sheet, after: Sheet, first: Int, last: Int, branch: Int) {
  spec (was, now, other) = (before.listing(), after.listing(), first + last - branch)

  require are_sound(before, after),
    before.has(first),
    before.has(last),
    branch == first or branch == last
  require before.is_branch(branch), now[branch].target() is none
  require every at in 0..was.size { at == first or at == last or now[at] == was[at] }
  require now[other].target() is none or now[other].target() == was[other].target()

  claim after.spare_count(before.target(branch)) > 0

  lands_on_label(before, branch)
  label = before.target(branch)
  without = was.with_item_at(branch, gap)
  no_branch_is_added(without, now, label, was.size)
  prove goes_to(was[branch], label) and before.spare_count(label) >= 0
  prove branches_to(without, label) < branches_to(was, label)
}

// The sheet without a label. If that was all that an instruction had stayed for, it goes too.
pub spec fn without_label(sheet: Sheet, label: Int) -> Sheet {
  if not (0 <= label < sheet.code.size and label < sheet.live.size) { return sheet }
  Sheet {
    ..sheet,
    code: sheet.code.with_item_at(label, sheet.opcode(label)),
    live: sheet.live.with_item_at(label, sheet.opcode(label) != nothing),
  }
}

pub spec fn forgetting(sheet: Sheet, label: Int) -> Sheet {
  require 0 <= label < sheet.landings.counts.size

  fewer = Sheet { ..sheet, landings: sheet.landings.forgetting(label) }
  if fewer.landings.counts[label] == 0 { without_label(fewer, label) } else { fewer }
}

// A label only goes when no branch lands on it.
pub proof fn forgetting_is_sound(before: Sheet, after: Sheet, label: Int) {
  require before.is_sound(), program_start <= label <= before.end(), before.spare_count(label) > 0
  require after == forgetting(before, label)

  claim after.is_sound() and after.listing() == before.listing()

  prove before.is_label(label)
  prove every at in 0..before.end() { is_untouched(before, after, at) } by {
    if before.has(at) { prove before.is_whole(at) }
    if after.has(at) { stays_untouched(before, after, at) }
  }

  prove after.listing() == before.listing()
  prove after.has_true_labels()
  prove after.has_whole_instructions()
}

pub spec fn merging(sheet: Sheet, label: Int, other: Int) -> Sheet {
  require 0 <= label < sheet.landings.counts.size, 0 <= other < sheet.landings.counts.size

  without_label(Sheet { ..sheet, landings: sheet.landings.merging(label, other) }, label)
}

// Whether nothing is done between a label and `next`, which is another label or a jump to one.
pub spec fn can_merge(sheet: Sheet, label: Int, next: Int, other: Int) -> Bool {
  sheet.has(label)
    and sheet.is_label(label)
    and sheet.is_label(other)
    and label != other
    and (next == label or (sheet.opcode(label) == nothing and are_neighbors(sheet, label, next)))
    and (next == other or (sheet.opcode(next) == jump and sheet.target(next) == other))
}

pub proof fn merging_improves(before: Sheet, after: Sheet, label: Int, next: Int, other: Int) {
  require before.is_sound(), can_merge(before, label, next, other), other <= before.end()
  require after == merging(before, label, other)

  claim improves(before, after)
  claim every origins: List<Position> {
    descends(before.listing(), origins, after.listing(), origins)
  }

  prove every at in 0..before.end() {
    is_redirected_at(before, after, at, u32(label), u32(other))
  } by {
    merging_redirects(before, after, at, u32(label), u32(other))
  }

  prove every at in 0..before.end() + 1 { after.spare_count(at) >= 0 } by {
    redirecting_moves_counts(
      before.listing(),
      after.listing(),
      u32(label),
      u32(other),
      at,
      before.end(),
    )
    prove before.spare_count(label) >= 0 and before.spare_count(at) >= 0
  }

  redirecting_moves_counts(
    before.listing(),
    after.listing(),
    u32(label),
    u32(other),
    0,
    before.end(),
  )
  prove after.has_true_labels()
  prove after.has_whole_instructions()
  threading_is_safe(before.listing(), after.listing(), u32(label), next, u32(other))
  prove every origins: List<Position> {
    descends(before.listing(), origins, after.listing(), origins)
  } by {
    threading_descends(before.listing(), after.listing(), origins, u32(label), next, u32(other))
  }
}

pub spec fn are_neighbors(sheet: Sheet, first: Int, second: Int) -> Bool {
  first < second
    and sheet.is_live(first)
    and sheet.is_live(second)
    and sheet.is_hole(first + 1, second)
}

// Whether a rule may take an instruction along with the one before it.
pub spec fn are_joined(sheet: Sheet, first: Int, second: Int) -> Bool {
  are_neighbors(sheet, first, second)
    and sheet.has(first)
    and sheet.has(second)
    and not sheet.is_label(second)
}

// Whether both sheets are sound, and have the same labels.
pub spec fn are_sound(before: Sheet, after: Sheet) -> Bool {
  before.is_sound()
    and after.is_sound()
    and after.landings == before.landings
    and after.code.size == before.code.size
}

// In these four, a rule has taken that many instructions, and only a hole follows them up to
// `end`.
pub proof fn single_improves(before: Sheet, after: Sheet, only: Int, end: Int) {
  require are_sound(before, after), before.has(only), are_neighbors(before, only, end)

  spec (was, now) = (before.listing(), after.listing())

  require now == was.with_item_at(only, now[only])
  require is_rule([was[only]], without_gap(now[only]), u32(end))

  claim improves(before, after)
  claim every origins: List<Position> { descends(was, origins, now, origins) } by {
    rewriting_descends(was, origins, now, origins, only, end)
  }

  skips_gap(was, only, end, end)
  skips_gap(now, only, end, end)
  rule_improves(before, after, only, end)
}

pub proof fn pair_improves(before: Sheet, after: Sheet, first: Int, last: Int, end: Int) {
  require are_sound(before, after),
    are_joined(before, first, last),
    last < end <= before.end(),
    before.is_hole(last + 1, end)

  spec (was, now) = (before.listing(), after.listing())

  require every at in 0..was.size { at == first or at == last or now[at] == was[at] }
  require is_rule(
    [was[first], was[last]],
    without_gap(now[first]) + without_gap(now[last]),
    u32(end),
  )

  claim improves(before, after)
  claim every origins: List<Position> {
    every new_origins: List<Position> {
      if pair_inherits(was, origins, now, new_origins, first, last) {
        descends(was, origins, now, new_origins)
      }
    }
  } by {
    if pair_inherits(was, origins, now, new_origins, first, last) {
      pair_descends(was, origins, now, new_origins, first, last, end)
    }
  }

  rule_takes_instructions(
    [was[first], was[last]],
    without_gap(now[first]) + without_gap(now[last]),
    u32(end),
  )
  skips_gap(was, first, last, end)
  skips_gap(was, last, end, end)
  skips_gap(now, first, last, end)
  skips_gap(now, last, end, end)
  rule_improves(before, after, first, end)
}

// The second instruction may have moved.
pub proof fn triple_improves(
  before: Sheet,
  after: Sheet,
  first: Int,
  second: Int,
  moved: Int,
  last: Int,
) {
  require are_sound(before, after),
    are_joined(before, first, second),
    are_joined(before, second, last),
    first < moved < last

  spec (was, now) = (before.listing(), after.listing())

  require every at in 0..was.size {
    at == first or at == moved or at == last or now[at] == if at == second { gap } else { was[at] }
  }

  require is_rule(
    [was[first], was[second], was[last]],
    without_gap(now[first]) + without_gap(now[moved]) + without_gap(now[last]),
    u32(last + 1),
  )

  claim improves(before, after)
  claim every origins: List<Position> {
    every new_origins: List<Position> {
      if triple_inherits(origins, now, new_origins, first, second, moved, last) {
        descends(was, origins, now, new_origins)
      }
    }
  } by {
    if triple_inherits(origins, now, new_origins, first, second, moved, last) {
      triple_descends(was, origins, now, new_origins, first, second, moved, last)
    }
  }

  rule_takes_instructions(
    [was[first], was[second], was[last]],
    without_gap(now[first]) + without_gap(now[moved]) + without_gap(now[last]),
    u32(last + 1),
  )
  skips_gaps(was, first, second, last)
  skips_gaps(now, first, moved, last)
  rule_improves(before, after, first, last + 1)
}

// This is for the rule that keeps a division, which only changes its first instruction.
pub proof fn quadruple_improves(
  before: Sheet,
  after: Sheet,
  first: Int,
  second: Int,
  third: Int,
  last: Int,
) {
  require are_sound(before, after),
    are_joined(before, first, second),
    are_joined(before, second, third),
    are_joined(before, third, last)

  spec (was, now) = (before.listing(), after.listing())
  spec kept = [was[second], was[third], was[last]]

  require keeps_division([was[first]] + kept), now == was.with_item_at(first, now[first])
  require is_rule([was[first]] + kept, without_gap(now[first]) + kept, u32(last + 1))

  claim improves(before, after)
  claim every origins: List<Position> { descends(was, origins, now, origins) } by {
    first_descends(was, now, origins, first, last + 1)
  }

  rule_takes_instructions([was[first]] + kept, without_gap(now[first]) + kept, u32(last + 1))
  skips_gaps(was, second, third, last)
  skips_gaps(now, second, third, last)
  skips_gap(was, first, second, last + 1)
  skips_gap(now, first, second, last + 1)
  rule_improves(before, after, first, last + 1)
}

// The origins that what's left of a pair may have. What follows a branch may never have been run.
pub spec fn pair_inherits(
  was: [Instruction],
  origins: [Position],
  now: [Instruction],
  new_origins: [Position],
  first: Int,
  last: Int,
) -> Bool {
  is_last_run = was.get(first)?.target() is none
  (new_origins == origins and (is_last_run or now.get(last) == gap))
    or (is_passed(origins, new_origins, last, first) and is_last_run and now.get(last) == gap)
    or (is_passed(origins, new_origins, first, last) and now.get(first) == gap)
}

pub spec fn triple_inherits(
  origins: [Position],
  now: [Instruction],
  new_origins: [Position],
  first: Int,
  second: Int,
  moved: Int,
  last: Int,
) -> Bool {
  (new_origins == origins and moved == second)
    or (is_passed(origins, new_origins, last, first)
      and now.get(moved) == gap
      and now.get(last) == gap)
    or (are_exchanged(origins, new_origins, first, second, moved) and now.get(last) == gap)
}
