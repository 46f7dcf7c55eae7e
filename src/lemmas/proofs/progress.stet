part of progress

spec fn is_untouched(before: Sheet, after: Sheet, at: Int) -> Bool {
  after.item(at) == before.item(at) and (not after.has(at) or after.is_whole(at))
}

proof fn stays_untouched(before: Sheet, after: Sheet, at: Int) {
  require before.is_padded(),
    before.has(at),
    before.is_whole(at),
    after.has(at),
    after.code.size == before.code.size
  require after.landings.roots == before.landings.roots, after.opcode(at) == before.opcode(at)
  require after.opcode(at) != nothing or after.is_label(at)
  require every spot in at + 1..before.past(at) {
    after.code[spot] == before.code[spot] and not after.is_live(spot)
  }

  claim is_untouched(before, after, at)
}

proof fn no_branch_is_added(before: [Instruction], after: [Instruction], label: Int, size: Int) {
  require 0 <= size <= before.size, before.size == after.size
  require every at in 0..size {
    if goes_to(after[at], label) { goes_to(before[at], label) }
  }

  decreases size

  claim branches_to(after[..size], label) <= branches_to(before[..size], label)

  if size > 0 { no_branch_is_added(before, after, label, size - 1) }
}

spec fn is_redirected_at(before: Sheet, after: Sheet, at: Int, label: Label, other: Label) -> Bool {
  item = before.item(at)
  after.item(at) == (if item.target() == label { item.with_target(other) } else { item })
    and (not after.has(at) or after.is_whole(at))
}

proof fn merging_redirects(before: Sheet, after: Sheet, at: Int, label: Label, other: Label) {
  require before.is_sound(),
    before.has(label),
    other <= before.end(),
    after == merging(before, label, other)

  claim is_redirected_at(before, after, at, label, other)

  if not before.has(at) { return }
  prove before.is_whole(at)
  operands_read_alike(before.code, at, after.code, at, before.opcode(at))
  prove after.opcode(at) == before.opcode(at)
  prove if before.is_branch(at) {
    after.target(at) == if before.target(at) == label { other } else { before.target(at) }
  }
}

proof fn redirecting_moves_counts(
  before: [Instruction],
  after: [Instruction],
  label: Label,
  other: Label,
  at: Int,
  size: Int,
) {
  require is_redirected(before, after, label, other), label != other, 0 <= size <= before.size
  decreases size

  spec (was, now) = (before[..size], after[..size])
  claim branches_to(now, at)
    == if at == label {
      0
    } else {
      branches_to(was, at) + (if at == other { branches_to(was, label) } else { 0 })
    }

  claim weight_of(now) == weight_of(was)

  if size == 0 { return }
  redirecting_moves_counts(before, after, label, other, at, size - 1)
}

proof fn skips_gap(listing: [Instruction], at: Int, next: Int, end: Int) {
  require 0 <= at, is_gap(listing, at + 1, next), next <= end <= listing.size
  decreases next - at

  claim instructions_in(listing, at, end)
    == without_gap(listing[at]) + instructions_in(listing, next, end)

  if at + 1 < next { skips_gap(listing, at + 1, next, end) }
}

proof fn skips_gaps(listing: [Instruction], first: Int, second: Int, last: Int) {
  require 0 <= first,
    is_gap(listing, first + 1, second),
    is_gap(listing, second + 1, last),
    last < listing.size

  claim instructions_in(listing, first, last + 1)
    == without_gap(listing[first]) + without_gap(listing[second]) + without_gap(listing[last])

  skips_gap(listing, second, last, last + 1)
}

proof fn gaps_weigh_nothing(listing: [Instruction], from: Int, to: Int) {
  require 0 <= from <= to <= listing.size
  decreases to - from

  claim weight_of(listing[from..to]) == weight_of(instructions_in(listing, from, to))

  if from == to { return }
  gaps_weigh_nothing(listing, from + 1, to)
}

proof fn rule_lightens(taken: [Instruction], made: [Instruction], next: Label) {
  require is_rule(taken, made, next)

  claim weight_of(made) < weight_of(taken)
}

proof fn only_labels_are_entered(sheet: Sheet, from: Int, to: Int) {
  require sheet.is_sound(),
    0 <= from < to <= sheet.end(),
    every at in from + 1..to { sheet.landings.counts[at] == 0 }

  claim is_unentered(sheet.listing(), from, to)

  prove every at in 0..sheet.end() {
    sheet.item(at).target() is not some(target) or not from < target < to
  } by {
    lands_on_label(sheet, at)
  }
}

proof fn rule_improves(before: Sheet, after: Sheet, from: Int, to: Int) {
  spec (was, now) = (before.listing(), after.listing())

  require are_sound(before, after), differ_only_in(was, now, from, to)
  require every at in from + 1..to { not before.is_label(at) }
  require is_rule(instructions_in(was, from, to), instructions_in(now, from, to), u32(to))

  claim improves(before, after) and is_rewritten(was, now, from, to)

  only_labels_are_entered(before, from, to)
  only_labels_are_entered(after, from, to)  // The rule has added no way in, either.
  rewriting_is_safe(was, now, from, to)
  rule_lightens(instructions_in(was, from, to), instructions_in(now, from, to), u32(to))
  gaps_weigh_nothing(was, from, to)  // So each stretch weighs just what its instructions do.
  gaps_weigh_nothing(now, from, to)
  prove weight_of(was) == weight_of(was[..from]) + weight_of(was[from..to]) + weight_of(was[to..])
  prove weight_of(now) == weight_of(now[..from]) + weight_of(now[from..to]) + weight_of(now[to..])
}

proof fn pair_descends(
  was: [Instruction],
  origins: [Position],
  now: [Instruction],
  new_origins: [Position],
  first: Int,
  last: Int,
  end: Int,
) {
  require is_rewritten(was, now, first, end),
    pair_inherits(was, origins, now, new_origins, first, last)
  require not keeps_division(instructions_in(was, first, end))
  require 0 <= first < last < end <= was.size,
    now.size == was.size,
    was[last] != gap,
    was[first] != gap
  require every at in first..end {
    at == first or at == last or (was[at] == gap and now[at] == gap)
  }

  claim descends(was, origins, now, new_origins)

  rewriting_descends(was, origins, now, new_origins, first, end)
}

proof fn triple_descends(
  was: [Instruction],
  origins: [Position],
  now: [Instruction],
  new_origins: [Position],
  first: Int,
  second: Int,
  moved: Int,
  last: Int,
) {
  require is_rewritten(was, now, first, last + 1),
    triple_inherits(origins, now, new_origins, first, second, moved, last)
  require not keeps_division(instructions_in(was, first, last + 1))
  require 0 <= first < second < last < was.size, first < moved < last, now.size == was.size
  require every at in first..last + 1 {
    (was[at] != gap) == (at == first or at == second or at == last)
  }

  require every at in first..last {
    was[at].target() is none and (at == first or at == moved or now[at] == gap)
  }

  claim descends(was, origins, now, new_origins)

  // The first two may exchange their origins, since both would have been run.
  prove is_run_in(was, origins, first, last + 1, origin_at(origins, first))
  prove is_run_in(was, origins, first, last + 1, origin_at(origins, second))

  rewriting_descends(was, origins, now, new_origins, first, last + 1)
}

proof fn first_descends(
  was: [Instruction],
  now: [Instruction],
  origins: [Position],
  first: Int,
  end: Int,
) {
  require is_rewritten(was, now, first, end), differ_only_in(was, now, first, first + 1)
  require was[first] != gap, every at in first..end { was[at].target() is none }

  claim descends(was, origins, now, origins)

  rewriting_descends(was, origins, now, origins, first, end)
}

// No rule takes a gap, and one that takes three instructions doesn't branch before the last. One
// that keeps a division doesn't branch at all.
proof fn rule_takes_instructions(taken: [Instruction], made: [Instruction], next: Label) {
  require is_rule(taken, made, next)

  claim every item in taken { item != gap }
  claim if taken.size == 3 { taken[0].target() is none and taken[1].target() is none }
  claim if keeps_division(taken) {
    every item in taken { item.target() is none }
  }
}
