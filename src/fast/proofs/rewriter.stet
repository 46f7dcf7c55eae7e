part of rewriter

spec fn Rewriter.sheet(self) -> Sheet { Sheet.of(@code, @starts.words, @labels.landings) }

// Either a rule has been applied, or nothing has changed and the window hasn't stepped back.
spec fn Rewriter.is_after(self, earlier: Rewriter) -> Bool {
  (improves(earlier.sheet(), @sheet()) and @descends_from(earlier)) or @is_same_as(earlier)
}

spec fn Rewriter.is_same_as(self, earlier: Rewriter) -> Bool {
  @sheet() == earlier.sheet() and @origins == earlier.origins and @settled == earlier.settled
}

spec fn Rewriter.descends_from(self, earlier: Rewriter) -> Bool {
  descends(earlier.sheet().listing(), earlier.origins, @sheet().listing(), @origins)
}

proof fn descends_on(first: Rewriter, second: Rewriter, third: Rewriter) {
  require second.descends_from(first), third.descends_from(second)

  claim third.descends_from(first)
}

// The most windows that can still be looked at. Each rewrite lowers the tape's weight, which pays
// for the few windows that it revisits.
spec fn Rewriter.looks_left(self) -> Int {
  @looks_due() + looks_per_weight * progress.weight(@sheet())
}

spec fn Rewriter.looks_due(self) -> Int { looks_for(@pending.words, @labels.landings.counts) }

spec fn looks_for(pending: [u64], counts: [Int]) -> Int {
  opaque

  claim 0 <= result <= looks_per_window * 64 * pending.size

  range_list(0, 64 * pending.size).sum(at => looks_at(pending, counts, at))
}

// A look that changes nothing may lead to one more, at a label, unless it's at a label itself.
spec fn looks_at(pending: [u64], counts: [Int], at: Int) -> Int {
  if not is_set(pending, at) {
    0
  } else if (counts.get(at) else 0) > 0 {
    1
  } else {
    looks_per_window
  }
}

proof fn looks_change_at(
  pending: [u64],
  counts: [Int],
  later: [u64],
  later_counts: [Int],
  spot: Int,
) {
  require pending.size == later.size, 0 <= spot < 64 * pending.size
  require every at in 0..64 * pending.size {
    at == spot or looks_at(later, later_counts, at) == looks_at(pending, counts, at)
  }

  claim looks_for(later, later_counts) - looks_for(pending, counts)
    == looks_at(later, later_counts, spot) - looks_at(pending, counts, spot)

  sum_differs_at(
    range_list(0, 64 * pending.size),
    spot,
    at => looks_at(pending, counts, at),
    at => looks_at(later, later_counts, at),
  )
}

spec fn is_window(sheet: Sheet, before: Int, last: Int) -> Bool {
  sheet.is_sound() and are_neighbors(sheet, before, last)
}

spec fn is_exchanged(before: Sheet, after: Sheet, first: Int, second: Int) -> Bool {
  moved = first + size_for(before.opcode(second))
  are_sound(before, after)
    and is_same_outside(before, after, first, before.past(second))
    and after.item(first) == before.item(second)
    and after.item(moved) == before.item(first)
    and every at in 0..before.end() {
      at == first
        or at == moved
        or after.listing()[at] == if at == second { gap } else { before.listing()[at] }
    }
}

proof fn exchanging_is_sound(before: Sheet, after: Sheet, first: Int, second: Int) {
  require before.is_sound(), are_joined(before, first, second)
  require is_push_or_load(before.opcode(first)), is_push_or_load(before.opcode(second))

  spec (moved, end) = (first + size_for(before.opcode(second)), before.past(second))

  require is_same_outside(before, after, first, end),
    every at in first..end { after.is_live(at) == (at == first or at == moved) }
  require after.byte(first) == before.byte(first) - before.opcode(first) + before.byte(second),
    after.byte(moved) == before.opcode(first)
  require every at in first + 1..moved { after.byte(at) == before.byte(at - first + second) }
  require every at in moved + 1..moved + size_for(before.opcode(first)) {
    after.byte(at) == before.byte(at - moved + first)
  }

  claim is_exchanged(before, after, first, second)

  prove before.is_whole(first) and before.is_whole(second) and before.past(first) <= second
  operands_read_alike(after.code, first, before.code, second, before.opcode(second))
  operands_read_alike(after.code, moved, before.code, first, before.opcode(first))
  editing_is_sound(before, after, first, end)
}
