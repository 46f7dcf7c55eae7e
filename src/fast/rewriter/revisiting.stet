// Chooses the windows to look at again after an edit.

part of rewriter

// These budgets are only for the claim that sliding is linear. Each is the most looks that an edit
// can add to those that are due.

// A window takes one look, and a look at a jump may lead to one more, at the next label.
const looks_per_window = 2

// Removing an instruction or a label, or folding into a push, revisits two windows that cross it.
const looks_per_removal = 2 * looks_per_window

// A label that loses its last branch is removed, and a look that was due there may now lead on.
const looks_per_lost_branch = looks_per_removal + 1

// Changing an instruction also revisits the window that ends with it.
const looks_per_change = looks_per_removal + looks_per_window

// Shortening changes one instruction and removes another.
const looks_per_shortening = looks_per_change + looks_per_removal

// Each rewrite takes at least 1 off the tape's weight. That pays, with a look to spare, for the
// costliest rule, which shortens a branch over a jump and so loses a branch.
const looks_per_weight = looks_per_shortening + looks_per_lost_branch + 1

// At first a byte may end a window that's due, start the heaviest instruction, and be a label,
// which weighs 1 until it's merged.
const looks_per_byte = looks_per_window + looks_per_weight * (max_item_weight + 1)

// Revisits the windows that cross from a position to the instruction after it.
inline fn Rewriter.revisit_after(edit self, at: Size) {
  proved require @sheet().is_sound() and at < @sheet().end()

  claim never panics except ["deep recursion"]
  claim terminates
  claim @sheet() == (old self).sheet()
  claim @looks_due() <= (old self).looks_due() + looks_per_removal

  second = @next(at)
  (first, middle) = (@code[@previous(second)], @code[second])
  if might_end_rule(first, middle) { @revisit(second) }

  third = @next(second)
  if is_swapped_division(middle, @code[third]) {
    @revisit(@next(third))
  } else if might_fill_rule(first, middle, @code[third]) {
    @revisit(third)
  }
}

inline fn Rewriter.revisit(edit self, last: Size) {
  spec was = (old self).sheet()
  proved require was.is_sound() and 0 < last < @code.size

  claim never panics except ["deep recursion"]
  claim terminates
  claim @sheet() == was and @settled == min(old @settled, last - 1)
  claim @looks_due()
    <= (old self).looks_due() + if was.is_label(last) { 1 } else { looks_per_window }

  @pending.add(last)
  proof looks_change_at(
    old @pending.words,
    was.landings.counts,
    @pending.words,
    was.landings.counts,
    last,
  )
  @settled = min(@settled, last - 1)
}
