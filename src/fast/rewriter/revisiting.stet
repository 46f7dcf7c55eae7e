// Chooses the windows to look at again after an edit.

part of rewriter

// Revisits the windows that cross from a position to the instruction after it.
inline fn Rewriter.revisit_after(edit self, at: Size) {
  proved require @sheet().is_sound() and at < @sheet().end()

  claim never panics except ["deep recursion"]
  claim terminates
  claim @sheet() == (old self).sheet()
  claim @looks_due() <= (old self).looks_due() + 4

  second = @next(at)
  (first, middle) = (@code[@previous(second)], @code[second])
  if might_end_rule(first, middle) { @revisit(second) }

  third = @next(second)
  if is_swapped_division(middle, @code[third]) {
    @revisit(@next(third))
  } else if might_fill_rule(first, middle, @code[third]) {
    @revisit(third)
  }
}

inline fn Rewriter.revisit(edit self, last: Size) {
  spec was = (old self).sheet()
  proved require was.is_sound() and 0 < last < @code.size

  claim never panics except ["deep recursion"]
  claim terminates
  claim @sheet() == was and @settled == min(old @settled, last - 1)
  claim @looks_due() <= (old self).looks_due() + if was.is_label(last) { 1 } else { 2 }

  @pending.add(last)
  proof looks_change_at(
    old @pending.words,
    was.landings.counts,
    @pending.words,
    was.landings.counts,
    last,
  )
  @settled = min(@settled, last - 1)
}
