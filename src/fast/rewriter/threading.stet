// Threads jumps by merging labels, and removes a label once no branch lands on it.

part of rewriter

// Sends the branches that land on a jump straight to its target. Returns false if none does, or the
// jump goes to itself.
inline fn Rewriter.thread_jump(edit self, before: Size, jump: Size) -> Bool {
  spec was = (old self).sheet()
  proved require is_window(was, before, jump) and was.opcode(jump) == opcodes.jump

  claim never panics except ["deep recursion"]
  claim terminates
  claim if result {
    improves(was, @sheet()) and @descends_from(old self)
  } else {
    @is_same_as(old self)
  }

  claim @looks_left() <= (old self).looks_left()

  label = if @opcode(before) == opcodes.nothing { before } else { jump }
  if not is_labeled(@code[label]) or @target_of(jump) == label { return false }
  @merge(label, @target_of(jump), proof_only(jump))
  true
}

// Hands a label's branches to another. `next` is where it leads on to that one.
inline fn Rewriter.merge(edit self, label: Size, other: Size, next: ProofOnly<Size>) {
  spec was = (old self).sheet()
  proved require was.is_sound() and can_merge(was, label, next, other)

  claim never panics except ["deep recursion"]
  claim terminates
  claim improves(was, @sheet()) and @descends_from(old self)
  claim @looks_left() <= (old self).looks_left()

  proof merging_improves(was, merging(was, label, other), label, next, other)
  @labels.merge(label, other)
  proof looks_change_at(
    @pending.words, was.landings.counts, @pending.words, @labels.landings.counts, label,
  )
  @remove_label(label)
  @revisit(other)  // A branch just before it may now go nowhere.
}

inline fn Rewriter.forget_branch_to(edit self, label: Size) {
  spec was = (old self).sheet()
  proved require was.is_sound()
    and program_start <= label <= was.end()
    and was.spare_count(label) > 0

  claim never panics except ["deep recursion"]
  claim terminates
  claim @sheet() == forgetting(was, label)
    and @sheet().is_sound()
    and @sheet().listing() == was.listing()
  claim @looks_due() <= (old self).looks_due() + looks_per_lost_branch

  proof forgetting_is_sound(was, forgetting(was, label), label)
  proof looks_change_at(
    @pending.words,
    was.landings.counts,
    @pending.words,
    was.landings.forgetting(label).counts,
    label,
  )
  if @labels.forget_branch_to(label) { @remove_label(label) }
}

inline fn Rewriter.remove_label(edit self, label: Size) {
  spec was = (old self).sheet()
  proved require was.has(label) and without_label(was, label).is_sound()

  claim never panics except ["deep recursion"]
  claim terminates
  claim @sheet() == without_label(was, label)
  claim @looks_due() <= (old self).looks_due() + looks_per_removal

  @code[label] = @opcode(label)
  if @code[label] == opcodes.nothing { @starts.remove(label) }
  before = @previous(label)
  if @opcode(before) == opcodes.jump { @revisit(before) } else { @revisit_after(before) }
}

inline fn Rewriter.target_of(edit self, branch: Size) -> Size {
  proved require @sheet().is_sound() and @sheet().has(branch) and @sheet().is_branch(branch)

  claim never panics
  claim terminates
  claim @sheet() == (old self).sheet() and result == @sheet().target(branch)
  claim program_start <= result <= @sheet().end() and @sheet().is_label(result)

  proof lands_on_label(@sheet(), branch)
  @labels.target_of(@code, branch)
}
