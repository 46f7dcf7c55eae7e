// The rules of plain/rules.stet, in opcodes. To add one, give it an arm in the function for its
// last instruction, and make its change with the edits in rewriter/editing.stet. Those keep the
// labels and the origins, and revisit the windows that they've changed.
//
// Here a window is named by its last instruction, and reads backward from there. A labeled opcode
// equals no plain one, so only a window's first instruction is ever passed through `unlabeled`.

part of rewriter

inline fn Rewriter.look_at(edit self, last: Size) {
  proved require @sheet().is_sound() and @sheet().is_live(last) and @settled == last > 0

  claim never panics except ["deep recursion"]
  claim terminates
  claim @is_after(old self)
  claim @looks_left() <= (old self).looks_left() + Int(not (old self).sheet().is_label(last))

  before = @previous(last)
  match @code[last] {
    opcodes.labeled..=0xff => @at_label(before, last)
    opcodes.add..=opcodes.equal => @at_operator(before, last)
    opcodes.negate | opcodes.is_zero => @at_unary(before, last)
    opcodes.store => @at_store(before, last)
    opcodes.swap => @at_swap(before, last)
    opcodes.drop => @at_drop(before, last)
    opcodes.jump => @at_jump(before, last)
    opcodes.jump_if_zero | opcodes.jump_if_not_zero => @at_conditional(before, last)
    else => {}
  }
}

inline fn Rewriter.at_operator(edit self, before: Size, last: Size) {
  spec was = (old self).sheet()
  proved require is_window(was, before, last) and opcodes.is_operator(@code[last])

  claim never panics except ["deep recursion"]
  claim terminates
  claim @is_after(old self)
  claim @looks_left() <= (old self).looks_left()

  operator = @code[last]
  if is_push(@code[before]) or @code[before] == opcodes.dup {
    first = @previous(before)
    if is_push(@opcode(first)) { return @fold_operator(first, before, last) }
  }

  if is_push(@opcode(before)) {
    match (@pushed_at(before), operator) {
      (0, opcodes.add | opcodes.subtract) | (1, opcodes.multiply | opcodes.divide) =>
        @cancel(before, last)
      (0, opcodes.equal) => @shorten(before, last, opcodes.is_zero)
      else => return
    }
  } else if @opcode(before) == opcodes.swap
      and operator is opcodes.add | opcodes.multiply | opcodes.equal {
    @remove(before)
  } else {
    return
  }

  proof pair_improves(was, @sheet(), before, last, last + 1)
}

// Folds an operator that follows a push, and then either another push or a dup.
inline fn Rewriter.fold_operator(edit self, first: Size, second: Size, last: Size) {
  spec was = (old self).sheet()
  proved require was.is_sound() and are_joined(was, first, second) and are_joined(was, second, last)
  proved require is_push(was.opcode(first)) and opcodes.is_operator(was.byte(last))
  proved require is_push(was.byte(second)) or was.byte(second) == opcodes.dup

  claim never panics except ["deep recursion"]
  claim terminates
  claim @is_after(old self)
  claim @looks_left() <= (old self).looks_left()

  operator = @code[last]
  a = @pushed_at(first)
  b = if is_push(@code[second]) { @pushed_at(second) } else { a }
  if not can_fold(operator, b) { return }
  value = fold(operator, a, b)
  proof folding_is_rule(a, was.item(second), b, operator, u32(last + 1))
  prove was.is_whole(first)
    and was.is_whole(second)
    and was.past(first) <= second
    and was.past(second) <= last
  prove first + size_for(push_for(value)) <= last + 1
  @discard(second)
  @fold_into(first, value, last)
  proof triple_improves(was, @sheet(), first, second, second, last)
}

inline fn Rewriter.at_unary(edit self, before: Size, last: Size) {
  spec was = (old self).sheet()
  proved require is_window(was, before, last) and opcodes.is_unary(@code[last])

  claim never panics except ["deep recursion"]
  claim terminates
  claim @is_after(old self)
  claim @looks_left() <= (old self).looks_left()

  if is_push(@opcode(before)) {
    value = fold_unary(@code[last], @pushed_at(before)) else return
    proof unary_folding_is_rule(was, before, last, value)
    @fold_into(before, value, last)
    proof pair_improves(was, @sheet(), before, last, last + 1)
  } else if @opcode(before) == opcodes.negate and @code[last] == opcodes.negate {
    @cancel(before, last)
    proof pair_improves(was, @sheet(), before, last, last + 1)
  }
}

inline fn Rewriter.at_store(edit self, before: Size, last: Size) {
  spec was = (old self).sheet()
  proved require is_window(was, before, last) and @code[last] == opcodes.store

  claim never panics except ["deep recursion"]
  claim terminates
  claim @is_after(old self)
  claim @looks_left() <= (old self).looks_left()

  if @opcode(before) == opcodes.load and @code[before + 1] == @code[last + 1] {
    @cancel(before, last)
    proof pair_improves(was, @sheet(), before, last, last + 1)
  }
}

inline fn Rewriter.at_swap(edit self, before: Size, last: Size) {
  spec was = (old self).sheet()
  proved require is_window(was, before, last) and @code[last] == opcodes.swap

  claim never panics except ["deep recursion"]
  claim terminates
  claim @is_after(old self)
  claim @looks_left() <= (old self).looks_left()

  if @opcode(before) == opcodes.swap {
    @cancel(before, last)
    proof pair_improves(was, @sheet(), before, last, last + 1)
  } else if @opcode(before) == opcodes.dup {
    @remove(last)
    proof pair_improves(was, @sheet(), before, last, last + 1)
  } else if is_push_or_load(@code[before]) {
    first = @previous(before)
    if is_push_or_load(@opcode(first)) { @swap_early(first, before, last) }
  }
}

// Two pushes or loads in the other order need no swap.
inline fn Rewriter.swap_early(edit self, first: Size, second: Size, last: Size) {
  spec was = (old self).sheet()
  proved require was.is_sound() and are_joined(was, first, second) and are_joined(was, second, last)
  proved require is_push_or_load(was.opcode(first)) and is_push_or_load(was.opcode(second))
  proved require was.opcode(last) == opcodes.swap

  claim never panics except ["deep recursion"]
  claim terminates
  claim improves(was, @sheet()) and @descends_from(old self)
  claim @looks_left() <= (old self).looks_left()

  proof exchanging_is_rule(was, first, second, u32(last + 1))
  @exchange(first, second)
  @remove(last)  // This comes second, since what it revisits depends on the new order.
  spec (now, moved) = (@sheet().listing(), first + size_for(was.opcode(second)))
  prove now[first] == was.item(second) and now[moved] == was.item(first) and now[last] == gap
  proof triple_improves(was, @sheet(), first, second, moved, last)
}

inline fn Rewriter.at_drop(edit self, before: Size, last: Size) {
  spec was = (old self).sheet()
  proved require is_window(was, before, last) and @code[last] == opcodes.drop

  claim never panics except ["deep recursion"]
  claim terminates
  claim @is_after(old self)
  claim @looks_left() <= (old self).looks_left()

  match @opcode(before) {
    opcodes.push8..=opcodes.load | opcodes.dup | opcodes.over => @cancel(before, last)
    opcodes.divide | opcodes.remainder if not is_labeled(@code[before]) =>
      return @drop_division(before, last)
    opcodes.drop if not is_labeled(@code[before]) => {
      first = @previous(before)
      if @opcode(first) != opcodes.swap { return }
      @remove(first)
      proof triple_improves(was, @sheet(), first, before, before, last)
      return
    }

    else => if not @drop_operator(before) { return }
  }

  proof pair_improves(was, @sheet(), before, last, last + 1)
}

// Takes out an operator whose answer nobody uses, and leaves a drop if it took two numbers. Returns
// false for any other instruction, and for a division, which may stop the turtle.
inline fn Rewriter.drop_operator(edit self, at: Size) -> Bool {
  spec was = (old self).sheet()
  proved require was.is_sound() and was.is_live(at)

  claim never panics except ["deep recursion"]
  claim terminates
  claim match was.item(at) {
    :negate | :is_zero => result and is_replaced(was, @sheet(), at, gap)
    :add | :subtract | :multiply | :less | :equal =>
      result and is_replaced(was, @sheet(), at, :drop)
    else => not result and identical(self, old self)
  }

  claim @looks_due() <= (old self).looks_due() + looks_per_change

  match @opcode(at) {
    opcodes.negate | opcodes.is_zero => @remove(at)
    opcodes.add..=opcodes.multiply | opcodes.less | opcodes.equal => @change(at, opcodes.drop)
    else => return false
  }

  true
}

// A dropped division only goes if it can't be by zero.
inline fn Rewriter.drop_division(edit self, division: Size, last: Size) {
  spec was = (old self).sheet()
  proved require was.is_sound() and not was.is_label(division) and are_joined(was, division, last)
  proved require was.item(division) is :divide | :remainder and was.item(last) == :drop

  claim never panics except ["deep recursion"]
  claim terminates
  claim @is_after(old self)
  claim @looks_left() <= (old self).looks_left()

  before = @previous(division)
  if @code[before] == opcodes.swap { return @drop_dividend(before, division, last) }
  if not is_push(@opcode(before)) or @pushed_at(before) == 0 { return }
  @cancel(before, division)

  // Dividing by 1 comes under the rule for arithmetic that changes nothing.
  proof if was.item(before) == :push(1) and was.item(division) == :divide {
    pair_improves(was, @sheet(), before, division, division + 1)
  } else {
    triple_improves(was, @sheet(), before, division, division, last)
  }
}

// Takes out the last operator of a dividend that's swapped under its divisor.
inline fn Rewriter.drop_dividend(edit self, swap: Size, division: Size, last: Size) {
  spec was = (old self).sheet()
  proved require was.is_sound() and was.byte(swap) == opcodes.swap
  proved require are_joined(was, swap, division) and are_joined(was, division, last)
  proved require was.item(division) is :divide | :remainder and was.item(last) == :drop

  claim never panics except ["deep recursion"]
  claim terminates
  claim @is_after(old self)
  claim @looks_left() <= (old self).looks_left()

  operator = @previous(swap)
  if not @drop_operator(operator) { return }
  proof quadruple_improves(was, @sheet(), operator, swap, division, last)
}

inline fn Rewriter.at_conditional(edit self, before: Size, last: Size) {
  spec was = (old self).sheet()
  proved require is_window(was, before, last) and is_conditional(@code[last])

  claim never panics except ["deep recursion"]
  claim terminates
  claim @is_after(old self)
  claim @looks_left() <= (old self).looks_left()

  proof testing_is_rule(was, before, last)
  if @opcode(before) == opcodes.is_zero {
    @shorten(before, last, opposite(@code[last]))
    proof pair_improves(was, @sheet(), before, last, last + 1)
  } else if is_push(@opcode(before)) {
    is_taken = (@pushed_at(before) == 0) == (@code[last] == opcodes.jump_if_zero)
    target = @target_of(last)
    if is_taken { @shorten(before, last, opcodes.jump) } else { @cancel(before, last) }
    proof pair_improves(was, @sheet(), before, last, last + 1)
    if is_taken { return }
    proof loses_branch(was, @sheet(), before, last, last)
    @forget_branch_to(target)
  }
}

inline fn Rewriter.at_label(edit self, before: Size, label: Size) {
  spec was = (old self).sheet()
  proved require is_window(was, before, label) and was.is_label(label) and @settled == label

  claim never panics except ["deep recursion"]
  claim terminates
  claim @is_after(old self)
  claim @looks_left() <= (old self).looks_left()

  if @opcode(before) == opcodes.nothing { return @merge(before, label, proof_only(label)) }

  if @code[before] == opcodes.jump {
    first = @previous(before)
    if is_conditional(@opcode(first)) and @target_of(first) == label {  // A branch over a jump.
      @shorten(first, before, opposite(@opcode(first)))
      @pass_origin(first, before)
      proof hopping_is_rule(was, first, before)
      proof pair_improves(was, @sheet(), first, before, label)
      proof loses_branch(was, @sheet(), first, before, first)
      return @forget_branch_to(label)
    }
  }

  if opcodes.is_branch(@opcode(before)) and @target_of(before) == label {  // It goes nowhere.
    if @opcode(before) == opcodes.jump { @remove(before) } else { @change(before, opcodes.drop) }
    proof going_nowhere_is_rule(was, before)
    proof single_improves(was, @sheet(), before, label)
    proof loses_branch(was, @sheet(), before, before, before)
    @forget_branch_to(label)
  } else if @opcode(label) == opcodes.jump {
    @at_jump(before, label)
  }
}

// If a jump is threaded, what follows it is left for a later look.
inline fn Rewriter.at_jump(edit self, before: Size, jump: Size) {
  spec was = (old self).sheet()
  proved require is_window(was, before, jump)
    and was.opcode(jump) == opcodes.jump
    and @settled == jump

  claim never panics except ["deep recursion"]
  claim terminates
  claim @is_after(old self)
  claim @looks_left() <= (old self).looks_left() + Int(not was.is_label(jump))

  if not @thread_jump(before, jump) { @drop_unreached(jump) }
}

// Nothing can reach what follows a jump, up to the next label.
inline fn Rewriter.drop_unreached(edit self, jump: Size) {
  spec was = (old self).sheet()
  proved require was.is_sound() and was.is_live(jump) and was.opcode(jump) == opcodes.jump
  proved require @settled == jump

  claim never panics except ["deep recursion"]
  claim terminates
  claim @is_after(old self)
  claim @looks_left() <= (old self).looks_left() + Int(not was.is_label(jump))

  var unreached = @next(jump)
  while not is_labeled(@code[unreached]) {
    invariant @is_after(old self)
      and is_window(@sheet(), jump, unreached)
      and @sheet().opcode(jump) == opcodes.jump
    invariant @looks_left() + (if @sheet() == was { 0 } else { looks_per_window })
      <= (old self).looks_left()
    decreases @code.size - unreached

    spec (previous, earlier) = (self, @sheet())
    target = if opcodes.is_branch(@code[unreached]) { some(@target_of(unreached)) } else { none }
    @discard(unreached)
    proof dropping_unreached_is_rule(earlier, jump, unreached)
    proof pair_improves(earlier, @sheet(), jump, unreached, unreached + 1)
    proof if earlier != was {
      follows_on(was, earlier, @sheet())
      descends_on(old self, previous, self)
    }

    if target is some(other) {
      proof loses_branch(earlier, @sheet(), jump, unreached, unreached)
      @forget_branch_to(other)

      // If an earlier label has gone, the rewrites there come before the rest of these.
      if other <= jump and not is_labeled(@code[other]) { return @revisit(jump) }
    }

    unreached = @next(unreached)
  }

  // A jump that still has a label goes to itself, so it's in no rule with the next label. Going on
  // would walk a whole row of such jumps, each time that the first one is revisited.
  if not is_labeled(@code[jump]) { @revisit(unreached) }
}
