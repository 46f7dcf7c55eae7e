// Slides the window over a tape, and makes the rewrites that slider.stet would, in the same order.
//
// Here a window is named by its last instruction, and reads backward from there. A labeled opcode
// equals no plain one, so only a window's first instruction is ever passed through `unlabeled`.

part proofs/rewriter

import /src/definitions/format { size_for }
import /src/definitions/meaning { gap, operands_read_alike }
import /src/lemmas/lineage { are_exchanged, descends, is_passed }
import /src/lemmas/progress {
  are_joined, are_neighbors, are_sound, can_become, can_merge, changed, changing, changing_is_sound,
  discarding, discarding_is_sound, dropping_unreached_is_rule, editing_is_sound, exchanging_is_rule,
  folding_is_rule, follows, follows_on, forgetting, forgetting_is_sound, going_nowhere_is_rule,
  hopping_is_rule, improves, is_replaced, is_same_outside, loses_branch, merging, merging_improves,
  pair_improves, quadruple_improves, single_improves, testing_is_rule, triple_improves,
  unary_folding_is_rule, without_label,
}
import /src/lemmas/sheet { Sheet, lands_on_label }
import ./bit_tree { BitTree }
import ./blocks { Position, is_set }
import ./labels { Labels }
import ./opcodes { is_conditional, is_labeled, is_push, opposite, unlabeled }
import ./rules/constants { can_fold, fold, fold_unary, push_for, pushed_at, replace_push }
import ./rules/roles { is_swapped_division, might_end_rule, might_fill_rule }
import ./rules/stops { find_stops }
import ./tape { Tape, program_start }

pub fn rewrite(take tape: Tape) -> Tape {
  proved require tape.is_sound()
  proved require tape.origins.size == 0 or tape.origins.size == tape.code.size

  claim result.is_sound() and follows((old tape).sheet(), result.sheet())
  claim result.origins.size == (old tape).origins.size
  claim descends(
    (old tape).sheet().listing(),
    (old tape).origins,
    result.sheet().listing(),
    result.origins,
  )
  claim never panics except ["deep recursion"]
  claim terminates

  Tape { code, end, starts, labels, short_branches, origins } = take tape
  stops = find_stops(code, starts, proof_only((old tape).sheet()))
  var rewriter = Rewriter {
    code,
    starts: BitTree(starts),
    labels,
    origins,
    pending: BitTree(stops),
  }

  rewriter.slide()
  Tape {
    code: rewriter.code,
    end,
    starts: rewriter.starts.words,
    labels: rewriter.labels,
    short_branches,
    origins: rewriter.origins,
  }
}

type Rewriter {
  code: List<u8>,
  starts: BitTree,
  labels: Labels,
  origins: List<Position>,
  pending: BitTree,                   // The windows that are still to be looked at.
  settled: Size = program_start - 1,  // Nothing is pending up to here.
}
  claim @pending.words.size == @starts.words.size and @settled < 64 * @starts.words.size
  claim @origins.size == 0 or @origins.size == 64 * @starts.words.size

simd fn Rewriter.slide(edit self) {
  proved require @sheet().is_sound()

  claim never panics except ["deep recursion"]
  claim terminates
  claim follows((old self).sheet(), @sheet()) and @descends_from(old self)

  // Each look lowers `looks_left`, so their number is linear in the program's length.
  claim (old self).looks_left() <= 114 * @code.size

  while @pending.after(@settled) is some(last) {
    // After every look, the tape still does what it did at first, and its origins are true.
    invariant follows((old self).sheet(), @sheet()) and @descends_from(old self)
    decreases @looks_left()

    spec (earlier, was, pending) = (self, @sheet(), @pending.words)
    @pending.remove(last)
    proof looks_change_at(pending, was.landings.counts, @pending.words, was.landings.counts, last)
    @settled = last
    if @starts.has(last) { @look_at(last) }
    proof if @sheet() != was {
      follows_on((old self).sheet(), was, @sheet())
      descends_on(old self, earlier, self)
    }
  }
}

inline fn Rewriter.look_at(edit self, last: Size) {
  proved require @sheet().is_sound() and @sheet().is_live(last) and @settled == last > 0

  claim never panics except ["deep recursion"]
  claim terminates
  claim @is_after(old self)
  claim @looks_left() <= (old self).looks_left() + Int(not (old self).sheet().is_label(last))

  before = @previous(last)
  match @code[last] {
    opcodes.labeled..=0xff => @at_label(before, last)
    opcodes.add..=opcodes.equal => @at_operator(before, last)
    opcodes.negate | opcodes.is_zero => @at_unary(before, last)
    opcodes.store => @at_store(before, last)
    opcodes.swap => @at_swap(before, last)
    opcodes.drop => @at_drop(before, last)
    opcodes.jump => @at_jump(before, last)
    opcodes.jump_if_zero | opcodes.jump_if_not_zero => @at_conditional(before, last)
    else => {}
  }
}

inline fn Rewriter.at_operator(edit self, before: Size, last: Size) {
  spec was = (old self).sheet()
  proved require is_window(was, before, last) and opcodes.is_operator(@code[last])

  claim never panics except ["deep recursion"]
  claim terminates
  claim @is_after(old self)
  claim @looks_left() <= (old self).looks_left()

  operator = @code[last]
  if is_push(@code[before]) or @code[before] == opcodes.dup {
    first = @previous(before)
    if is_push(@opcode(first)) { return @fold_operator(first, before, last) }
  }

  if is_push(@opcode(before)) {
    match (@pushed_at(before), operator) {
      (0, opcodes.add | opcodes.subtract) | (1, opcodes.multiply | opcodes.divide) =>
        @cancel(before, last)
      (0, opcodes.equal) => @shorten(before, last, opcodes.is_zero)
      else => return
    }
  } else if @opcode(before) == opcodes.swap
      and operator is opcodes.add | opcodes.multiply | opcodes.equal {
    @remove(before)
  } else {
    return
  }

  proof pair_improves(was, @sheet(), before, last, last + 1)
}

// Folds an operator that follows a push, and then either another push or a dup.
inline fn Rewriter.fold_operator(edit self, first: Size, second: Size, last: Size) {
  spec was = (old self).sheet()
  proved require was.is_sound() and are_joined(was, first, second) and are_joined(was, second, last)
  proved require is_push(was.opcode(first)) and opcodes.is_operator(was.byte(last))
  proved require is_push(was.byte(second)) or was.byte(second) == opcodes.dup

  claim never panics except ["deep recursion"]
  claim terminates
  claim @is_after(old self)
  claim @looks_left() <= (old self).looks_left()

  operator = @code[last]
  a = @pushed_at(first)
  b = if is_push(@code[second]) { @pushed_at(second) } else { a }
  if not can_fold(operator, b) { return }
  value = fold(operator, a, b)
  proof folding_is_rule(a, was.item(second), b, operator, u32(last + 1))
  prove was.is_whole(first)
    and was.is_whole(second)
    and was.past(first) <= second
    and was.past(second) <= last
  prove first + size_for(push_for(value)) <= last + 1
  @discard(second)
  @fold_into(first, value, last)
  proof triple_improves(was, @sheet(), first, second, second, last)
}

inline fn Rewriter.at_unary(edit self, before: Size, last: Size) {
  spec was = (old self).sheet()
  proved require is_window(was, before, last) and opcodes.is_unary(@code[last])

  claim never panics except ["deep recursion"]
  claim terminates
  claim @is_after(old self)
  claim @looks_left() <= (old self).looks_left()

  if is_push(@opcode(before)) {
    value = fold_unary(@code[last], @pushed_at(before)) else return
    proof unary_folding_is_rule(was, before, last, value)
    @fold_into(before, value, last)
    proof pair_improves(was, @sheet(), before, last, last + 1)
  } else if @opcode(before) == opcodes.negate and @code[last] == opcodes.negate {
    @cancel(before, last)
    proof pair_improves(was, @sheet(), before, last, last + 1)
  }
}

inline fn Rewriter.at_store(edit self, before: Size, last: Size) {
  spec was = (old self).sheet()
  proved require is_window(was, before, last) and @code[last] == opcodes.store

  claim never panics except ["deep recursion"]
  claim terminates
  claim @is_after(old self)
  claim @looks_left() <= (old self).looks_left()

  if @opcode(before) == opcodes.load and @code[before + 1] == @code[last + 1] {
    @cancel(before, last)
    proof pair_improves(was, @sheet(), before, last, last + 1)
  }
}

inline fn Rewriter.at_swap(edit self, before: Size, last: Size) {
  spec was = (old self).sheet()
  proved require is_window(was, before, last) and @code[last] == opcodes.swap

  claim never panics except ["deep recursion"]
  claim terminates
  claim @is_after(old self)
  claim @looks_left() <= (old self).looks_left()

  if @opcode(before) == opcodes.swap {
    @cancel(before, last)
    proof pair_improves(was, @sheet(), before, last, last + 1)
  } else if @opcode(before) == opcodes.dup {
    @remove(last)
    proof pair_improves(was, @sheet(), before, last, last + 1)
  } else if @code[before] <= opcodes.load {
    first = @previous(before)
    if @opcode(first) <= opcodes.load { @swap_early(first, before, last) }
  }
}

// Two pushes or loads in the other order need no swap.
inline fn Rewriter.swap_early(edit self, first: Size, second: Size, last: Size) {
  spec was = (old self).sheet()
  proved require was.is_sound() and are_joined(was, first, second) and are_joined(was, second, last)
  proved require was.opcode(first) <= opcodes.load and was.opcode(second) <= opcodes.load
  proved require was.opcode(last) == opcodes.swap

  claim never panics except ["deep recursion"]
  claim terminates
  claim improves(was, @sheet()) and @descends_from(old self)
  claim @looks_left() <= (old self).looks_left()

  proof exchanging_is_rule(was, first, second, u32(last + 1))
  @exchange(first, second)
  @remove(last)  // This comes second, since what it revisits depends on the new order.
  spec (now, moved) = (@sheet().listing(), first + size_for(was.opcode(second)))
  prove now[first] == was.item(second) and now[moved] == was.item(first) and now[last] == gap
  proof triple_improves(was, @sheet(), first, second, moved, last)
}

inline fn Rewriter.at_drop(edit self, before: Size, last: Size) {
  spec was = (old self).sheet()
  proved require is_window(was, before, last) and @code[last] == opcodes.drop

  claim never panics except ["deep recursion"]
  claim terminates
  claim @is_after(old self)
  claim @looks_left() <= (old self).looks_left()

  match @opcode(before) {
    opcodes.push8..=opcodes.load | opcodes.dup | opcodes.over => @cancel(before, last)
    opcodes.negate | opcodes.is_zero => @remove(before)
    opcodes.add..=opcodes.multiply | opcodes.less | opcodes.equal => @change(before, opcodes.drop)
    opcodes.divide | opcodes.remainder if not is_labeled(@code[before]) =>
      return @drop_division(@previous(before), before, last)
    opcodes.drop if not is_labeled(@code[before]) => {
      first = @previous(before)
      if @opcode(first) != opcodes.swap { return }
      @remove(first)
      proof triple_improves(was, @sheet(), first, before, before, last)
      return
    }

    else => return
  }

  proof pair_improves(was, @sheet(), before, last, last + 1)
}

// A dropped division only goes if it can't be by zero.
inline fn Rewriter.drop_division(edit self, divisor: Size, division: Size, last: Size) {
  spec was = (old self).sheet()
  proved require is_window(was, divisor, division)
    and not was.is_label(division)
    and are_joined(was, division, last)
  proved require was.item(division) is :divide | :remainder and was.item(last) == :drop

  claim never panics except ["deep recursion"]
  claim terminates
  claim @is_after(old self)
  claim @looks_left() <= (old self).looks_left()

  if @code[divisor] == opcodes.swap { return @drop_dividend(divisor, division, last) }
  if not is_push(@opcode(divisor)) or @pushed_at(divisor) == 0 { return }
  @cancel(divisor, division)

  // Dividing by 1 comes under the rule for arithmetic that changes nothing.
  proof if was.item(divisor) == :push(1) and was.item(division) == :divide {
    pair_improves(was, @sheet(), divisor, division, division + 1)
  } else {
    triple_improves(was, @sheet(), divisor, division, division, last)
  }
}

// Takes out the last operator of a dividend that's swapped under its divisor.
inline fn Rewriter.drop_dividend(edit self, swap: Size, division: Size, last: Size) {
  spec was = (old self).sheet()
  proved require was.is_sound() and was.byte(swap) == opcodes.swap
  proved require are_joined(was, swap, division) and are_joined(was, division, last)
  proved require was.item(division) is :divide | :remainder and was.item(last) == :drop

  claim never panics except ["deep recursion"]
  claim terminates
  claim @is_after(old self)
  claim @looks_left() <= (old self).looks_left()

  operator = @previous(swap)
  match @opcode(operator) {
    opcodes.negate | opcodes.is_zero => @remove(operator)
    opcodes.add..=opcodes.multiply | opcodes.less | opcodes.equal => @change(operator, opcodes.drop)
    else => return
  }

  proof quadruple_improves(was, @sheet(), operator, swap, division, last)
}

inline fn Rewriter.at_conditional(edit self, before: Size, last: Size) {
  spec was = (old self).sheet()
  proved require is_window(was, before, last) and is_conditional(@code[last])

  claim never panics except ["deep recursion"]
  claim terminates
  claim @is_after(old self)
  claim @looks_left() <= (old self).looks_left()

  proof testing_is_rule(was, before, last)
  if @opcode(before) == opcodes.is_zero {
    @shorten(before, last, opposite(@code[last]))
    proof pair_improves(was, @sheet(), before, last, last + 1)
  } else if is_push(@opcode(before)) {
    is_taken = (@pushed_at(before) == 0) == (@code[last] == opcodes.jump_if_zero)
    target = @target_of(last)
    if is_taken { @shorten(before, last, opcodes.jump) } else { @cancel(before, last) }
    proof pair_improves(was, @sheet(), before, last, last + 1)
    if is_taken { return }
    proof loses_branch(was, @sheet(), before, last, last)
    @forget_branch_to(target)
  }
}

inline fn Rewriter.at_label(edit self, before: Size, label: Size) {
  spec was = (old self).sheet()
  proved require is_window(was, before, label) and was.is_label(label) and @settled == label

  claim never panics except ["deep recursion"]
  claim terminates
  claim @is_after(old self)
  claim @looks_left() <= (old self).looks_left()

  if @opcode(before) == opcodes.nothing { return @merge(before, label, proof_only(label)) }

  if @code[before] == opcodes.jump {
    first = @previous(before)
    if is_conditional(@opcode(first)) and @target_of(first) == label {  // A branch over a jump.
      @shorten(first, before, opposite(@opcode(first)))
      @pass_origin(first, before)
      proof hopping_is_rule(was, first, before)
      proof pair_improves(was, @sheet(), first, before, label)
      proof loses_branch(was, @sheet(), first, before, first)
      return @forget_branch_to(label)
    }
  }

  if opcodes.is_branch(@opcode(before)) and @target_of(before) == label {  // It goes nowhere.
    if @opcode(before) == opcodes.jump { @remove(before) } else { @change(before, opcodes.drop) }
    proof going_nowhere_is_rule(was, before)
    proof single_improves(was, @sheet(), before, label)
    proof loses_branch(was, @sheet(), before, before, before)
    @forget_branch_to(label)
  } else if @opcode(label) == opcodes.jump {
    @at_jump(before, label)
  }
}

// Threads a jump, by merging its label into its target's, and then drops what can't be reached.
inline fn Rewriter.at_jump(edit self, before: Size, jump: Size) {
  spec was = (old self).sheet()
  proved require is_window(was, before, jump)
    and was.opcode(jump) == opcodes.jump
    and @settled == jump

  claim never panics except ["deep recursion"]
  claim terminates
  claim @is_after(old self)
  claim @looks_left() <= (old self).looks_left() + Int(not was.is_label(jump))

  label = if @opcode(before) == opcodes.nothing { before } else { jump }
  if is_labeled(@code[label]) and @target_of(jump) != label {
    return @merge(label, @target_of(jump), proof_only(jump))
  }

  var unreached = @next(jump)
  while not is_labeled(@code[unreached]) {
    invariant @is_after(old self)
      and is_window(@sheet(), jump, unreached)
      and @sheet().opcode(jump) == opcodes.jump
    invariant @looks_left() + (if @sheet() == was { 0 } else { 2 }) <= (old self).looks_left()
    decreases @code.size - unreached

    spec (previous, earlier) = (self, @sheet())
    target = if opcodes.is_branch(@code[unreached]) { some(@target_of(unreached)) } else { none }
    @discard(unreached)
    proof dropping_unreached_is_rule(earlier, jump, unreached)
    proof pair_improves(earlier, @sheet(), jump, unreached, unreached + 1)
    proof if earlier != was {
      follows_on(was, earlier, @sheet())
      descends_on(old self, previous, self)
    }

    if target is some(other) {
      proof loses_branch(earlier, @sheet(), jump, unreached, unreached)
      @forget_branch_to(other)

      // If an earlier label has gone, the rewrites there come before the rest of these.
      if other <= jump and not is_labeled(@code[other]) { return @revisit(jump) }
    }

    unreached = @next(unreached)
  }

  // A jump that still has a label goes to itself, so it's in no rule with the next label. Going on
  // would walk a whole row of such jumps, each time that the first one is revisited.
  if not is_labeled(@code[jump]) { @revisit(unreached) }
}

// Replaces a push with its result, and removes the instruction that worked on it.
inline fn Rewriter.fold_into(edit self, push: Size, value: i32, last: Size) {
  spec was = (old self).sheet()
  proved require was.is_sound()
    and are_joined(was, push, last)
    and push + size_for(push_for(value)) <= last + 1

  claim never panics except ["deep recursion"]
  claim terminates
  claim are_sound(was, @sheet())
  claim @sheet().listing() == was.listing().with_item_at(last, gap).with_item_at(push, :push(value))
  claim is_passed(old @origins, @origins, last, push)
  claim @looks_due() <= (old self).looks_due() + 4

  @discard(last)
  spec earlier = @sheet()
  replace_push(edit @code, push, value)
  proof editing_is_sound(earlier, @sheet(), push, last + 1)
  @pass_origin(last, push)
  @revisit_after(last)
}

// Puts two neighboring pushes or loads in the other order.
fn Rewriter.exchange(edit self, first: Size, second: Size) {
  spec was = (old self).sheet()
  proved require was.is_sound() and are_joined(was, first, second)
  proved require was.opcode(first) <= opcodes.load and was.opcode(second) <= opcodes.load

  claim never panics except ["deep recursion"]
  claim terminates
  claim is_exchanged(was, @sheet(), first, second)
  claim are_exchanged(old @origins, @origins, first, second, first + size_for(was.opcode(second)))

  first_size = size_of(@opcode(first))
  second_size = size_of(@opcode(second))
  label_bit = @code[first] & opcodes.labeled
  prove was.is_whole(first) and was.is_whole(second) and first + first_size <= second
  prove first_size == size_for(was.opcode(first)) and second_size == size_for(was.opcode(second))
  @code[first] ^= label_bit
  prove @code[first] == was.opcode(first)
  transpose(edit @code, first, first_size, second, second_size)
  @code[first] ^= label_bit
  prove @code[first] == was.byte(first) - was.opcode(first) + was.byte(second)
  @starts.remove(second)
  @starts.add(first + second_size)
  if not @origins.is_empty() {
    (@origins[first], @origins[first + second_size]) = (@origins[second], @origins[first])
  }

  proof exchanging_is_sound(was, @sheet(), first, second)
}

// An instruction keeps the origin of its spot, unless a rule gives it that of another.
inline fn Rewriter.pass_origin(edit self, from: Size, to: Size) {
  claim is_passed(old @origins, @origins, from, to)

  if not @origins.is_empty() { @origins[to] = @origins[from] }
}

// Puts a later run of bytes where an earlier one starts, and the earlier one just after it.
inline fn transpose(
  edit code: [u8],
  first: Size,
  first_size: Size,
  second: Size,
  second_size: Size,
) {
  proved require first + first_size <= second and second + second_size <= code.size

  claim every at in 0..code.size {
    code[at]
      == if not first <= at < first + second_size + first_size {
        (old code)[at]
      } else if at < first + second_size {
        (old code)[at - first + second]
      } else {
        (old code)[at - second_size]
      }
  }

  code.copy_items(second, first + first_size, second_size)
  code[first..first + first_size + second_size].rotate_left(first_size)
}

table size_of(push_or_load: u8) -> Size {
  opcodes.push32 => 5
  opcodes.push16 => 3
  else           => 2
}

inline fn Rewriter.cancel(edit self, first: Size, last: Size) {
  spec was = (old self).sheet()
  proved require was.is_sound() and are_joined(was, first, last)

  claim never panics except ["deep recursion"]
  claim terminates
  claim are_sound(was, @sheet())
  claim @sheet().listing() == was.listing().with_item_at(last, gap).with_item_at(first, gap)
  claim @looks_due() <= (old self).looks_due() + 4

  @discard(last)
  @remove(first)
}

// Makes one instruction of two. It keeps the operand of the last.
inline fn Rewriter.shorten(edit self, first: Size, last: Size, opcode: u8) {
  spec was = (old self).sheet()
  proved require was.is_sound() and are_joined(was, first, last) and can_become(was, last, opcode)

  claim never panics except ["deep recursion"]
  claim terminates
  claim are_sound(was, @sheet())
  claim @sheet().listing()
    == was.listing().with_item_at(last, changed(was, last, opcode)).with_item_at(first, gap)
  claim @looks_due() <= (old self).looks_due() + 10

  @change(last, opcode)
  @remove(first)
}

inline fn Rewriter.change(edit self, at: Size, opcode: u8) {
  spec was = (old self).sheet()
  proved require was.is_sound() and can_become(was, at, opcode)

  claim never panics except ["deep recursion"]
  claim terminates
  claim is_replaced(was, @sheet(), at, changed(was, at, opcode)) and @sheet().live == was.live
  claim @looks_due() <= (old self).looks_due() + 6

  @set_opcode(at, opcode)
  proof changing_is_sound(was, @sheet(), at, opcode)
  @revisit(at)
  @revisit_after(at)
}

inline fn Rewriter.remove(edit self, at: Size) {
  spec was = (old self).sheet()
  proved require was.is_sound() and was.has(at)

  claim never panics except ["deep recursion"]
  claim terminates
  claim is_replaced(was, @sheet(), at, gap)
  claim @looks_due() <= (old self).looks_due() + 4

  if is_labeled(@code[at]) {
    @set_opcode(at, opcodes.nothing)
    proof changing_is_sound(was, @sheet(), at, opcodes.nothing)
  } else {
    @discard(at)
  }

  @revisit_after(at)
}

// Removes an instruction that no branch lands on, and revisits nothing.
inline fn Rewriter.discard(edit self, at: Size) {
  spec was = (old self).sheet()
  proved require was.is_sound() and was.has(at) and not was.is_label(at)

  claim never panics except ["deep recursion"]
  claim terminates
  claim is_replaced(was, @sheet(), at, gap) and @sheet() == discarding(was, at)

  @starts.remove(at)
  proof discarding_is_sound(was, @sheet(), at)
}

// `next` is where the label leads on to the other.
inline fn Rewriter.merge(edit self, label: Size, other: Size, next: ProofOnly<Size>) {
  spec was = (old self).sheet()
  proved require was.is_sound() and can_merge(was, label, next, other)

  claim never panics except ["deep recursion"]
  claim terminates
  claim improves(was, @sheet()) and @descends_from(old self)
  claim @looks_left() <= (old self).looks_left()

  proof merging_improves(was, merging(was, label, other), label, next, other)
  @labels.merge(label, other)
  proof looks_change_at(
    @pending.words, was.landings.counts, @pending.words, @labels.landings.counts, label,
  )
  @remove_label(label)
  @revisit(other)  // A branch just before it may now go nowhere.
}

inline fn Rewriter.forget_branch_to(edit self, label: Size) {
  spec was = (old self).sheet()
  proved require was.is_sound()
    and program_start <= label <= was.end()
    and was.spare_count(label) > 0

  claim never panics except ["deep recursion"]
  claim terminates
  claim @sheet() == forgetting(was, label)
    and @sheet().is_sound()
    and @sheet().listing() == was.listing()
  claim @looks_due() <= (old self).looks_due() + 5

  proof forgetting_is_sound(was, forgetting(was, label), label)
  proof looks_change_at(
    @pending.words,
    was.landings.counts,
    @pending.words,
    was.landings.forgetting(label).counts,
    label,
  )
  if @labels.forget_branch_to(label) { @remove_label(label) }
}

inline fn Rewriter.remove_label(edit self, label: Size) {
  spec was = (old self).sheet()
  proved require was.has(label) and without_label(was, label).is_sound()

  claim never panics except ["deep recursion"]
  claim terminates
  claim @sheet() == without_label(was, label)
  claim @looks_due() <= (old self).looks_due() + 4

  @code[label] = @opcode(label)
  if @code[label] == opcodes.nothing { @starts.remove(label) }
  before = @previous(label)
  if @opcode(before) == opcodes.jump { @revisit(before) } else { @revisit_after(before) }
}

// Revisits the windows that cross from a position to the instruction after it.
inline fn Rewriter.revisit_after(edit self, at: Size) {
  proved require @sheet().is_sound() and at < @sheet().end()

  claim never panics except ["deep recursion"]
  claim terminates
  claim @sheet() == (old self).sheet()
  claim @looks_due() <= (old self).looks_due() + 4

  second = @next(at)
  (first, middle) = (@code[@previous(second)], @code[second])
  if might_end_rule(first, middle) { @revisit(second) }

  third = @next(second)
  if is_swapped_division(middle, @code[third]) {
    @revisit(@next(third))
  } else if might_fill_rule(first, middle, @code[third]) {
    @revisit(third)
  }
}

inline fn Rewriter.revisit(edit self, last: Size) {
  spec was = (old self).sheet()
  proved require was.is_sound() and 0 < last < @code.size

  claim never panics except ["deep recursion"]
  claim terminates
  claim @sheet() == was and @settled == min(old @settled, last - 1)
  claim @looks_due() <= (old self).looks_due() + if was.is_label(last) { 1 } else { 2 }

  @pending.add(last)
  proof looks_change_at(
    old @pending.words,
    was.landings.counts,
    @pending.words,
    was.landings.counts,
    last,
  )
  @settled = min(@settled, last - 1)
}

inline fn Rewriter.opcode(self, at: Size) -> u8 {
  claim result == @sheet().opcode(at)

  unlabeled(@code[at])
}

inline fn Rewriter.pushed_at(self, push: Size) -> i32 {
  proved require @sheet().is_padded()
    and @sheet().has(push)
    and opcodes.push8 <= @sheet().opcode(push) <= opcodes.push32

  claim never panics
  claim terminates
  claim @sheet().item(push) == :push(result)

  pushed_at(@code, push)
}

inline fn Rewriter.set_opcode(edit self, at: Size, opcode: u8) {
  claim if opcode < opcodes.labeled { @sheet() == changing((old self).sheet(), at, opcode) }

  @code[at] = (@code[at] & opcodes.labeled) | opcode
}

inline fn Rewriter.target_of(edit self, branch: Size) -> Size {
  proved require @sheet().is_sound() and @sheet().has(branch) and @sheet().is_branch(branch)

  claim never panics
  claim terminates
  claim @sheet() == (old self).sheet() and result == @sheet().target(branch)
  claim program_start <= result <= @sheet().end() and @sheet().is_label(result)

  proof lands_on_label(@sheet(), branch)
  @labels.target_of(@code, branch)
}

inline fn Rewriter.previous(self, at: Size) -> Size {
  proved require @sheet().is_sound() and 0 < at < @code.size

  claim result < at and @sheet().is_live(result) and @sheet().is_hole(result + 1, at)
  claim never panics except ["deep recursion"]
  claim terminates

  prove @sheet().is_live(0)
  @starts.before(at) else panic("there's padding before the program")
}

inline fn Rewriter.next(self, at: Size) -> Size {
  proved require @sheet().is_sound() and at <= @sheet().end()

  claim at < result <= max(at + 1, @sheet().end())
    and @sheet().is_live(result)
    and @sheet().is_hole(at + 1, result)
  claim never panics except ["deep recursion"]
  claim terminates

  prove @sheet().is_live(max(at + 1, @sheet().end()))
  @starts.after(at) else panic("there's padding after the program")
}
