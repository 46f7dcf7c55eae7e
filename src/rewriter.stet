// Slides the window over a tape, and makes the rewrites that slider.stet would, in the same order.
//
// Here a window is named by its last instruction, and reads backward from there. A labeled opcode
// equals no plain one, so only a window's first instruction is ever passed through `unlabeled`.

import ./bit_tree { BitTree }
import ./constants { can_fold, fold, fold_unary, pushed_at, replace_push }
import ./opcodes { is_conditional, is_labeled, is_push, opposite, unlabeled }
import ./roles { roles_by_opcode }
import ./stops { find_stops }
import ./labels { Labels }
import ./tape { Tape, origin }

pub fn rewrite(take tape: Tape) -> Tape {
  Tape { code, end, starts, labels, short_branches } = take tape
  stops = find_stops(code, starts)
  var rewriter = Rewriter { code, starts: BitTree(starts), labels, pending: BitTree(stops) }
  rewriter.slide()
  Tape {
    code: rewriter.code,
    end,
    starts: rewriter.starts.words,
    labels: rewriter.labels,
    short_branches,
  }
}

type Rewriter {
  code: List<u8>,
  starts: BitTree,
  labels: Labels,
  pending: BitTree,            // The windows that are still to be looked at.
  settled: Size = origin - 1,  // Nothing is pending up to here.
}

simd fn Rewriter.slide(edit self) {
  while @pending.after(@settled) is some(last) {
    @pending.remove(last)
    @settled = last
    if not @starts.has(last) { continue }

    before = @previous(last)
    match @code[last] {
      opcodes.labeled..=0xff => @at_label(before, last)
      opcodes.add..=opcodes.equal => @at_operator(before, last)
      opcodes.negate | opcodes.is_zero => @at_unary(before, last)
      opcodes.store => @at_store(before, last)
      opcodes.swap => @at_swap(before, last)
      opcodes.drop => @at_drop(before, last)
      opcodes.jump => @at_jump(before, last)
      opcodes.jump_if_zero | opcodes.jump_if_not_zero => @at_conditional(before, last)
      else => {}
    }
  }
}

inline fn Rewriter.at_operator(edit self, before: Size, last: Size) {
  operator = @code[last]
  if is_push(@code[before]) or @code[before] == opcodes.dup {
    first = @previous(before)
    if is_push(@opcode(first)) {
      a = pushed_at(@code, first)
      b = if is_push(@code[before]) { pushed_at(@code, before) } else { a }
      if not can_fold(operator, b) { return }
      @starts.remove(before)
      return @fold_into(first, fold(operator, a, b), last)
    }
  }

  if is_push(@opcode(before)) {
    match (pushed_at(@code, before), operator) {
      (0, opcodes.add | opcodes.subtract) | (1, opcodes.multiply | opcodes.divide) =>
        @cancel(before, last)
      (0, opcodes.equal) => @shorten(before, last, opcodes.is_zero)
      else => {}
    }
  } else if @opcode(before) == opcodes.swap {
    if operator is opcodes.add | opcodes.multiply | opcodes.equal { @remove(before) }
  }
}

inline fn Rewriter.at_unary(edit self, before: Size, last: Size) {
  if is_push(@opcode(before)) {
    result = fold_unary(@code[last], pushed_at(@code, before)) else return
    @fold_into(before, result, last)
  } else if @opcode(before) == opcodes.negate and @code[last] == opcodes.negate {
    @cancel(before, last)
  }
}

inline fn Rewriter.at_store(edit self, before: Size, last: Size) {
  if @opcode(before) == opcodes.load and @code[before + 1] == @code[last + 1] {
    @cancel(before, last)
  }
}

inline fn Rewriter.at_swap(edit self, before: Size, last: Size) {
  if @opcode(before) == opcodes.swap {
    @cancel(before, last)
  } else if @opcode(before) == opcodes.dup {
    @remove(last)
  } else if @code[before] <= opcodes.load {
    first = @previous(before)
    if @opcode(first) > opcodes.load { return }
    @exchange(first, before)
    @remove(last)  // This comes second, since what it revisits depends on the new order.
  }
}

inline fn Rewriter.at_drop(edit self, before: Size, last: Size) {
  match @opcode(before) {
    opcodes.push8..=opcodes.load | opcodes.dup | opcodes.over => @cancel(before, last)
    opcodes.negate | opcodes.is_zero => @remove(before)
    opcodes.drop if not is_labeled(@code[before]) => {
      first = @previous(before)
      if @opcode(first) == opcodes.swap { @remove(first) }
    }

    else => {}
  }
}

inline fn Rewriter.at_conditional(edit self, before: Size, last: Size) {
  if @opcode(before) == opcodes.is_zero {
    @shorten(before, last, opposite(@code[last]))
  } else if is_push(@opcode(before)) {
    is_taken = (pushed_at(@code, before) == 0) == (@code[last] == opcodes.jump_if_zero)
    if is_taken { return @shorten(before, last, opcodes.jump) }
    @cancel(before, last)
    @forget_branch_to(@target_of(last))
  }
}

inline fn Rewriter.at_label(edit self, before: Size, label: Size) {
  if @opcode(before) == opcodes.nothing { return @merge(before, label) }

  if @code[before] == opcodes.jump {
    first = @previous(before)
    if is_conditional(@opcode(first)) and @target_of(first) == label {  // A branch over a jump.
      @shorten(first, before, opposite(@opcode(first)))
      return @forget_branch_to(label)
    }
  }

  if opcodes.is_branch(@opcode(before)) and @target_of(before) == label {  // It goes nowhere.
    if @opcode(before) == opcodes.jump { @remove(before) } else { @change(before, opcodes.drop) }
    @forget_branch_to(label)
  } else if @opcode(label) == opcodes.jump {
    @at_jump(before, label)
  }
}

// Threads a jump, by merging its label into its target's, and then drops what can't be reached.
inline fn Rewriter.at_jump(edit self, before: Size, jump: Size) {
  label = if @opcode(before) == opcodes.nothing { before } else { jump }
  if is_labeled(@code[label]) and @target_of(jump) != label {
    return @merge(label, @target_of(jump))
  }

  var unreached = @next(jump)
  while not is_labeled(@code[unreached]) {
    @starts.remove(unreached)
    if opcodes.is_branch(@code[unreached]) {
      target = @target_of(unreached)
      @forget_branch_to(target)

      // If an earlier label has gone, the rewrites there come before the rest of these.
      if target <= jump and not is_labeled(@code[target]) { return @revisit(jump) }
    }

    unreached = @next(unreached)
  }

  @revisit(unreached)
}

// Replaces a push with its result, and removes the instruction that worked on it.
inline fn Rewriter.fold_into(edit self, push: Size, value: i32, last: Size) {
  replace_push(edit @code, push, value)
  @starts.remove(last)
  @revisit_after(last)
}

// Puts two neighboring pushes or loads in the other order.
fn Rewriter.exchange(edit self, first: Size, second: Size) {
  first_size = size_of(@opcode(first))
  second_size = size_of(@opcode(second))
  label_bit = @code[first] & opcodes.labeled
  @code[first] ^= label_bit
  @code.copy_items(second, first + first_size, second_size)
  @code[first..first + first_size + second_size].rotate_left(first_size)
  @code[first] ^= label_bit
  @starts.remove(second)
  @starts.add(first + second_size)
}

table size_of(push_or_load: u8) -> Size {
  opcodes.push32 => 5
  opcodes.push16 => 3
  else           => 2
}

inline fn Rewriter.cancel(edit self, first: Size, last: Size) {
  @starts.remove(last)
  @remove(first)
}

// Makes one instruction of two. It keeps the operand of the last.
inline fn Rewriter.shorten(edit self, first: Size, last: Size, opcode: u8) {
  @change(last, opcode)
  @remove(first)
}

inline fn Rewriter.change(edit self, at: Size, opcode: u8) {
  @set_opcode(at, opcode)
  @revisit(at)
  @revisit_after(at)
}

inline fn Rewriter.remove(edit self, at: Size) {
  if is_labeled(@code[at]) { @set_opcode(at, opcodes.nothing) } else { @starts.remove(at) }
  @revisit_after(at)
}

inline fn Rewriter.merge(edit self, label: Size, other: Size) {
  @labels.merge(label, other)
  @remove_label(label)
  @revisit(other)  // A branch just before it may now go nowhere.
}

inline fn Rewriter.forget_branch_to(edit self, label: Size) {
  if @labels.forget_branch_to(label) { @remove_label(label) }
}

inline fn Rewriter.remove_label(edit self, label: Size) {
  @code[label] = @opcode(label)
  if @code[label] == opcodes.nothing { @starts.remove(label) }
  before = @previous(label)
  if @opcode(before) == opcodes.jump { @revisit(before) } else { @revisit_after(before) }
}

// Revisits the windows that cross from a position to the instruction after it.
inline fn Rewriter.revisit_after(edit self, at: Size) {
  second = @next(at)
  first = roles_by_opcode[@code[@previous(second)]]
  middle = roles_by_opcode[@code[second]]
  if first.second_last & middle.last != 0 { @revisit(second) }

  third = @next(second)
  if first.third_last & middle.second_last & roles_by_opcode[@code[third]].last != 0 {
    @revisit(third)
  }
}

inline fn Rewriter.revisit(edit self, last: Size) {
  @pending.add(last)
  @settled = min(@settled, last - 1)
}

inline fn Rewriter.opcode(self, at: Size) -> u8 { unlabeled(@code[at]) }

inline fn Rewriter.set_opcode(edit self, at: Size, opcode: u8) {
  @code[at] = (@code[at] & opcodes.labeled) | opcode
}

inline fn Rewriter.target_of(edit self, branch: Size) -> Size { @labels.target_of(@code, branch) }

inline fn Rewriter.previous(self, at: Size) -> Size {
  @starts.before(at) else panic("there's padding before the program")
}

inline fn Rewriter.next(self, at: Size) -> Size {
  @starts.after(at) else panic("there's padding after the program")
}
