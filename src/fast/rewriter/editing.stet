// The edits that a rule can make to the tape. Each keeps the labels where they are, and revisits
// the windows that it has changed unless it says otherwise.

part of rewriter

inline fn Rewriter.remove(edit self, at: Size) {
  spec was = (old self).sheet()
  proved require was.is_sound() and was.has(at)

  claim never panics except ["deep recursion"]
  claim terminates
  claim is_replaced(was, @sheet(), at, gap)
  claim @looks_due() <= (old self).looks_due() + looks_per_removal

  if is_labeled(@code[at]) {
    @set_opcode(at, opcodes.nothing)
    proof changing_is_sound(was, @sheet(), at, opcodes.nothing)
  } else {
    @discard(at)
  }

  @revisit_after(at)
}

inline fn Rewriter.cancel(edit self, first: Size, last: Size) {
  spec was = (old self).sheet()
  proved require was.is_sound() and are_joined(was, first, last)

  claim never panics except ["deep recursion"]
  claim terminates
  claim are_sound(was, @sheet())
  claim @sheet().listing() == was.listing().with_item_at(last, gap).with_item_at(first, gap)
  claim @looks_due() <= (old self).looks_due() + looks_per_removal

  @discard(last)
  @remove(first)
}

inline fn Rewriter.change(edit self, at: Size, opcode: u8) {
  spec was = (old self).sheet()
  proved require was.is_sound() and can_become(was, at, opcode)

  claim never panics except ["deep recursion"]
  claim terminates
  claim is_replaced(was, @sheet(), at, changed(was, at, opcode)) and @sheet().live == was.live
  claim @looks_due() <= (old self).looks_due() + looks_per_change

  @set_opcode(at, opcode)
  proof changing_is_sound(was, @sheet(), at, opcode)
  @revisit(at)
  @revisit_after(at)
}

// Makes one instruction of two. It keeps the operand of the last.
inline fn Rewriter.shorten(edit self, first: Size, last: Size, opcode: u8) {
  spec was = (old self).sheet()
  proved require was.is_sound() and are_joined(was, first, last) and can_become(was, last, opcode)

  claim never panics except ["deep recursion"]
  claim terminates
  claim are_sound(was, @sheet())
  claim @sheet().listing()
    == was.listing().with_item_at(last, changed(was, last, opcode)).with_item_at(first, gap)
  claim @looks_due() <= (old self).looks_due() + looks_per_shortening

  @change(last, opcode)
  @remove(first)
}

// Replaces a push with its result, and removes the instruction that worked on it.
inline fn Rewriter.fold_into(edit self, push: Size, value: i32, last: Size) {
  spec was = (old self).sheet()
  proved require was.is_sound()
    and are_joined(was, push, last)
    and push + size_for(push_for(value)) <= last + 1

  claim never panics except ["deep recursion"]
  claim terminates
  claim are_sound(was, @sheet())
  claim @sheet().listing() == was.listing().with_item_at(last, gap).with_item_at(push, :push(value))
  claim is_passed(old @origins, @origins, last, push)
  claim @looks_due() <= (old self).looks_due() + looks_per_removal

  @discard(last)
  spec earlier = @sheet()
  replace_push(edit @code, push, value)
  proof editing_is_sound(earlier, @sheet(), push, last + 1)
  @pass_origin(last, push)
  @revisit_after(last)
}

// Puts two neighboring pushes or loads in the other order, and revisits nothing.
fn Rewriter.exchange(edit self, first: Size, second: Size) {
  spec was = (old self).sheet()
  proved require was.is_sound() and are_joined(was, first, second)
  proved require is_push_or_load(was.opcode(first)) and is_push_or_load(was.opcode(second))

  claim never panics except ["deep recursion"]
  claim terminates
  claim is_exchanged(was, @sheet(), first, second)
  claim are_exchanged(old @origins, @origins, first, second, first + size_for(was.opcode(second)))

  first_size = size_of(@opcode(first))
  second_size = size_of(@opcode(second))
  label_bit = @code[first] & opcodes.labeled
  prove was.is_whole(first) and was.is_whole(second) and first + first_size <= second
  prove first_size == size_for(was.opcode(first)) and second_size == size_for(was.opcode(second))
  @code[first] ^= label_bit
  prove @code[first] == was.opcode(first)
  transpose(edit @code, first, first_size, second, second_size)
  @code[first] ^= label_bit
  prove @code[first] == was.byte(first) - was.opcode(first) + was.byte(second)
  @starts.remove(second)
  @starts.add(first + second_size)
  @exchange_origins(first, second, first + second_size)
  proof exchanging_is_sound(was, @sheet(), first, second)
}

// Removes an instruction that no branch lands on, and revisits nothing.
inline fn Rewriter.discard(edit self, at: Size) {
  spec was = (old self).sheet()
  proved require was.is_sound() and was.has(at) and not was.is_label(at)

  claim never panics except ["deep recursion"]
  claim terminates
  claim is_replaced(was, @sheet(), at, gap) and @sheet() == discarding(was, at)

  @starts.remove(at)
  proof discarding_is_sound(was, @sheet(), at)
}

inline fn Rewriter.set_opcode(edit self, at: Size, opcode: u8) {
  claim if opcode < opcodes.labeled { @sheet() == changing((old self).sheet(), at, opcode) }

  @code[at] = (@code[at] & opcodes.labeled) | opcode
}

// Puts a later run of bytes where an earlier one starts, and the earlier one just after it.
inline fn transpose(
  edit code: [u8],
  first: Size,
  first_size: Size,
  second: Size,
  second_size: Size,
) {
  proved require first + first_size <= second and second + second_size <= code.size

  claim every at in 0..code.size {
    code[at]
      == if not first <= at < first + second_size + first_size {
        (old code)[at]
      } else if at < first + second_size {
        (old code)[at - first + second]
      } else {
        (old code)[at - second_size]
      }
  }

  code.copy_items(second, first + first_size, second_size)
  code[first..first + first_size + second_size].rotate_left(first_size)
}

table size_of(push_or_load: u8) -> Size {
  opcodes.push32 => 5
  opcodes.push16 => 3
  else           => 2
}
