part of sweeper

spec fn NearStarts.has(self, at: Int) -> Bool {
  has_bit(@earlier, at) or has_bit(@current, at - 64)
}

spec fn NearStarts.are_neighbors(self, first: Int, second: Int) -> Bool {
  first < second and @has(first) and @has(second) and every at in first + 1..second { not @has(at) }
}

proof fn recent_bit_is_right(live: NearStarts, lane: Lane64, k: Lane64) {
  spec in_current = (u64(1) <<% lane) -% 1
  claim has_bit(((live.current & in_current) | (live.earlier & ~in_current)).rotate_right(lane), k)
    == live.has(lane + k) by bits
}

spec fn is_arithmetic(near: [u8], live: NearStarts, lane: Int) -> Bool {
  has_bit(live.current, lane)
    and near.size == 192
    and opcodes.add <= near[64 + lane] <= opcodes.is_zero
}

spec fn are_arithmetic(near: [u8], live: NearStarts, lanes: u64) -> Bool {
  every k in 0..64 {
    if has_bit(lanes, k) { is_arithmetic(near, live, k) }
  }
}

spec fn is_same_after(
  old_near: [u8],
  old_live: NearStarts,
  near: [u8],
  live: NearStarts,
  lane: Int,
) -> Bool {
  near.size == old_near.size and 0 <= lane and every at in 65 + lane..near.size {
    near[at] == old_near[at] and live.has(at) == old_live.has(at)
  }
}

// The sheet around the three blocks that are being folded, which begin at `start`.
spec data Frame { sheet: Sheet, start: Int }

spec fn Frame.holds(self, near: [u8]) -> Bool {
  near.size == 192
    and 0 <= @start <= @sheet.code.size - 192
    and @sheet.live.size == @sheet.code.size
}

spec fn Frame.filled(self, near: [u8], live: NearStarts) -> Sheet {
  opaque

  claim result.landings == @sheet.landings
    and result.code.size == @sheet.code.size
    and result.live.size == @sheet.live.size
  claim every at in 0..result.code.size { result.code[at] == @byte(near, at) }
  claim every at in 0..result.live.size { result.live[at] == @is_live(live, at) }

  Sheet {
    ..@sheet,
    code: range_list(0, @sheet.code.size).map(at => @byte(near, at)),
    live: range_list(0, @sheet.live.size).map(at => @is_live(live, at)),
  }
}

spec fn Frame.byte(self, near: [u8], at: Int) -> u8 {
  if @start <= at < @start + near.size { near[at - @start] } else { @sheet.byte(at) }
}

spec fn Frame.is_live(self, live: NearStarts, at: Int) -> Bool {
  if @start <= at < @start + 128 { live.has(at - @start) } else { @sheet.is_live(at) }
}

proof fn frame_fits(frame: Frame, code: [u8], starts: [u64], block: Int, live: NearStarts) {
  require 0 < block < starts.size - 1, frame.start == 64 * block - 64, code.size == 64 * starts.size
  require frame.sheet.code.size == code.size, frame.sheet.live.size == code.size
  require live.earlier == starts[block - 1], live.current == starts[block]
  require every at in 0..code.size {
    frame.start <= at < frame.start + 192 or code[at] == frame.sheet.code[at]
  }

  require every at in 0..code.size {
    frame.start <= at < frame.start + 128 or is_set(starts, at) == frame.sheet.live[at]
  }

  spec filled = frame.filled(code[frame.start..frame.start + 192], live)
  claim filled == Sheet.of(code, starts, frame.sheet.landings)
}

proof fn push_is_framed(frame: Frame, near: [u8], live: NearStarts, push: Int) {
  spec sheet = frame.filled(near, live)

  require frame.holds(near), sheet.is_sound(), live.has(push), is_push(unlabeled(near[push]))

  spec at = frame.start + push
  claim near[push] & 3 != 0
    and sheet.opcode(at) == near[push] & 3
    and sheet.has(at)
    and sheet.is_whole(at)
  claim sheet.item(at) == :push(value_at(near, push, near[push] & 3))
}

// Whether all from `push` to `last` has become one push, with this opcode and value.
spec fn is_folded(
  old_near: [u8],
  old_live: NearStarts,
  near: [u8],
  live: NearStarts,
  push: Int,
  last: Int,
  opcode: u8,
  value: i32,
) -> Bool {
  0 <= push < last < 128
    and near.size == 192
    and old_near.size == 192
    and near[push] == old_near[push] / 0x80 * 0x80 + opcode
    and value_at(near, push, opcode) == value
    and (every at in 0..192 {
      push <= at < push + size_for(opcode) or near[at] == old_near[at]
    })
    and every at in 0..128 { live.has(at) == (old_live.has(at) and not push < at <= last) }
}

proof fn folding_is_sound(
  frame: Frame,
  old_near: [u8],
  old_live: NearStarts,
  near: [u8],
  live: NearStarts,
  push: Int,
  last: Int,
  opcode: u8,
  value: i32,
) {
  spec (before, after) = (frame.filled(old_near, old_live), frame.filled(near, live))
  spec (from, to) = (frame.start + push, frame.start + last + 1)

  require frame.holds(near),
    before.is_sound(),
    is_folded(old_near, old_live, near, live, push, last, opcode, value)
  require before.has(from), to <= before.end(), every at in from + 1..to { not before.is_label(at) }
  require opcodes.push8 <= opcode <= opcodes.push32, from + size_for(opcode) <= to

  claim are_sound(before, after)
  claim every at in 0..before.end() {
    after.listing()[at]
      == if at == from {
        Instruction.push(value)
      } else if from < at < to {
        gap
      } else {
        before.listing()[at]
      }
  }

  operands_read_alike(after.code, from, near, push, opcode)
  prove after.is_hole(from + 1, to) and after.is_live(from)
  editing_is_sound(before, after, from, to)
}

proof fn unary_fold_follows(
  frame: Frame,
  old_near: [u8],
  old_live: NearStarts,
  near: [u8],
  live: NearStarts,
  push: Int,
  last: Int,
  value: i32,
) {
  spec (before, after) = (frame.filled(old_near, old_live), frame.filled(near, live))

  require frame.holds(near),
    before.is_sound(),
    is_folded(old_near, old_live, near, live, push, last, push_for(value), value)
  require old_live.are_neighbors(push, last), opcodes.is_unary(old_near[last]), last >= 64
  require before.item(frame.start + push) is :push(a) and fold_unary(old_near[last], a) == value

  claim follows(before, after) and is_same_after(old_near, old_live, near, live, last - 64)

  start = frame.start
  unary_folding_is_rule(before, start + push, start + last, value)
  folding_is_sound(frame, old_near, old_live, near, live, push, last, push_for(value), value)
  pair_improves(before, after, start + push, start + last, start + last + 1)
}

proof fn fold_follows(
  frame: Frame,
  old_near: [u8],
  old_live: NearStarts,
  near: [u8],
  live: NearStarts,
  first: Int,
  second: Int,
  last: Int,
  a: i32,
  b: i32,
) {
  spec (before, after) = (frame.filled(old_near, old_live), frame.filled(near, live))

  require frame.holds(old_near),
    before.is_sound(),
    old_live.are_neighbors(first, second),
    old_live.are_neighbors(second, last),
    last >= 64
  require opcodes.is_operator(old_near[last]),
    can_fold(old_near[last], b),
    is_push(old_near[second])
  require is_folded(
    old_near,
    old_live,
    near,
    live,
    first,
    last,
    opcodes.push32,
    fold(old_near[last], a, b),
  )
  require before.item(frame.start + first) == :push(a),
    before.item(frame.start + second) == :push(b)

  claim follows(before, after) and is_same_after(old_near, old_live, near, live, last - 64)

  (start, operator) = (frame.start, old_near[last])
  prove are_joined(before, start + first, start + second)
    and are_joined(before, start + second, start + last)
  prove before.is_whole(start + first) and before.is_whole(start + second) and first + 4 <= last
  folding_is_rule(a, :push(b), b, operator, u32(start + last + 1))
  folding_is_sound(
    frame,
    old_near,
    old_live,
    near,
    live,
    first,
    last,
    opcodes.push32,
    fold(operator, a, b),
  )
  triple_improves(before, after, start + first, start + second, start + second, start + last)
}
