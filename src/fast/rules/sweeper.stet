// Makes the commonest rewrites a block at a time, before the window slides.
//
// The order of rewrites can change the result, as in `load, load, swap, add`. So a rewrite belongs
// here only if the window would get the same result from it, whatever came before.

part proofs/hops, proofs/pairs, proofs/folds

import masks { Lane64, bitmask_x64, clear_first_set_bit, first_set_bit }
import ../../bytecode/instruction { Instruction, branch_size }
import ../../definitions/format { size_for, target_at }
import ../../definitions/meaning { gap, operands_read_alike, value_at }
import ../../lemmas/edits { is_rule }
import ../../lemmas/progress {
  are_joined, are_sound, changing, changing_is_sound, discarding, discarding_is_sound,
  editing_is_sound, folding_is_rule, follows, follows_itself, follows_on, forgetting,
  forgetting_is_sound, going_nowhere_is_rule, hopping_is_rule, improves, is_replaced, loses_branch,
  pair_improves, single_improves, testing_is_rule, triple_improves, unary_folding_is_rule,
}
import ../../lemmas/sheet { Sheet, bits_of, lands_on_label }
import ../blocks { Follower, Position, block_size, every_other, has_lane, is_set }
import ../labels { Labels, Landings, written_target }
import ../opcodes { is_push, opposite, unlabeled }
import ../tape { Tape, are_short, is_short, program_start }
import ./constants { can_fold, fold, fold_unary, push_for, pushed_at, replace_push, widen_push }

pub fn sweep(edit tape: Tape) {
  proved require tape.origins.is_empty()  // It doesn't keep them up to date.
  proved require tape.is_sound() and tape.is_fresh()

  claim tape.is_sound() and follows((old tape).sheet(), tape.sheet())
  claim never panics
  claim terminates

  remove_hops(edit tape.code, edit tape.starts, edit tape.labels, tape.short_branches)
  spec hopped = tape.sheet()
  cancel_pairs(edit tape.code, edit tape.starts, tape.labels.landings)
  spec cancelled = tape.sheet()
  fold_arithmetic(edit tape.code, edit tape.starts, tape.labels.landings)
  proof follows_on((old tape).sheet(), hopped, cancelled)
}

// Removes each jump to the next instruction, and makes one branch of each branch over a jump. Which
// of those comes next is hard to predict, so both take the same steps.
simd fn remove_hops(
  edit code: [u8],
  edit starts: [u64],
  edit labels: Labels,
  short_branches: [Position],
) {
  spec was = Sheet.of(old code, old starts, old labels.landings)
  proved require was.is_sound()
    and was.is_unmerged()
    and was.is_intact_from(program_start)
    and are_short(was, short_branches)

  claim follows(was, Sheet.of(code, starts, labels.landings))
  claim is_tight_from(Sheet.of(code, starts, labels.landings), program_start)
  claim never panics
  claim terminates

  spec var done = Int(program_start)
  for i, branch in short_branches {
    spec sheet = Sheet.of(code, starts, labels.landings)

    invariant follows(was, sheet) and is_hopped_up_to(sheet, done)
    invariant every j in i..short_branches.size {
      done <= short_branches[j] and is_short(sheet, short_branches[j])
    }

    spec earlier = Sheet.of(code, starts, labels.landings)
    remove_hop(edit code, edit starts, edit labels, branch)
    proof follows_on(was, earlier, Sheet.of(code, starts, labels.landings))
    spec done = branch + 1
  }
}

inline fn remove_hop(edit code: [u8], edit starts: [u64], edit labels: Labels, branch: Size) {
  spec was = Sheet.of(old code, old starts, old labels.landings)
  proved require was.is_sound() and is_hopped_up_to(was, branch) and is_short(was, branch)

  claim is_past_hop(was, Sheet.of(code, starts, labels.landings), branch)
  claim never panics
  claim terminates

  proof short_branch_may_stay(was, branch)
  next = branch + branch_size
  target = written_target(code, branch)
  is_jump = unlabeled(code[branch]) == opcodes.jump
  skips_jump = (target != next) & (code[next] == opcodes.jump)
  if not ((is_jump & (target == next)) | ((not is_jump) & skips_jump)) { return }

  proof hop_may_go(was, branch)
  code[next] += to_reversed_branch[code[branch] & 3]
  prove Sheet.of(code, starts, labels.landings) == reversing(was, branch)
  label_bit = code[branch] & opcodes.labeled
  code[branch] = label_bit | opcodes.nothing
  proof flips_one_bit(starts, branch, label_bit == 0)
  starts[branch / block_size] ^= u64(Int(label_bit == 0)) << (branch % block_size)
  spec emptied = emptying(reversing(was, branch), branch)
  prove Sheet.of(code, starts, labels.landings) == emptied
  code[target] ^= opcodes.labeled * u8(Int(labels.forget_branch_to(target)))
  prove Sheet.of(code, starts, labels.landings) == forgetting(emptied, target)
}

// By a branch's low bits, what to add to the jump that it skips to make that the opposite branch.
const to_reversed_branch: [u8; 4] = [
  0,
  opcodes.jump_if_not_zero - opcodes.jump,
  opcodes.jump_if_zero - opcodes.jump,
  0,
]

// Removes neighbors that undo each other. Pairs are sorted by the size of their first instruction.
simd fn cancel_pairs(edit code: [u8], edit starts: [u64], landings: ProofOnly<Landings>) {
  spec was = Sheet.of(old code, old starts, landings)
  require code.size == starts.size * block_size
  proved require was.is_sound() and is_tight_from(was, program_start)

  claim follows(was, Sheet.of(code, starts, landings))
  claim never panics
  claim terminates

  var carried: u64 = 0
  for block in program_start / block_size..starts.size - 1 {
    spec sheet = carrying(code, starts, landings, block, carried)

    invariant follows(was, sheet) and is_tight_from(sheet, 64 * block)

    cancel_block(edit code, edit starts, landings, block, edit carried)
  }

  proof nothing_is_left_to_carry(code, starts, landings, carried)
}

// `carried` has the second halves of the pairs that began in the block before.
inline fn cancel_block(
  edit code: [u8],
  edit starts: [u64],
  landings: ProofOnly<Landings>,
  block: Size,
  edit carried: u64,
) {
  spec was = carrying(old code, old starts, landings, block, old carried)
  proved require 0 < block < starts.size - 1 and was.is_sound() and is_tight_from(was, 64 * block)

  claim follows(was, carrying(code, starts, landings, block + 1, carried))
  claim is_tight_from(carrying(code, starts, landings, block + 1, carried), 64 * block + 64)
  claim never panics
  claim terminates

  at = block * block_size
  live = starts[block] & ~carried
  pairs = find_pairs(code, at, live)
  starts[block] = pairs.starts_left(live)
  carried = pairs.overhang()
  mark_pairs(edit code, at, pairs)
  proof {
    block_is_cancelled(old code, old starts, code, starts, landings, block, old carried, pairs)
    cancelling_follows(was, at, live, pairs, 64)
  }
}

// Masks of the first instructions of a block's pairs. `labeled` has those that a branch lands on.
data Pairs { after_one: u64, after_two: u64, after_three: u64, tests: u64, labeled: u64 }

inline fn find_pairs(code: [u8], at: Size, live: u64) -> Pairs {
  proved require at + 2 * block_size <= code.size < 1 << 32

  claim every k in 0..64 { result.is_right(code, at, live, k) }

  // In a run of swaps, the pairs overlap.
  after_one = every_other(live & bitmask_x64(k => cancels_after_one(code, at + k)))
  after_two = live & bitmask_x64(k => cancels_after_two(code, at + k))
  after_three = live & bitmask_x64(k => cancels_after_three(code, at + k))

  // A test for zero goes too, if the branch after it is in this block and so can be reversed.
  tests = live & ~(u64(1) << 63) & bitmask_x64(k => is_zero_test(code, at + k))
  firsts = after_one | after_two | after_three | tests
  labeled = firsts & bitmask_x64(k => opcodes.is_labeled(code[at + k]))
  Pairs { after_one, after_two, after_three, tests, labeled }
}

inline fn Pairs.starts_left(self, live: u64) -> u64 {
  claim every k in 0..64 { has_bit(result, k) == @is_left(k, has_bit(live, k), 64) }

  firsts = @after_one | @after_two | @after_three | @tests
  seconds = (@after_one <<% 1) | (@after_two <<% 2) | (@after_three <<% 3)
  (live & ~(firsts | seconds)) | @labeled
}

inline fn Pairs.overhang(self) -> u64 {
  claim every k in 0..64 { has_bit(result, k) == @has_second(64 + k, 64) }

  (@after_one >> 63) | (@after_two >> 62) | (@after_three >> 61)
}

// Reverses the branch after each test for zero, and keeps a place for each label.
inline fn mark_pairs(edit code: [u8], at: Size, pairs: Pairs) {
  proved require at + block_size <= code.size and not has_bit(pairs.tests, 63)

  claim every spot in 0..code.size {
    code[spot] == pairs.byte_left(spot - at, (old code)[spot], 64)
  }

  var row = [u8(0); block_size]
  for k in 0..block_size {
    row[k] = code[at + k]
    row[k] = if has_lane(pairs.tests <<% 1, k) { opposite(row[k]) } else { row[k] }
    row[k] = if has_lane(pairs.labeled, k) { opcodes.labeled | opcodes.nothing } else { row[k] }
  }

  for k in 0..block_size { code[at + k] = row[k] }
}

inline fn cancels_after_one(code: [u8], at: Size) -> Bool {
  (first, second) = (unlabeled(code[at]), code[at + 1])
  is_copy = (first == opcodes.dup) | (first == opcodes.over)
  ((first == opcodes.swap) & (second == opcodes.swap)) | (is_copy & (second == opcodes.drop))
}

inline fn cancels_after_two(code: [u8], at: Size) -> Bool {
  (first, operand, second) = (unlabeled(code[at]), code[at + 1], code[at + 2])
  adds_zero = (operand == 0) & opcodes.is_add_or_subtract(second)
  scales_by_one = (operand == 1) & opcodes.is_multiply_or_divide(second)
  stores_back = (second == opcodes.store) & (code[at + 3] == operand)
  drops = second == opcodes.drop
  ((first == opcodes.push8) & (drops | adds_zero | scales_by_one))
    | ((first == opcodes.load) & (drops | stores_back))
}

inline fn cancels_after_three(code: [u8], at: Size) -> Bool {
  (unlabeled(code[at]) == opcodes.push16) & (code[at + 3] == opcodes.drop)
}

inline fn is_zero_test(code: [u8], at: Size) -> Bool {
  (unlabeled(code[at]) == opcodes.is_zero) & opcodes.is_conditional(code[at + 1])
}

// Folds from left to right, so that each result is ready for the arithmetic that uses it.
simd fn fold_arithmetic(edit code: [u8], edit starts: [u64], landings: ProofOnly<Landings>) {
  spec was = Sheet.of(old code, old starts, landings)
  require code.size == starts.size * block_size
  proved require was.is_sound()

  claim follows(was, Sheet.of(code, starts, landings))
  claim never panics
  claim terminates

  var constants = Follower {}
  proof follows_itself(was)
  for block in program_start / block_size..starts.size - 1 {
    invariant follows(was, Sheet.of(code, starts, landings))

    spec frame = Frame { sheet: Sheet.of(code, starts, landings), start: 64 * block - 64 }
    at = block * block_size
    var live = NearStarts { earlier: starts[block - 1], current: starts[block] }
    if live.current == 0 { continue }

    push = live.current & bitmask_x64(k => is_push(unlabeled(code[at + k])))
    unary = live.current & bitmask_x64(k => opcodes.is_unary(code[at + k]))
    operator = live.current & bitmask_x64(k => opcodes.is_operator(code[at + k]))

    // An operator can only fold if it's in a run of pushes and arithmetic, after two constants in a
    // row. Adding a bit clears the rest of its run. The first run may have begun in the last block.
    runs = push | unary | operator | ~live.current
    second_constants = constants.after(push | unary, live.current) & push
    candidates = unary | (operator & ~(runs +% (second_constants | 1)))

    prove every k in 0..64 {
      if has_bit(candidates, k) { has_bit(unary, k) or has_bit(operator, k) }
    }

    proof frame_fits(frame, code, starts, block, live)
    fold_lanes(
      edit code[at - block_size..at + 2 * block_size],
      edit live,
      candidates,
      proof_only(frame),
    )
    (starts[block - 1], starts[block]) = (live.earlier, live.current)
    proof frame_fits(frame, code, starts, block, live)
    proof follows_on(was, frame.sheet, Sheet.of(code, starts, landings))
  }
}

// The starts of a block, and of the one before it.
data NearStarts { earlier: u64, current: u64 }

inline fn fold_lanes(edit near: [u8], edit live: NearStarts, lanes: u64, frame: ProofOnly<Frame>) {
  proved require frame.holds(near)
    and frame.sheet.is_sound()
    and frame.filled(near, live) == frame.sheet
  proved require are_arithmetic(near, live, lanes)

  claim follows(frame.sheet, frame.filled(near, live))
  claim never panics
  claim terminates

  var left = lanes
  while left != 0 {
    invariant follows(frame.sheet, frame.filled(near, live)) and are_arithmetic(near, live, left)
    decreases left

    fold_at(edit near, edit live, first_set_bit(left), frame)
    left = clear_first_set_bit(left)
  }
}

// Folds the arithmetic in one lane of the current block, if its operands are pushes within the 64
// bytes before it. `near` is the code from the start of the earlier block.
inline fn fold_at(edit near: [u8], edit live: NearStarts, lane: Lane64, frame: ProofOnly<Frame>) {
  spec was = frame.filled(old near, old live)
  proved require frame.holds(near) and was.is_sound() and is_arithmetic(near, live, lane)

  claim follows(was, frame.filled(near, live))
    and is_same_after(old near, old live, near, live, lane)
  claim never panics
  claim terminates

  recent = live.before(lane)
  if recent == 0 { return }
  second = lane + last_set_bit(recent)
  if opcodes.is_unary(near[block_size + lane]) {
    return fold_one(edit near, edit live, second, lane, frame)
  }

  older = without_last_set_bit(recent)
  if older == 0 { return }
  fold_two(edit near, edit live, lane + last_set_bit(older), second, lane, frame)
}

inline fn fold_one(
  edit near: [u8],
  edit live: NearStarts,
  push: Size,
  lane: Lane64,
  frame: ProofOnly<Frame>,
) {
  spec was = frame.filled(old near, old live)
  proved require frame.holds(near) and was.is_sound() and opcodes.is_unary(near[64 + lane])
  proved require live.are_neighbors(push, 64 + lane)

  claim follows(was, frame.filled(near, live))
    and is_same_after(old near, old live, near, live, lane)
  claim never panics
  claim terminates

  if not is_push(unlabeled(near[push])) { return }
  proof push_is_framed(frame, near, live, push)
  value = fold_unary(near[block_size + lane], pushed_at(near, push)) else return
  replace_push(edit near, push, value)
  live.remove(lane)
  proof unary_fold_follows(frame, old near, old live, near, live, push, 64 + lane, value)
}

inline fn fold_two(
  edit near: [u8],
  edit live: NearStarts,
  first: Size,
  second: Size,
  lane: Lane64,
  frame: ProofOnly<Frame>,
) {
  spec was = frame.filled(old near, old live)
  proved require frame.holds(near) and was.is_sound() and opcodes.is_operator(near[64 + lane])
  proved require lane <= second
    and live.are_neighbors(first, second)
    and live.are_neighbors(second, 64 + lane)

  claim follows(was, frame.filled(near, live))
    and is_same_after(old near, old live, near, live, lane)
  claim never panics
  claim terminates

  proof follows_itself(was)
  operator = near[block_size + lane]
  if not is_push(unlabeled(near[first]) | near[second]) { return }  // That tests both at once.
  proof push_is_framed(frame, near, live, first)
  proof push_is_framed(frame, near, live, second)
  b = pushed_at(near, second)
  if not can_fold(operator, b) { return }

  // The widest push always fits here, and packing narrows it.
  a = pushed_at(near, first)
  widen_push(edit near, first, fold(operator, a, b))
  live.remove_both(second, lane)
  proof fold_follows(frame, old near, old live, near, live, first, second, 64 + lane, a, b)
}

// Returns a mask in which bit k is set if an instruction starts at near[lane + k].
inline fn NearStarts.before(self, lane: Lane64) -> u64 {
  claim every at in lane..lane + 64 { has_bit(result, at - lane) == @has(at) } by {
    recent_bit_is_right(self, lane, at - lane)
  }

  in_current = (u64(1) << lane) - 1
  ((@current & in_current) | (@earlier & ~in_current)).rotate_right(lane)
}

inline fn NearStarts.remove(edit self, lane: Lane64) {
  proved require @has(64 + lane)

  claim every at in 0..128 { @has(at) == ((old self).has(at) and at != 64 + lane) }

  @current ^= u64(1) << lane
}

// Removes a lane of the current block, and a start that's at most 64 bytes before it.
inline fn NearStarts.remove_both(edit self, other: Size, lane: Lane64) {
  proved require @has(other) and @has(64 + lane) and lane <= other < 64 + lane

  claim every at in 0..128 {
    @has(at) == ((old self).has(at) and at != other and at != 64 + lane)
  }

  (other_bit, lane_bit) = (u64(1) << (other & 63), u64(1) << lane)
  in_current = lane_bit - 1
  @current ^= lane_bit | (other_bit & in_current)
  @earlier ^= other_bit & ~in_current
}

inline fn last_set_bit(mask: u64) -> Lane64 {
  require mask != 0

  claim has_bit(mask, result) and every k in 0..64 { k <= result or not has_bit(mask, k) }

  63 - mask.leading_zeros()
}

inline fn without_last_set_bit(mask: u64) -> u64 {
  require mask != 0

  claim every k in 0..64 {
    has_bit(result, k) == (has_bit(mask, k) and k < last_set_bit(mask))
  }

  mask ^ (u64(1) << last_set_bit(mask))
}
