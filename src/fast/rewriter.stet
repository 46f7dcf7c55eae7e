// Slides the window over a tape, and makes the rewrites that slider.stet would, in the same order.
// This file moves the window and reads the tape. Each other job has a part of its own.

part rules/matching
part rewriter/editing, rewriter/threading, rewriter/passing_origins, rewriter/revisiting
part proofs/rewriter

import ../definitions/format { size_for }
import ../definitions/meaning { gap, operands_read_alike }
import ../lemmas/lineage { are_exchanged, descends, is_passed }
import ../lemmas/progress {
  are_joined, are_neighbors, are_sound, can_become, can_merge, changed, changing, changing_is_sound,
  discarding, discarding_is_sound, dropping_unreached_is_rule, editing_is_sound, exchanging_is_rule,
  folding_is_rule, follows, follows_on, forgetting, forgetting_is_sound, going_nowhere_is_rule,
  hopping_is_rule, improves, is_replaced, is_same_outside, loses_branch, max_item_weight, merging,
  merging_improves, pair_improves, quadruple_improves, single_improves, testing_is_rule,
  triple_improves, unary_folding_is_rule, without_label,
}
import ../lemmas/sheet { Sheet, lands_on_label }
import ./bit_tree { BitTree }
import ./blocks { Position, is_set }
import ./labels { Labels }
import ./opcodes { is_conditional, is_labeled, is_push, is_push_or_load, opposite, unlabeled }
import ./rules/constants { can_fold, fold, fold_unary, push_for, pushed_at, replace_push }
import ./rules/roles { is_swapped_division, might_end_rule, might_fill_rule }
import ./rules/stops { find_stops }
import ./tape { Tape, program_start }

pub fn rewrite(take tape: Tape) -> Tape {
  proved require tape.is_sound()
  proved require tape.origins.size == 0 or tape.origins.size == tape.code.size

  claim result.is_sound() and follows((old tape).sheet(), result.sheet())
  claim result.origins.size == (old tape).origins.size
  claim descends(
    (old tape).sheet().listing(),
    (old tape).origins,
    result.sheet().listing(),
    result.origins,
  )
  claim never panics except ["deep recursion"]
  claim terminates

  Tape { code, end, starts, labels, short_branches, origins } = take tape
  stops = find_stops(code, starts, proof_only((old tape).sheet()))
  var rewriter = Rewriter {
    code,
    starts: BitTree(starts),
    labels,
    origins,
    pending: BitTree(stops),
  }

  rewriter.slide()
  Tape {
    code: rewriter.code,
    end,
    starts: rewriter.starts.words,
    labels: rewriter.labels,
    short_branches,
    origins: rewriter.origins,
  }
}

type Rewriter {
  code: List<u8>,
  starts: BitTree,
  labels: Labels,
  origins: List<Position>,
  pending: BitTree,                   // The windows that are still to be looked at.
  settled: Size = program_start - 1,  // Nothing is pending up to here.
}
  claim @pending.words.size == @starts.words.size and @settled < 64 * @starts.words.size
  claim @origins.size == 0 or @origins.size == 64 * @starts.words.size

simd fn Rewriter.slide(edit self) {
  proved require @sheet().is_sound()

  claim never panics except ["deep recursion"]
  claim terminates
  claim follows((old self).sheet(), @sheet()) and @descends_from(old self)

  // Each look lowers `looks_left`, so their number is linear in the program's length.
  claim (old self).looks_left() <= looks_per_byte * @code.size

  while @pending.after(@settled) is some(last) {
    // After every look, the tape still does what it did at first, and its origins are true.
    invariant follows((old self).sheet(), @sheet()) and @descends_from(old self)
    decreases @looks_left()

    spec (earlier, was, pending) = (self, @sheet(), @pending.words)
    @pending.remove(last)
    proof looks_change_at(pending, was.landings.counts, @pending.words, was.landings.counts, last)
    @settled = last
    if @starts.has(last) { @look_at(last) }
    proof if @sheet() != was {
      follows_on((old self).sheet(), was, @sheet())
      descends_on(old self, earlier, self)
    }
  }
}

inline fn Rewriter.opcode(self, at: Size) -> u8 {
  claim result == @sheet().opcode(at)

  unlabeled(@code[at])
}

inline fn Rewriter.pushed_at(self, push: Size) -> i32 {
  proved require @sheet().is_padded()
    and @sheet().has(push)
    and opcodes.push8 <= @sheet().opcode(push) <= opcodes.push32

  claim never panics
  claim terminates
  claim @sheet().item(push) == :push(result)

  pushed_at(@code, push)
}

inline fn Rewriter.previous(self, at: Size) -> Size {
  proved require @sheet().is_sound() and 0 < at < @code.size

  claim result < at and @sheet().is_live(result) and @sheet().is_hole(result + 1, at)
  claim never panics except ["deep recursion"]
  claim terminates

  prove @sheet().is_live(0)
  @starts.before(at) else panic("there's padding before the program")
}

inline fn Rewriter.next(self, at: Size) -> Size {
  proved require @sheet().is_sound() and at <= @sheet().end()

  claim at < result <= max(at + 1, @sheet().end())
    and @sheet().is_live(result)
    and @sheet().is_hole(at + 1, result)
  claim never panics except ["deep recursion"]
  claim terminates

  prove @sheet().is_live(max(at + 1, @sheet().end()))
  @starts.after(at) else panic("there's padding after the program")
}
