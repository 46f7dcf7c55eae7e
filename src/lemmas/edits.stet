// The edits that a tidier makes to a listing. None of them changes what the whole program does.

part proofs/edits, proofs/edit_visits, proofs/edit_pauses

import ../bytecode/instruction { Instruction, Label }
import ../definitions/meaning {
  Outcome, Spot, State, Steps, act_alike, exit_of, gap, gap_keeps_outcomes, is_followed, is_gap,
  leads_to, performed, shows_after, state_after, stays_shown, step, step_keeps_outcomes,
  target_is_only_a_place, top_goes_back,
}
import ../definitions/runs { Visit }
import ../fast/blocks { Position }
import ../plain/rules { Rewrite, Window, keeps_division, rewrite_for }
import ./lineage {
  are_distinct, descends, gap_has_no_visits, is_visit, one_more_step_is_spare, origin_at, visits,
  visits_now_or_later, visits_within,
}
import ./pauses {
  Tally, can_pause, gap_keeps_tally, is_pause, keeps_pauses, keeps_tally, spare_step_keeps_tally,
  stands_for, step_keeps_tally, tallies, tallies_within,
}

// Any rule may be applied to a stretch that no branch lands inside.
pub proof fn rewriting_is_safe(before: [Instruction], after: [Instruction], from: Int, to: Int) {
  require differ_only_in(before, after, from, to), to < 1 << 32
  require is_unentered(before, from, to), is_unentered(after, from, to)
  require is_rule(instructions_in(before, from, to), instructions_in(after, from, to), u32(to))

  claim act_alike(before, after)

  prove every state: State {
    run_all(instructions_in(before, from, to), state, to)
      == run_all(instructions_in(after, from, to), state, to)
  } by {
    rule_runs_alike(
      instructions_in(before, from, to),
      instructions_in(after, from, to),
      u32(to),
      state,
    )
  }

  stretch_is_followed(before, after, from, to)
  stretch_is_followed(after, before, from, to)
}

// A rule's replacement may take the origins of any instructions that would have been run.
pub proof fn rewriting_descends(
  before: [Instruction],
  origins: [Position],
  after: [Instruction],
  new_origins: [Position],
  from: Int,
  to: Int,
) {
  require is_rewritten(before, after, from, to),
    inherits(before, origins, after, new_origins, from, to)

  claim descends(before, origins, after, new_origins)

  if are_distinct(before, origins) {
    rewriting_keeps_pauses(before, origins, after, new_origins, from, to)
  }

  prove every state: State {
    every visit: Visit {
      every steps: Steps {
        if visits_within(after, new_origins, Spot { at: 0, state }, visit, steps.count) {
          visits(before, origins, Spot { at: 0, state }, visit)
        }
      }
    }
  } by {
    rewritten_run_descends(
      before,
      origins,
      after,
      new_origins,
      from,
      to,
      Spot { at: 0, state },
      visit,
      steps.count,
    )
  }
}

// A proof's lists can be of any size, but what's said of `every at: Int` only covers 64 bits. So
// this limits the whole listing, and not just the stretch.
pub spec fn is_rewritten(before: [Instruction], after: [Instruction], from: Int, to: Int) -> Bool {
  opaque

  differ_only_in(before, after, from, to)
    and before.size < 1 << 32
    and is_unentered(before, from, to)
    and is_rule(instructions_in(before, from, to), instructions_in(after, from, to), u32(to))
}

// Whether each instruction of a stretch has the origin of a different one that would have been run
// there, and no other origin has changed. A rule that keeps a division may stop there, so it leaves
// every origin as it was, and all but its first instruction.
pub spec fn inherits(
  before: [Instruction],
  origins: [Position],
  after: [Instruction],
  new_origins: [Position],
  from: Int,
  to: Int,
) -> Bool {
  differ_only_in(before, after, from, to)
    and (not keeps_division(instructions_in(before, from, to))
      or (new_origins == origins
        and differ_only_in(before, after, from, from + 1)
        and before[from] != gap))
    and (every at in 0..after.size + 1 {
      from <= at < to or origin_at(new_origins, at) == origin_at(origins, at)
    })
    and (every at in from..to {
      after[at] == gap or is_run_in(before, origins, from, to, origin_at(new_origins, at))
    })
    and (not are_distinct(before, origins) or every i in from..to {
      every j in from..to {
        i == j
          or after[i] == gap
          or after[j] == gap
          or origin_at(new_origins, i) != origin_at(new_origins, j)
      }
    })
}

// Whether an instruction with an origin is in a stretch, and no branch comes before it there.
pub spec fn is_run_in(
  listing: [Instruction],
  origins: [Position],
  from: Int,
  to: Int,
  origin: Int,
) -> Bool {
  0 <= from and to <= listing.size and any at in from..to {
    listing[at] != gap
      and origin_at(origins, at) == origin
      and every earlier in from..at { listing[earlier].target() is none }
  }
}

// Whether rules.stet replaces some instructions with others, where they're followed by a label.
pub spec fn is_rule(taken: [Instruction], made: [Instruction], next: Label) -> Bool {
  opaque

  rewrite_for(window_of(taken, next)) is some(rewrite)
    and rewrite.taken == taken.size
    and rewrite.replacement() == made
}

spec fn window_of(code: [Instruction], next: Label) -> Window {
  end = Instruction.label(next)
  (code.get(0) else end, code.get(1) else end, code.get(2) else end, code.get(3) else end)
}

pub spec fn instructions_in(listing: [Instruction], from: Int, to: Int) -> [Instruction] {
  decreases max(to - from, 0)

  if not 0 <= from < to <= listing.size { return [] }
  without_gap(listing[from]) + instructions_in(listing, from + 1, to)
}

pub spec fn without_gap(item: Instruction) -> [Instruction] {
  if item == gap { [] } else { [item] }
}

pub spec fn differ_only_in(
  before: [Instruction],
  after: [Instruction],
  from: Int,
  to: Int,
) -> Bool {
  0 <= from < to <= before.size
    and before.size == after.size
    and every at in 0..before.size { from <= at < to or before[at] == after[at] }
}

// A branch may land at either end of the stretch, but not inside it.
pub spec fn is_unentered(listing: [Instruction], from: Int, to: Int) -> Bool {
  every item in listing { item.target() is not some(target) or not from < target < to }
}

// If one spot only leads on to another, its branches may go straight there.
pub proof fn threading_is_safe(
  before: [Instruction],
  after: [Instruction],
  label: Label,
  next: Int,
  other: Label,
) {
  require is_redirected(before, after, label, other), leads_on(before, label, next, other)

  claim act_alike(before, after)

  prove every state: State {
    every outcome: Outcome {
      every steps: Steps {
        is_followed(before, after, state, outcome, steps.count)
          and is_followed(after, before, state, outcome, steps.count)
      }
    }
  } by {
    threaded_run_is_alike(
      before,
      after,
      label,
      next,
      other,
      Spot { at: 0, state },
      outcome,
      steps.count,
    )
  }
}

pub proof fn threading_descends(
  before: [Instruction],
  after: [Instruction],
  origins: [Position],
  label: Label,
  next: Int,
  other: Label,
) {
  require is_redirected(before, after, label, other), leads_on(before, label, next, other)

  claim descends(before, origins, after, origins)

  if are_distinct(before, origins) {
    threading_keeps_pauses(before, after, origins, label, next, other)
  }

  prove every state: State {
    every visit: Visit {
      every steps: Steps {
        if visits_within(after, origins, Spot { at: 0, state }, visit, steps.count) {
          visits(before, origins, Spot { at: 0, state }, visit)
        }
      }
    }
  } by {
    threaded_run_descends(
      before,
      after,
      origins,
      label,
      next,
      other,
      Spot { at: 0, state },
      visit,
      steps.count,
    )
  }
}

pub spec fn is_redirected(
  before: [Instruction],
  after: [Instruction],
  label: Label,
  other: Label,
) -> Bool {
  before.size == after.size and every at in 0..before.size {
    after[at]
      == if before[at].target() == label { before[at].with_target(other) } else { before[at] }
  }
}

// Whether there's a gap from a label to `next`, which is either the other label or a jump to it.
pub spec fn leads_on(listing: [Instruction], label: Label, next: Int, other: Label) -> Bool {
  label != other
    and is_gap(listing, label, next)
    and (next == other or listing.get(next) == :jump(other))
}
