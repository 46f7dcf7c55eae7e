part of joins

spec data Joined { first: List<Instruction>, second: List<Instruction>, whole: List<Instruction> }

spec fn Joined.of(first: [u8], second: [u8]) -> Joined {
  Joined { first: listing_of(first), second: listing_of(second), whole: listing_of(first + second) }
}

spec fn Joined.is_sound(self) -> Bool {
  @whole.size == @first.size + @second.size
    and is_part(@first, @whole, 0)
    and is_part(@second, @whole, @first.size)
}

spec fn is_part(piece: [Instruction], whole: [Instruction], start: Int) -> Bool {
  0 <= start <= whole.size - piece.size
    and whole.size < 1 << 32
    and is_closed(piece)
    and every at in 0..piece.size { whole[start + at] == shifted(piece[at], start) }
}

spec fn shifted(item: Instruction, distance: Int) -> Instruction {
  item.with_target(u32.wrap((item.target() else 0) + distance))
}

proof fn listing_is_part(piece: [u8], whole: [u8], start: Int) {
  require is_program(piece),
    lies_at(piece, whole, start),
    is_boundary(whole, start),
    whole.size < 1 << 31

  claim is_part(listing_of(piece), listing_of(whole), start)

  prove every at, item in listing_of(piece) {
    (item.target() else 0) <= piece.size and listing_of(whole)[start + at] == shifted(item, start)
  } by {
    reads_alike(piece, whole, start, at)
    if is_start(piece, at) {
      prove is_whole(piece, at) and lands_well(piece, at)
      operands_read_alike(piece, at, whole, start + at, piece[at])
    }
  }
}

proof fn listings_join(first: [u8], second: [u8]) {
  require is_program(first), is_program(second), first.size + second.size < 1 << 31

  claim Joined.of(first, second).is_sound()

  reads_alike(first, first + second, 0, first.size)
  listing_is_part(second, first + second, first.size)
}

// A spot of a part, as a spot of the whole.
spec fn in_whole(spot: Spot, start: Int) -> Spot {
  if spot.at < 0 { spot } else { Spot { ..spot, at: start + spot.at } }
}

proof fn second_runs_alike(joined: Joined, spot: Spot, outcome: Outcome, steps: Int) {
  require joined.is_sound(), -1 <= spot.at <= joined.second.size
  decreases max(steps, 0)

  spec outer = in_whole(spot, joined.first.size)
  claim shows_after(joined.whole, outer, outcome, steps)
    == shows_after(joined.second, spot, outcome, steps)

  if steps <= 0 { return }

  second_runs_alike(joined, step(joined.second, spot), outcome, steps - 1)
}

proof fn second_leads_alike(joined: Joined, state: State, outcome: Outcome) {
  require joined.is_sound()

  spec (inner, outer) = (Spot { at: 0, state }, Spot { at: joined.first.size, state })
  claim leads_to(joined.whole, outer, outcome) == leads_to(joined.second, inner, outcome)

  prove every steps: Steps {
    shows_after(joined.whole, outer, outcome, steps.count)
      == shows_after(joined.second, inner, outcome, steps.count)
  } by {
    second_runs_alike(joined, inner, outcome, steps.count)
  }
}

spec fn spot_after(listing: [Instruction], spot: Spot, steps: Int) -> Spot {
  decreases max(steps, 0)

  if steps <= 0 { spot } else { spot_after(listing, step(listing, spot), steps - 1) }
}

proof fn shows_at_last(listing: [Instruction], spot: Spot, outcome: Outcome, steps: Int) {
  decreases max(steps, 0)

  claim shows_after(listing, spot, outcome, steps)
    == shows(listing, spot_after(listing, spot, steps), outcome)
  claim spot.at != listing.size or spot_after(listing, spot, steps) == spot

  if steps > 0 {
    shows_at_last(listing, step(listing, spot), outcome, steps - 1)
  }
}

// The whole runs just as its first part does, until that finishes.
proof fn first_runs_alike(joined: Joined, spot: Spot, outcome: Outcome, steps: Int) {
  require joined.is_sound(), -1 <= spot.at <= joined.first.size
  decreases max(steps, 0)

  spec last = spot_after(joined.first, spot, steps)
  claim leads_to(joined.whole, spot, outcome) == leads_to(joined.whole, last, outcome)
  claim last.at == joined.first.size
    or (last.at < joined.first.size and last == spot_after(joined.whole, spot, steps))

  shows_at_last(joined.first, spot, outcome, steps)
  if steps <= 0 or spot.at == joined.first.size { return }
  step_keeps_outcomes(joined.whole, spot, outcome)
  first_runs_alike(joined, step(joined.first, spot), outcome, steps - 1)
}

// What a first part shows, or leaves for the second to show, the whole shows too.
proof fn whole_follows_first(joined: Joined, start: Spot, seen: Outcome, outcome: Outcome) {
  require joined.is_sound(), leads_to(joined.first, start, seen)
  require if seen is :finishes(state) {
    leads_to(joined.second, Spot { at: 0, state }, outcome)
  } else {
    seen == outcome
  }

  claim leads_to(joined.whole, start, outcome)

  prove every steps: Steps {
    if shows_after(joined.first, start, seen, steps.count) {
      leads_to(joined.whole, start, outcome)
    }
  } by {
    last = spot_after(joined.first, start, steps.count)
    shows_at_last(joined.first, start, seen, steps.count)
    first_runs_alike(joined, start, outcome, steps.count)
    if seen is :finishes(state) {
      second_leads_alike(joined, state, outcome)
    } else {
      is_led_to(joined.whole, last, outcome, Steps { count: 0 })
    }
  }
}

proof fn joined_run_is_alike(
  before: Joined,
  after: Joined,
  state: State,
  outcome: Outcome,
  steps: Steps,
) {
  require before.is_sound(),
    after.is_sound(),
    act_alike(before.first, after.first),
    act_alike(before.second, after.second)

  claim is_followed(before.whole, after.whole, state, outcome, steps.count)

  start = Spot { at: 0, state }
  if not shows_after(before.whole, start, outcome, steps.count) { return }
  last = spot_after(before.first, start, steps.count)
  seen = if last.at == before.first.size { Outcome.finishes(last.state) } else { outcome }
  first_runs_alike(before, start, outcome, steps.count)
  shows_at_last(before.whole, start, outcome, steps.count)
  shows_at_last(before.first, start, seen, steps.count)
  second_leads_alike(before, last.state, outcome)
  whole_follows_first(after, start, seen, outcome)
}

proof fn joined_is_followed(before: Joined, after: Joined) {
  require before.is_sound(),
    after.is_sound(),
    act_alike(before.first, after.first),
    act_alike(before.second, after.second)

  claim every state: State {
    every outcome: Outcome {
      every steps: Steps {
        is_followed(before.whole, after.whole, state, outcome, steps.count)
      }
    }
  } by {
    joined_run_is_alike(before, after, state, outcome, steps)
  }
}
