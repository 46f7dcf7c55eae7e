part of moves

spec fn moved_spot(spot: Spot, places: [Int]) -> Spot {
  Spot { ..spot, at: places.get(spot.at) else -1 }
}

proof fn moved_run_is_alike(
  before: [Instruction],
  after: [Instruction],
  places: [Int],
  spot: Spot,
  outcome: Outcome,
  steps: Int,
) {
  require is_moved(before, after, places), -1 <= spot.at <= before.size
  decreases (max(steps, 0), before.size - spot.at)

  spec moved = moved_spot(spot, places)
  claim if shows_after(before, spot, outcome, steps) { leads_to(after, moved, outcome) }
  claim if shows_after(after, moved, outcome, steps) { leads_to(before, spot, outcome) }

  next = step(before, spot)
  step_keeps_outcomes(before, spot, outcome)
  if 0 <= spot.at < before.size and places[spot.at + 1] == places[spot.at] {
    moved_run_is_alike(before, after, places, next, outcome, steps)
  } else if steps > 0 {
    prove step(after, moved) == moved_spot(next, places)
    moved_run_is_alike(before, after, places, next, outcome, steps - 1)
  }
}

proof fn moved_run_descends(
  before: [Instruction],
  origins: [Position],
  after: [Instruction],
  new_origins: [Position],
  places: [Int],
  spot: Spot,
  visit: Visit,
  steps: Int,
) {
  require is_moved(before, after, places),
    are_moved(before, origins, new_origins, places),
    -1 <= spot.at <= before.size
  decreases (max(steps, 0), before.size - spot.at)

  spec moved = moved_spot(spot, places)
  claim if visits_within(before, origins, spot, visit, steps) {
    visits(after, new_origins, moved, visit)
  }

  claim if visits_within(after, new_origins, moved, visit, steps) {
    visits(before, origins, spot, visit)
  }

  next = step(before, spot)
  visits_now_or_later(before, origins, spot, visit)
  if 0 <= spot.at < before.size and places[spot.at + 1] == places[spot.at] {
    moved_run_descends(before, origins, after, new_origins, places, next, visit, steps)
  } else if steps > 0 {
    prove step(after, moved) == moved_spot(next, places)
    moved_run_descends(before, origins, after, new_origins, places, next, visit, steps - 1)
  }
}

proof fn places_rise(
  before: [Instruction],
  after: [Instruction],
  places: [Int],
  at: Int,
  later: Int,
) {
  require is_moved(before, after, places), 0 <= at < later <= before.size, before[at] != gap
  decreases later - at

  claim places[at] < places[later]

  if later > at + 1 { places_rise(before, after, places, at, later - 1) }
}

proof fn origins_move_forward(
  before: [Instruction],
  origins: [Position],
  after: [Instruction],
  new_origins: [Position],
  places: [Int],
) {
  require is_moved(before, after, places), are_moved(before, origins, new_origins, places)

  claim are_among(before, origins, after, new_origins)
  claim if are_distinct(after, new_origins) { are_distinct(before, origins) }

  prove every at in 0..before.size + 1 {
    if is_visitable(before, at) { is_visitable(after, places[at]) }
  }

  prove every i in 0..before.size {
    every j in i + 1..before.size + 1 { before[i] == gap or places[i] < places[j] }
  } by {
    if before[i] != gap { places_rise(before, after, places, i, j) }
  }
}

// The last spot, up to `end`, that has gone to a place.
pub spec fn spot_for(places: [Int], place: Int, end: Int) -> Int {
  decreases max(end, 0)

  if end <= 0 or places.get(end) == place { end } else { spot_for(places, place, end - 1) }
}

pub proof fn place_has_a_spot(
  before: [Instruction],
  after: [Instruction],
  places: [Int],
  place: Int,
  end: Int,
) {
  require is_moved(before, after, places), 0 <= end <= before.size, 0 <= place <= places[end]
  require end == before.size or place < places[end + 1]
  decreases end

  spec at = spot_for(places, place, end)
  claim 0 <= at <= end
    and places[at] == place
    and is_visitable(before, at) == is_visitable(after, place)
  claim at == before.size or places[at + 1] == place + 1

  if places[end] != place { place_has_a_spot(before, after, places, place, end - 1) }
}

proof fn origins_move_back(
  before: [Instruction],
  origins: [Position],
  after: [Instruction],
  new_origins: [Position],
  places: [Int],
) {
  require is_moved(before, after, places), are_moved(before, origins, new_origins, places)

  claim are_among(after, new_origins, before, origins)
  claim if are_distinct(before, origins) { are_distinct(after, new_origins) }

  prove every place in 0..after.size + 1 {
    at = spot_for(places, place, before.size)
    not is_visitable(after, place)
      or (is_visitable(before, at)
        and places[at] == place
        and origin_at(origins, at) == origin_at(new_origins, place))
  } by {
    place_has_a_spot(before, after, places, place, before.size)
  }
}

proof fn moved_run_tallies(
  before: [Instruction],
  origins: [Position],
  after: [Instruction],
  new_origins: [Position],
  places: [Int],
  spot: Spot,
  tally: Tally,
  steps: Int,
) {
  require is_moved(before, after, places),
    are_moved(before, origins, new_origins, places),
    -1 <= spot.at <= before.size
  decreases (max(steps, 0), before.size - spot.at)

  spec moved = moved_spot(spot, places)
  claim if tallies_within(before, origins, spot, tally, steps) {
    tallies(after, new_origins, moved, tally)
  }

  claim if tallies_within(after, new_origins, moved, tally, steps) {
    tallies(before, origins, spot, tally)
  }

  step_keeps_tally(before, origins, spot, tally)
  if not 0 <= spot.at < before.size { return }
  (next, left) = (step(before, spot), tally.past(before, origins, spot.at))
  if places[spot.at + 1] == places[spot.at] {
    moved_run_tallies(before, origins, after, new_origins, places, next, tally, steps)
  } else if steps > 0 {
    prove step(after, moved) == moved_spot(next, places)
    moved_run_tallies(before, origins, after, new_origins, places, next, left, steps - 1)
  }
}

proof fn pause_moves(
  before: [Instruction],
  origins: [Position],
  after: [Instruction],
  new_origins: [Position],
  places: [Int],
  origin: Int,
) {
  require is_moved(before, after, places), are_moved(before, origins, new_origins, places)

  claim can_pause(before, origins, origin) == can_pause(after, new_origins, origin)

  prove every place in 0..after.size {
    if is_pause(after, new_origins, place, origin) {
      is_pause(before, origins, spot_for(places, place, before.size), origin)
    }
  } by {
    place_has_a_spot(before, after, places, place, before.size)
  }
}

proof fn moving_keeps_pauses(
  before: [Instruction],
  origins: [Position],
  after: [Instruction],
  new_origins: [Position],
  places: [Int],
) {
  require is_moved(before, after, places), are_moved(before, origins, new_origins, places)

  claim keeps_pauses(before, origins, after, new_origins)
    and keeps_pauses(after, new_origins, before, origins)

  prove every state: State {
    every tally: Tally {
      keeps_tally(before, origins, after, new_origins, state, tally)
        and keeps_tally(after, new_origins, before, origins, state, tally)
    }
  } by {
    start = Spot { at: 0, state }
    pause_moves(before, origins, after, new_origins, places, tally.origin)
    prove every steps: Steps {
      (not tallies_within(before, origins, start, tally, steps.count)
          or tallies(after, new_origins, start, tally))
        and (not tallies_within(after, new_origins, start, tally, steps.count)
          or tallies(before, origins, start, tally))
    } by {
      moved_run_tallies(before, origins, after, new_origins, places, start, tally, steps.count)
    }
  }
}
