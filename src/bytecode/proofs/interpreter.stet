part of interpreter

proof fn lines_only_grow(commands: [Command], later: [Command]) {
  require commands.is_prefix_of(later)
  decreases later.size

  spec lines = lines_of(commands)
  claim lines.size <= lines_of(later).size and identical(lines_of(later)[..lines.size], lines)

  if commands.size < later.size { lines_only_grow(commands, later[..later.size - 1]) }
}

pub proof fn drawings_agree(first: [Instruction], second: [Instruction], a: Drawing, b: Drawing) {
  require act_alike(first, second), a.is_by(first), b.is_by(second)

  claim a.agrees_with(b) and b.agrees_with(a)

  prove every x: State {
    every y: State {
      if a.is_at(first, x) and b.is_at(first, y) { a.agrees_with(b) and b.agrees_with(a) }
    }
  } by {
    outcomes_are_compatible(first, first_spot(), outcome_for(a.ending, x), outcome_for(b.ending, y))
    if x.commands.is_prefix_of(y.commands) { lines_only_grow(x.commands, y.commands) }
  }
}

proof fn run_only_goes_on(bytes: [u8], steps: Int, later: Int) {
  require steps <= later
  decreases later - steps

  spec (spot, last) =
    (spot_after(bytes, first_spot(), steps), spot_after(bytes, first_spot(), later))
  claim spot.state.commands.is_prefix_of(last.state.commands)
  claim if spot.at == -1 { last == spot }

  if steps < later { run_only_goes_on(bytes, steps, later - 1) }
}

proof fn line_is_drawn_once(bytes: [u8], steps: Int, later: Int, line: Int, at: Int, other: Int) {
  require steps <= later, draws_line(bytes, steps, line, at), draws_line(bytes, later, line, other)

  claim at == other

  if steps == later { return }
  run_only_goes_on(bytes, steps + 1, later)
  lines_only_grow(
    spot_after(bytes, first_spot(), steps + 1).state.commands,
    spot_after(bytes, first_spot(), later).state.commands,
  )
}

pub proof fn visit_draws_line(bytes: [u8], visit: Visit, line: Int, at: Int) {
  require makes_visit(bytes, first_spot().state, visit), is_drawn_from(bytes, line, at)
  require lines_of(visit.before).size == line, lines_of(visit.after).size == line + 1

  claim visit.at == at

  prove every a: Steps {
    every b: Steps {
      if visit_after(bytes, first_spot().state, a.count) == visit
          and draws_line(bytes, b.count, line, at) {
        visit.at == at
      }
    }
  } by {
    if a.count <= b.count {
      line_is_drawn_once(bytes, a.count, b.count, line, visit.at, at)
    } else {
      line_is_drawn_once(bytes, b.count, a.count, line, at, visit.at)
    }
  }
}

pub proof fn visit_stops_run(bytes: [u8], visit: Visit, steps: Int) {
  require makes_visit(bytes, first_spot().state, visit), visit.divides_by_zero
  require is_running_after(bytes, steps - 1), spot_after(bytes, first_spot(), steps).at == -1

  claim visit.at == spot_after(bytes, first_spot(), steps - 1).at

  prove every made: Steps {
    if visit_after(bytes, first_spot().state, made.count) == visit { made.count == steps - 1 }
  } by {
    if made.count < steps - 1 { run_only_goes_on(bytes, made.count + 1, steps - 1) }
    if made.count > steps - 1 { run_only_goes_on(bytes, steps, made.count) }
  }
}
