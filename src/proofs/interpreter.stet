part of interpreter

proof fn lines_only_grow(commands: [Command], later: [Command]) {
  require commands.is_prefix_of(later)
  decreases later.size

  spec lines = lines_of(commands)
  claim lines.size <= lines_of(later).size and identical(lines_of(later)[..lines.size], lines)

  if commands.size < later.size { lines_only_grow(commands, later[..later.size - 1]) }
}

pub proof fn drawings_agree(first: [Instruction], second: [Instruction], a: Drawing, b: Drawing) {
  require act_alike(first, second), a.is_by(first), b.is_by(second)

  claim a.agrees_with(b) and b.agrees_with(a)

  prove every x: State {
    every y: State {
      if a.is_at(first, x) and b.is_at(first, y) { a.agrees_with(b) and b.agrees_with(a) }
    }
  } by {
    outcomes_are_compatible(first, first_spot(), outcome_for(a.ending, x), outcome_for(b.ending, y))
    if x.commands.is_prefix_of(y.commands) { lines_only_grow(x.commands, y.commands) }
  }
}
