part of origins

spec fn are_origins(bytes: [u8], packed: [u8], origins: [Position]) -> Bool {
  bytes.size < 1 << 31
    and descends(listing_of(bytes), own_origins(bytes.size), listing_of(packed), origins)
    and origins.size == packed.size + 1
    and every at, origin in origins { is_visitable(listing_of(packed), at) or origin == nowhere }
}

spec fn can_invert(origins: [Position], size: Int) -> Bool {
  every i, origin in origins {
    origin == nowhere or (origin < size and every j in 0..i { origins[j] != origin })
  }
}

spec fn is_inverse(positions: [Position], origins: [Position]) -> Bool {
  (every at, origin in origins {
    origin == nowhere or (origin < positions.size and positions[origin] == at)
  })
    and every origin, at in positions {
      at == nowhere or (at < origins.size and origins[at] == origin)
    }
}

proof fn origins_are_boundaries(bytes: [u8], packed: [u8], origins: [Position]) {
  require is_program(bytes), is_program(packed), are_origins(bytes, packed, origins)

  claim origins[packed.size] == bytes.size and can_invert(origins, bytes.size + 1)
  claim every at, origin in origins {
    if is_boundary(packed, at) { is_boundary(bytes, origin) } else { origin == nowhere }
  }

  (listing, own) = (listing_of(bytes), own_origins(bytes.size))
  prove every at in 0..bytes.size + 1 { is_visitable(listing, at) == is_boundary(bytes, at) } by {
    boundaries_are_visitable(bytes, at)
  }

  prove are_distinct(listing_of(packed), origins)
    and are_among(listing_of(packed), origins, listing, own)
}

proof fn no_pause_is_missed(bytes: [u8], tidied: Tidied) {
  require is_program(bytes), is_program(tidied.bytes), tidied.is_mapped_to(bytes)
  require are_origins(bytes, tidied.bytes, tidied.origins)

  claim tidied.misses_no_pause(bytes)

  prove every at in 0..tidied.bytes.size {
    if is_start(tidied.bytes, at) and not is_jump_at(tidied.bytes, at) {
      tidied.origin_of(at) is some(origin) and run_as_often(tidied.bytes, at, bytes, origin)
    }
  } by {
    pause_is_kept(bytes, tidied.bytes, tidied.origins, at)
  }
}

proof fn move_leads_back(bytes: [u8], tidied: Tidied, line: Int, at: Size, origin: Size) {
  require tidied.is_true_to(bytes),
    is_drawn_from(tidied.bytes, line, at),
    is_drawn_from(bytes, line, origin)

  claim tidied.origin_of(at) == origin

  prove every steps: Steps {
    if draws_line(tidied.bytes, steps.count, line, at) { tidied.origin_of(at) == origin }
  } by {
    visit = visit_after(tidied.bytes, first_spot().state, steps.count)
    visit_draws_line(bytes, Visit { ..visit, at: tidied.origin_of(at) else 0 }, line, origin)
  }
}

pub proof fn traces_agree(
  bytes: [u8],
  tidied: Tidied,
  before: Trace,
  after: Trace,
  steps: Int,
  tidied_steps: Int,
) {
  require tidied.is_mapped_to(bytes),
    tidied.is_true_to(bytes),
    before.drawing.agrees_with(after.drawing)
  require before.is_of(bytes), before.drawing.is_run_of(bytes, steps)
  require after.is_of(tidied.bytes), after.drawing.is_run_of(tidied.bytes, tidied_steps)

  claim tidied.leads_back(after, before)

  prove every line in 0..min(after.moves.size, before.moves.size) {
    tidied.origin_of(after.moves[line]) == before.moves[line]
  } by {
    move_leads_back(bytes, tidied, line, after.moves[line], before.moves[line])
  }

  if after.drawing.ending != :divided_by_zero or before.drawing.ending != :divided_by_zero {
    return
  }

  is_made(tidied.bytes, first_spot().state, Steps { count: after.drawing.steps - 1 })
  visit = visit_after(tidied.bytes, first_spot().state, after.drawing.steps - 1)
  visit_stops_run(
    bytes,
    Visit { ..visit, at: tidied.origin_of(after.stopped_at) else 0 },
    before.drawing.steps,
  )
}
