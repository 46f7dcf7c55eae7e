// Tidies a program, and keeps the origin of each tidied instruction. That's the position of the
// original instruction that it stands for.
//
// The window makes every rewrite here, on one tape. Sweeping and cutting only save time, so the
// bytes are the same as fast.stet's.

part proofs/origins

import ../bytecode/instruction { max_program_size }
import ../bytecode/interpreter {
  Trace, draws_line, first_spot, is_drawn_from, visit_draws_line, visit_stops_run,
}
import ../definitions/format { is_boundary, is_jump_at, is_program, is_start }
import ../definitions/meaning { State, Steps, likeness_carries, listing_of }
import ../definitions/runs { Visit, makes_visit, run_as_often, visit_after }
import ../lemmas/lineage {
  are_among, are_distinct, boundaries_are_visitable, descends, descent_carries, is_made,
  is_visitable, own_origins, pause_is_kept, visit_is_traced,
}
import ./blocks { Position, nowhere }
import ./fast { can_replace }
import ./packer { pack_with_origins }
import ./rewriter { rewrite }
import ./tape { Tape }

pub type Tidied {
  pub readonly bytes: List<u8>,
  origins: List<Position>,    // This is indexed by tidied position,
  positions: List<Position>,  // and this by original position.
}

// Returns the origin of the tidied instruction that starts at a position, or of the end.
pub fn Tidied.origin_of(self, position: Int) -> Size? {
  claim never panics

  look_up(@origins, position)
}

// Returns the tidied position that has an origin, or none if nothing stands for what was there.
pub fn Tidied.position_of(self, origin: Int) -> Size? {
  claim never panics

  look_up(@positions, origin)
}

fn look_up(positions: [Position], at: Int) -> Size? {
  found = try positions.get(at)
  if found == nowhere { none } else { found }
}

// Whether just the tidied instructions and the end have origins, each is an instruction or the end
// of the original, and the two lookups undo each other. So no two positions have the same origin.
pub spec fn Tidied.is_mapped_to(self, original: [u8]) -> Bool {
  @origin_of(@bytes.size) == original.size
    and (every at: Int { (@origin_of(at) is not none) == is_boundary(@bytes, at) })
    and (every at: Int {
      @origin_of(at) is not some(origin)
        or (is_boundary(original, origin) and @position_of(origin) == at)
    })
    and every origin: Int {
      @position_of(origin) is not some(at) or @origin_of(at) == origin
    }
}

// Whether each step of a tidied run has an origin where the original run takes a step too, after
// just the same commands. Both steps give the same command or none, and both or neither divide by
// zero.
pub spec fn Tidied.is_true_to(self, original: [u8]) -> Bool {
  every state: State {
    every visit: Visit {
      if makes_visit(@bytes, state, visit) {
        is_boundary(@bytes, visit.at)
          and @origin_of(visit.at) is some(origin)
          and makes_visit(original, state, Visit { ..visit, at: origin })
      }
    }
  }
}

// Whether each tidied instruction but an unconditional jump is run just as often as its origin,
// once both runs have ended.
pub spec fn Tidied.misses_no_pause(self, original: [u8]) -> Bool {
  every at in 0..@bytes.size {
    if is_start(@bytes, at) and not is_jump_at(@bytes, at) {
      @origin_of(at) is some(origin) and run_as_often(@bytes, at, original, origin)
    }
  }
}

// Whether a tidied run's positions lead back to the original's, for each line that both have drawn,
// and for where they stopped if both have ended.
pub spec fn Tidied.leads_back(self, run: Trace, original: Trace) -> Bool {
  (every line in 0..min(run.moves.size, original.moves.size) {
    @origin_of(run.moves[line]) == original.moves[line]
  })
    and (run.drawing.ending == :out_of_steps
      or original.drawing.ending == :out_of_steps
      or @origin_of(run.stopped_at) == original.stopped_at)
}

// Returns none if the bytes aren't a program.
pub fn tidy(bytes: [u8]) -> Tidied? {
  claim (result is not none) == is_program(bytes)
  claim if result is some(tidied) { can_replace(tidied.bytes, bytes) }
  claim if result is some(tidied) { tidied.is_mapped_to(bytes) and tidied.is_true_to(bytes) }
  claim if result is some(tidied) { tidied.misses_no_pause(bytes) }
  claim never panics except ["deep recursion"]
  claim terminates

  if bytes.size > max_program_size { return none }
  (packed, origins) = try tidy_on_tape(bytes)
  proof origins_are_boundaries(bytes, packed, origins)
  positions = inverse_of(origins, bytes.size + 1)
  tidied = Tidied { bytes: packed, origins, positions }
  prove every state: State {
    every visit: Visit {
      if makes_visit(tidied.bytes, state, visit) {
        is_boundary(tidied.bytes, visit.at)
          and tidied.origin_of(visit.at) is some(origin)
          and makes_visit(bytes, state, Visit { ..visit, at: origin })
      }
    }
  } by {
    if makes_visit(tidied.bytes, state, visit) {
      visit_is_traced(bytes, tidied.bytes, tidied.origins, state, visit)
    }
  }

  proof no_pause_is_missed(bytes, tidied)
  tidied
}

fn tidy_on_tape(bytes: [u8]) -> (List<u8>, List<Position>)? {
  require bytes.size <= max_program_size

  claim (result is not none) == is_program(bytes)
  claim if result is some((packed, origins)) {
    can_replace(packed, bytes) and are_origins(bytes, packed, origins)
  }

  claim never panics except ["deep recursion"]
  claim terminates

  decoded = try Tape.with_origins(bytes)
  spec (first, first_origins) = (decoded.sheet().listing(), decoded.origins)
  rewritten = rewrite(decoded)
  spec (second, second_origins) = (rewritten.sheet().listing(), rewritten.origins)
  (packed, origins) = pack_with_origins(rewritten)

  // Each stage does what the one before it did, and from the same origins.
  proof {
    (listing, own) = (listing_of(bytes), own_origins(bytes.size))
    likeness_carries(listing, first, second)
    likeness_carries(listing, second, listing_of(packed))
    descent_carries(listing, own, first, first_origins, second, second_origins)
    descent_carries(listing, own, second, second_origins, listing_of(packed), origins)
  }

  (packed, origins)
}

fn inverse_of(origins: [Position], size: Size) -> List<Position> {
  proved require origins.size <= 1 << 31 and size <= 1 << 31 and can_invert(origins, size)

  claim result.size == size and is_inverse(result, origins)
  claim never panics
  claim terminates

  var positions = List.filled(size, nowhere)
  for position, origin in origins {
    if origin != nowhere { positions[origin] = u32(position) }
  }

  positions
}
