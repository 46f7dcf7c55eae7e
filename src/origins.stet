// Tidies a program, and keeps the origin of each tidied instruction. That's the position of the
// original instruction that it stands for.
//
// The window makes every rewrite here, on one tape. Sweeping and cutting only save time, so the
// bytes are the same as fast.stet's.

import ./blocks { Position, nowhere }
import ./instruction { max_program_size }
import ./packer { pack, pack_origins }
import ./rewriter { rewrite }
import ./tape { Tape }

pub type Tidied {
  pub readonly bytes: List<u8>,
  origins: List<Position>,    // This is indexed by tidied position,
  positions: List<Position>,  // and this by original position.
}

// Returns the origin of the tidied instruction that starts at a position, or of the end.
pub fn Tidied.origin_of(self, position: Int) -> Size? { look_up(@origins, position) }

// Returns the tidied position that has an origin, or none if nothing stands for what was there.
pub fn Tidied.position_of(self, origin: Int) -> Size? { look_up(@positions, origin) }

fn look_up(positions: [Position], at: Int) -> Size? {
  found = try positions.get(at)
  if found == nowhere { none } else { found }
}

// Returns none if the bytes aren't a program.
pub fn tidy(bytes: [u8]) -> Tidied? {
  if bytes.size > max_program_size { return none }
  (tidied, origins) = try tidy_on_tape(bytes)
  var positions = List.filled(bytes.size + 1, nowhere)
  for position, origin in origins {
    if origin != nowhere { positions[origin] = u32(position) }
  }

  Tidied { bytes: tidied, origins, positions }
}

fn tidy_on_tape(bytes: [u8]) -> (List<u8>, List<Position>)? {
  require bytes.size <= max_program_size

  var decoded = try Tape.of(bytes)
  decoded.origins = List.filled_by(decoded.code.size, at => u32(max(at - tape.origin, 0)))
  rewritten = rewrite(decoded)
  origins = pack_origins(rewritten)
  (pack(rewritten), origins)
}
