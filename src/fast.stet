// The tidier that callers get. It returns just what slider.stet's plain one does.

import parallel
import ./format { is_program, programs_join }
import ./instruction { max_program_size }
import ./packer { pack }
import ./pieces { propose_bounds }
import ./rewriter { rewrite }
import ./sweeper { sweep }
import ./tape { Tape }

// A piece of this size and its labels fit in a core's own cache.
const usual_piece_size = 8 * 1024

// Returns none if the bytes aren't a program.
pub fn tidy(bytes: [u8], piece_size: Size = usual_piece_size) -> List<u8>? {
  claim (result is not none) == is_program(bytes)

  if bytes.size > max_program_size { return none }
  if bytes.size > 4 * piece_size and tidy_in_pieces(bytes, piece_size) is some(tidied) {
    return tidied
  }

  pack(try tidied_tape(bytes))
}

fn tidied_tape(bytes: [u8]) -> Tape? {
  claim if result is some(tape) { tape.is_sound() }
  claim (result is not none) == is_program(bytes)

  var tape = try Tape.of(bytes)
  sweep(edit tape)
  rewrite(tape)
}

// Returns none if a cut turns out to be bad. One is good if the pieces are programs, and the rules
// can't see across it.
fn tidy_in_pieces(bytes: [u8], piece_size: Size) -> List<u8>? {
  require bytes.size <= max_program_size

  claim if result is not none { is_program(bytes) }

  bounds = propose_bounds(bytes, piece_size)
  pieces = parallel.filled_by(bounds.size - 1, i => tidy_piece(bytes, bounds[i], bounds[i + 1]))
  var tidied = List<u8>()
  tidied.reserve_exact(pieces.sum(piece => piece?.size else 0))
  for i, piece in take pieces {
    invariant is_program(bytes[..bounds[i]])

    tidied.extend(try piece)
    proof programs_join(bytes[..bounds[i]], bytes[bounds[i]..bounds[i + 1]])
    prove bytes[..bounds[i + 1]] == bytes[..bounds[i]] + bytes[bounds[i]..bounds[i + 1]]
  }

  tidied
}

fn tidy_piece(bytes: [u8], start: Size, end: Size) -> List<u8>? {
  require start <= end <= bytes.size

  claim if result is not none { is_program(bytes[start..end]) }

  tape = try tidied_tape(bytes[start..end])
  if end == bytes.size or tape.ends_with_command() { pack(tape) } else { none }
}
