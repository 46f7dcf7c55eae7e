// The tidier that callers get. It returns just what slider.stet's plain one does.

import parallel
import ../bytecode/instruction { max_program_size }
import ../definitions/format { is_program, programs_join }
import ../definitions/meaning { act_alike, acts_like_itself, likeness_carries, listing_of }
import ../lemmas/joins { joining_is_safe }
import ./packer { pack }
import ./pieces { propose_bounds }
import ./rewriter { rewrite }
import ./rules/sweeper { sweep }
import ./tape { Tape, program_start }

// A piece of this size and its labels fit in a core's own cache.
const usual_piece_size = 8 * 1024

// Whether `tidied` is a program that does just what `bytes` does, and is no longer.
pub spec fn can_replace(tidied: [u8], bytes: [u8]) -> Bool {
  is_program(tidied)
    and tidied.size <= bytes.size
    and act_alike(listing_of(bytes), listing_of(tidied))
}

pub type PieceSize = Int where 0 < it <= 1 << 30 and it % 64 == 0

// Returns none if the bytes aren't a program.
pub fn tidy(bytes: [u8], piece_size: PieceSize = usual_piece_size) -> List<u8>? {
  claim (result is not none) == is_program(bytes)
  claim if result is some(tidied) { can_replace(tidied, bytes) }
  claim never panics except ["deep recursion"]
  claim terminates

  if bytes.size > max_program_size { return none }
  if bytes.size > 4 * piece_size and tidy_in_pieces(bytes, piece_size) is some(tidied) {
    return tidied
  }

  tidy_piece(bytes, is_last: true)
}

fn tidied_tape(bytes: [u8]) -> Tape? {
  require bytes.size <= max_program_size

  claim (result is not none) == is_program(bytes)
  claim if result is some(tape) {
    tape.acts_like(listing_of(bytes)) and tape.end == program_start + bytes.size
  }

  claim never panics except ["deep recursion"]
  claim terminates

  var tape = try Tape.of(bytes)
  spec decoded = tape.sheet().listing()
  sweep(edit tape)
  spec swept = tape.sheet().listing()
  rewritten = rewrite(tape)

  // Each stage does what the one before it did.
  proof {
    likeness_carries(listing_of(bytes), decoded, swept)
    likeness_carries(listing_of(bytes), swept, rewritten.sheet().listing())
  }

  rewritten
}

// Returns none if a cut turns out to be bad. One is good if the pieces are programs, and the rules
// can't see across it.
fn tidy_in_pieces(bytes: [u8], piece_size: PieceSize) -> List<u8>? {
  require bytes.size <= max_program_size

  claim if result is some(tidied) { is_program(bytes) and can_replace(tidied, bytes) }
  claim never panics except ["deep recursion"]
  claim terminates

  bounds = propose_bounds(bytes, piece_size)
  pieces = parallel.filled_by(
    bounds.size - 1,
    i => tidy_piece(bytes[bounds[i]..bounds[i + 1]], bounds[i + 1] == bytes.size),
  )
  spec all = pieces
  prove every i, piece in all {
    if piece is some(done) {
      is_program(bytes[bounds[i]..bounds[i + 1]])
        and can_replace(done, bytes[bounds[i]..bounds[i + 1]])
    }
  }

  var size: Size = 0
  for i, piece in pieces {
    invariant size <= bounds[i]

    size += try piece?.size
  }

  var tidied = List<u8>()
  tidied.reserve_exact(size)
  proof acts_like_itself(listing_of(tidied))
  for i, piece in take pieces {
    invariant is_program(bytes[..bounds[i]]) and can_replace(tidied, bytes[..bounds[i]])

    done = try piece
    proof {
      (before, next) = (bytes[..bounds[i]], bytes[bounds[i]..bounds[i + 1]])
      prove bytes[..bounds[i + 1]] == before + next
      programs_join(before, next)
      programs_join(tidied, done)
      joining_is_safe(before, next, tidied, done)
    }

    tidied.extend(done)
  }

  tidied
}

fn tidy_piece(bytes: [u8], is_last: Bool) -> List<u8>? {
  require bytes.size <= max_program_size

  claim if result is some(tidied) { is_program(bytes) and can_replace(tidied, bytes) }
  claim if is_last and is_program(bytes) { result is not none }
  claim never panics except ["deep recursion"]
  claim terminates

  tape = try tidied_tape(bytes)
  if not is_last and not tape.ends_with_command() { return none }
  spec rewritten = tape.sheet().listing()
  packed = pack(tape)
  proof likeness_carries(listing_of(bytes), rewritten, listing_of(packed))
  packed
}
