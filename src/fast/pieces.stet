// Finds where a long program can be cut into pieces that are programs themselves. Those can be
// tidied on several cores, each in a little memory that stays in its cache.
//
// A cut comes just after a move, a turn or a pen change, which no rule looks past, at a spot that
// no branch crosses or lands on from behind.

import parallel
import ./blocks { block_size, has_position, positions_in }
import ./labels { written_target }
import ./opcodes
import ./scanner { scan }

// Returns the bounds of the pieces, from 0 to the program's size. There's at most one cut in each
// stretch. They're only proposals, since each stretch is decoded from a guess at where it starts.
pub fn propose_bounds(bytes: [u8], stretch_size: Size) -> List<Size> {
  require stretch_size > 0, stretch_size % block_size == 0, stretch_size <= 1 << 30

  claim result.size >= 2 and result[0] == 0 and result[result.size - 1] == bytes.size
  claim every i in 1..result.size { result[i - 1] <= result[i] <= bytes.size }
  claim never panics
  claim terminates

  surveys = parallel.filled_by(
    bytes.size.ceil_div(stretch_size),
    i => survey(bytes, i * stretch_size, min((i + 1) * stretch_size, bytes.size)),
  )

  var bounds: List<Size> = [0], reached = 0
  for stretch, found in surveys {
    invariant 1 <= bounds.size <= stretch + 1 and bounds[0] == 0
    invariant every i in 1..bounds.size {
      bounds[i - 1] <= bounds[i] <= min(stretch * stretch_size, bytes.size)
    }

    prove if found.cut is some(cut) { stretch * stretch_size < cut <= (stretch + 1) * stretch_size }
    while bounds.size > 1 and bounds[bounds.size - 1] > found.lowest_target { bounds.pop() }
    if found.cut is some(cut) and reached < cut < bytes.size { bounds.push(cut) }
    reached = max(reached, found.highest_target)
  }

  bounds.push(bytes.size)
  bounds
}

// How far a stretch's branches reach, and a cut that none of them crosses.
data Survey { lowest_target: Int, highest_target: Int, cut: Size? }

fn survey(bytes: [u8], start: Size, end: Size) -> Survey {
  require start <= end <= bytes.size, end - start <= 1 << 30

  claim if result.cut is some(cut) { start < cut <= end }
  claim never panics
  claim terminates

  // Decoding that starts inside an instruction nearly always falls into step within a block.
  base = max(start - block_size, 0)
  var code = List<u8>()
  code.reserve_exact(end - base + 2 * block_size)
  code.extend(bytes[base..].first_items(end - base + block_size))
  code.grow_by(block_size, opcodes.dup)
  found = scan(code)
  branches = positions_in(found.branches).into_filtered(at => start <= base + at < end)

  // For each branch, the lowest spot that it or a later one is at or goes to.
  var floors = List.filled(branches.size + 1, end - base)
  for i, branch in reverse branches {
    invariant floors.size == branches.size + 1
      and every floor in floors { -(1 << 31) <= floor <= end - base }

    floors[i] = min(floors[i + 1], min(Int(branch), written_target(code, branch)))
  }

  // The other stretches' branches are least likely to reach the middle, so the search starts there.
  var reached = (start + end) / 2 - base, cut: Size? = none
  for i, floor in floors {
    invariant start - base <= reached < 1 << 33 and (cut is not some(spot) or start < spot <= end)

    while cut is none and reached < floor {
      invariant start - base <= reached < 1 << 33 and (cut is not some(spot) or start < spot <= end)

      if has_position(found.starts, reached) and opcodes.is_command(code[reached]) {
        cut = base + reached + 1
      }

      reached += 1
    }

    if branches.get(i) is some(branch) {
      reached = max(reached, max(Int(branch), written_target(code, branch)))
    }
  }

  Survey { lowest_target: base + floors[0], highest_target: base + reached, cut }
}
