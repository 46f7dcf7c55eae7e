// Tidies the largest program with origins, and traces a run across all of it. It takes about 15 GB
// of memory, so the gate doesn't run it.

import tidier

const max_size = (1 << 31) - 1

// push 258, drop.
const filler: List<u8> = [0x02, 2, 1, 0x11]

// push 20, push 30, add, forward, divide.
const ending: List<u8> = [0x01, 20, 0x01, 30, 0x20, 0x30, 0x23]

fn main() -> u8 {
  var bytes = filler.repeat(max_size / filler.size + 1)
  bytes.truncate(max_size - ending.size)
  bytes.extend(ending)
  trace = tidier.run_traced(bytes, max_size)
  if trace.moves != [max_size - 2] or trace.stopped_at != max_size - 1 {
    Log.line("the largest program was traced wrongly")
    return 1
  }

  tidied = tidier.tidy_with_origins(bytes)
  pairs = [(0, max_size - 3), (2, max_size - 2), (3, max_size - 1), (4, max_size)]
  are_found =
    pairs.all(((at, origin)) => tidied.origin_of(at) == origin and tidied.position_of(origin) == at)
  if are_found and tidied.bytes == [0x01, 50, 0x30, 0x23] { return 0 }
  Log.line("the largest program has the wrong origins")
  1
}
