// Tests run parallel loops on one thread. This tidies a million of an editor's instructions on all
// the cores, and compares the result with the plain tidier's.

import tidier
import /bench/editor { naive_program }
import /src/program
import /src/slider

fn main() -> u8 {
  bytes = tidier.assemble(naive_program(0, 1_000_000))
  if tidier.tidy(bytes) == slider.tidy(program.decode(bytes)).encode() { return 0 }
  Log.line("the fast and plain tidiers disagree")
  1
}
