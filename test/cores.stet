// Tests run parallel loops on one thread. This tidies a million of an editor's instructions on all
// the cores, and compares the result with the plain tidier's and the one with origins.

import tidier
import /bench/editor { naive_program }
import /src/bytecode/program
import /src/plain/slider

fn main() -> u8 {
  bytes = tidier.assemble(naive_program(0, 1_000_000))
  plain = slider.tidy(program.decode(bytes)).encode()
  if tidier.tidy(bytes) == plain and tidier.tidy_with_origins(bytes).bytes == plain { return 0 }
  Log.line("the tidiers disagree")
  1
}
