// Times the tidier on an editor's programs: one of a million instructions, a thousand of 50 to
// 2,000, and a thousand of a single block. Its argument is the number of rounds.

import random
import tidier
import ./editor { naive_program }

fn main() {
  rounds = if Env.args() is [count] { count.to_int() else panic("it's a number") } else { 300 }
  var rng = random.new(0)
  time("large", [tidier.assemble(naive_program(0, 1_000_000))], rounds)
  time("small", thousand_programs(() => rng.between(50, 2000)), rounds)
  time("tiny", thousand_programs(() => 1), rounds)
}

fn thousand_programs(next_size: fn() -> Size) -> List<List<u8>> {
  List.filled_by(1000, i => tidier.assemble(naive_program(i + 1, next_size())))
}

fn time(name: Str, programs: [List<u8>], rounds: Size) {
  var times = List<Duration>(), bytes_left = 0
  for _ in 0..rounds {
    start = Clock.monotonic()
    for program in programs { bytes_left += tidier.tidy(program).size }
    times.push(Clock.monotonic() - start)
  }

  times.sort()
  before = programs.sum(program => instruction_count(program))
  after = programs.sum(program => instruction_count(tidier.tidy(program)))
  Console.print("{name}: {before} instructions became {after}, in {bytes_left / rounds} bytes")
  Console.print("  median {times[rounds / 2].micros()} us, best {times[0].micros()} us")
}

fn instruction_count(program: [u8]) -> Size {
  tidier.disassemble(program).count(each => each is not :label(_))
}
