// Looks for a program that takes more than linear time, among shapes that nobody chose. Each is a
// few rows, and each row repeats a short phrase whose branches follow a pattern.

import random { Rng }
import tidier { Instruction }

const shape_count = 1500
const repeats = 4000

// The slowest shapes take about a tenth of this, and a quadratic one takes several times as much.
const time_per_instruction = 3us

const branches: List<Instruction> = [:jump(0), :jump(0), :jump_if_zero(0)]

const others: List<Instruction> = [
  :push(0),
  :push(1),
  :load(1),
  :dup,
  :drop,
  :swap,
  :over,
  :add,
  :negate,
  :is_zero,
  :forward,
]

// Which of a row's phrases a branch goes to, given which phrase of its own row it's in.
type Pattern = same | previous | next | first | last | mirrored | halved

fn Pattern.phrase_for(self, phrase: Size) -> Int {
  match self {
    :same => phrase
    :previous => max(phrase - 1, 0)
    :next => min(phrase + 1, repeats - 1)
    :first => 0
    :last => repeats - 1
    :mirrored => repeats - 1 - phrase
    :halved => phrase / 2
  }
}

// An instruction of a phrase, and where it goes if it's a branch.
data Step { instruction: Instruction, to_row: Size, pattern: Pattern, to_step: Size }

fn random_step(edit rng: Rng, row: Size, phrase_sizes: [Int]) -> Step {
  choices = if rng.chance(0.75) { branches[..] } else { others[..] }
  to_row = if rng.chance(0.4) { row } else { rng.below(phrase_sizes.size) }
  Step {
    instruction: choices[rng.below(choices.size)],
    to_row,
    pattern: if rng.chance(0.2) { :same } else { Pattern.all[rng.below(Pattern.all.size)] },
    to_step: rng.below(phrase_sizes[to_row]),
  }
}

// Returns a program, and how many instructions it has. Each of those is labeled with its number.
fn program_of(seed: Int) -> (List<u8>, Size) {
  var rng = random.new(seed), code = List<Instruction>(), count: Size = 0
  phrase_sizes = List.filled_by(rng.between(1, 4), _ => rng.between(1, rng.between(1, 4)))
  for row, size in phrase_sizes {
    steps = List.filled_by(size, _ => random_step(edit rng, row, phrase_sizes))
    for phrase in 0..repeats {
      for step in steps {
        row_start = repeats * phrase_sizes[..step.to_row].sum()
        phrase_start = row_start + step.pattern.phrase_for(phrase) * phrase_sizes[step.to_row]
        code.push(:label(u32(count)))
        code.push(step.instruction.with_target(u32(phrase_start + step.to_step)))
        count += 1
      }
    }
  }

  (tidier.assemble(code), count)
}

// A busy machine can make any one call slow, so this has several tries.
fn is_tidied_within(
  bytes: [u8],
  limit: Duration,
  tidy: fn() -> List<u8> fails tidier.Invalid,
) -> Bool {
  for _ in 0..10 {
    start = Clock.monotonic()
    tidied = tidy()
    if Clock.monotonic() - start <= limit and tidied.size <= bytes.size { return true }
  }

  false
}

fn main() -> u8 {
  for seed in 0..shape_count {
    (bytes, count) = program_of(seed)
    limit = 20ms + time_per_instruction * count
    if not is_tidied_within(bytes, limit, () => tidier.tidy(bytes))
        or not is_tidied_within(bytes, limit, () => tidier.tidy_with_origins(bytes).bytes) {
      Log.line("shape {seed} has {count} instructions, and should be tidied within {limit}")
      return 1
    }
  }

  0
}
