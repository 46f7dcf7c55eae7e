// The fast tidier has to give just the plain one's answers. The order of rewrites can change those,
// so these programs are crowded with rules that overlap, and long enough to cross several blocks.

import random { Rng }
import ./bench/editor { naive_program }

const numbers: List<i32> = [
  0, 0, 0, 1, 1, -1, 2, 3, 5, 64, 65, 127, -128, 128, 256, 257, 32767, 32768, -32768, 65536,
  0x7fff_ffff, -0x8000_0000,
]

const simple: List<Instruction> = [
  :dup,
  :drop,
  :swap,
  :over,
  :add,
  :subtract,
  :multiply,
  :divide,
  :remainder,
  :less,
  :equal,
  :negate,
  :is_zero,
  :forward,
  :load(1),
  :load(2),
  :store(1),
  :store(2),
]

const phrase_kinds = 13

fn crowded_program(edit rng: Rng, max_phrases: Size) -> List<u8> {
  favorites = rng.sample(simple, rng.between(1, 8))
  weights = List.filled_by(phrase_kinds, _ => 0.001 + rng.float().powi(3))
  shared_labels = rng.between(1, 1 + max_phrases / 4)
  var code = List.filled(rng.below(64), Instruction.pen_up)
  for phrase in 0..rng.between(1, max_phrases) {
    far = u32(rng.below(shared_labels))
    near = u32(shared_labels + phrase)
    push = Instruction.push(numbers[rng.below(numbers.size)])
    favorite = favorites[rng.below(favorites.size)]
    jump_if: Instruction = if rng.chance(0.5) { :jump_if_zero(far) } else { :jump_if_not_zero(far) }
    match rng.weighted(weights) else panic("some weight is positive") {
      0 | 1 => code.push(push)
      2 | 3 | 4 => code.push(favorite)
      5 => code.extend([favorite, favorite])
      6 => code.extend([push, favorite])
      7 => code.push(:jump(far))
      8 => code.push(jump_if)
      9 => code.extend([push, jump_if])
      10 => code.extend([:jump(near), :label(near)])
      11 => if rng.chance(0.2) { code.extend(long_hole(edit rng)) }
      else => code.extend([jump_if.with_target(near), :jump(far), :label(near)])
    }
  }

  for label in 0..shared_labels {
    code.insert(rng.between(code.count(each => each == :pen_up), code.size), :label(u32(label)))
  }

  widened(edit rng, assemble(code))
}

// These cancel, and can leave whole blocks empty in the middle of a window.
fn long_hole(edit rng: Rng) -> List<Instruction> {
  pair: [Instruction; 2] = if rng.chance(0.2) { [:swap, :swap] } else { [:push(300), :drop] }
  pair.repeat(rng.below(40))
}

// Gives some of the wide pushes a value that doesn't need the width, as `assemble` never does.
fn widened(edit rng: Rng, take bytes: List<u8>) -> List<u8> {
  var at = 0
  while at < bytes.size {
    (decoded, size) = instruction.read(bytes, at)
    if decoded is :push(_) and rng.chance(0.3) {
      value = u32.wrap(numbers[rng.below(numbers.size)])
      bytes[at + 1..at + size].copy_from(value.le_bytes()[..size - 1])
    }

    at += size
  }

  bytes
}

test "crowded programs" {
  set_time_limit(120s)
  (max_phrases, count) = each((8, 3000), (30, 2000), (300, 200))
  var rng = random.new(max_phrases)
  for _ in 0..count {
    bytes = crowded_program(edit rng, max_phrases)
    expect tidy(bytes) == plain_tidy(bytes)
  }
}

test "a crowded program from any seed" (seed: u64) {
  var rng = random.new(seed)
  bytes = crowded_program(edit rng, 60)
  expect tidy(bytes) == plain_tidy(bytes)
}

test "an editor's programs, at their real size" {
  bytes = assemble(naive_program(each(0..10), 2000))
  expect tidy(bytes) == plain_tidy(bytes)
}

test "crowded programs in a row, cut into small pieces" {
  set_time_limit(120s)
  var rng = random.new(1)
  for _ in 0..500 {
    bytes = List.filled_by(6, _ => crowded_program(edit rng, 12)).flatten()
    expect fast.tidy(bytes, piece_size: 64) == plain_tidy(bytes)
  }
}

test "a damaged program gets the same answer, or the same refusal" {
  set_time_limit(120s)
  var rng = random.new(2)
  for _ in 0..2000 {
    var bytes = crowded_program(edit rng, 30) + [u8(0x30)]
    bytes[rng.below(bytes.size)] ^= u8(1) << rng.below(8)
    expected = plain_tidy(bytes) catch refusal {
      expect tidy(bytes) fails refusal
      continue
    }

    expect tidy(bytes) == expected
  }
}

test "an editor's program that's long enough to be cut" {
  bytes = assemble(naive_program(1, 50_000))
  expect tidy(bytes) == plain_tidy(bytes)
}
