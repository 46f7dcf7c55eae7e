// The fast tidier has to give just the plain one's answers. The order of rewrites can change those,
// so these programs are crowded with rules that overlap, and long enough to cross several blocks.

import random { Rng }
import ./bench/editor { naive_program }
import ./tests/helpers/samples { numbers, operators, shuffles }

// No rule tells one command from another, and more of them would only thin out the rules. The
// variables are 1 and 2 because those bytes look like the opcodes of pushes.
const crowding: List<Instruction> =
  shuffles + operators + [Instruction.forward, :load(1), :load(2), :store(1), :store(2)]

const phrase_kinds = 15

fn crowded_program(edit rng: Rng, max_phrases: Size) -> List<u8> {
  favorites = rng.sample(crowding, rng.between(1, 8))
  weights = List.filled_by(phrase_kinds, _ => 0.001 + rng.float().powi(3))
  shared_labels = rng.between(1, 1 + max_phrases / 4)
  var code = List.filled(rng.below(64), Instruction.pen_up)
  for phrase in 0..rng.between(1, max_phrases) {
    far = u32(rng.below(shared_labels))
    near = u32(shared_labels + phrase)
    push = Instruction.push(numbers[rng.below(numbers.size)])
    favorite = favorites[rng.below(favorites.size)]
    jump_if: Instruction = if rng.chance(0.5) { :jump_if_zero(far) } else { :jump_if_not_zero(far) }
    match rng.weighted(weights) else panic("some weight is positive") {
      0 | 1 => code.push(push)
      2 | 3 | 4 => code.push(favorite)
      5 => code.extend([favorite, favorite])
      6 => code.extend([push, favorite])
      7 => code.push(:jump(far))
      8 => code.push(jump_if)
      9 => code.extend([push, jump_if])
      10 => code.extend([:jump(near), :label(near)])
      11 => if rng.chance(0.2) { code.extend(long_hole(edit rng)) }
      12 => code.extend([:swap, if rng.chance(0.5) { :divide } else { :remainder }])
      13 => code.extend([favorite, :swap, :divide, :drop])
      else => code.extend([jump_if.with_target(near), :jump(far), :label(near)])
    }
  }

  for label in 0..shared_labels {
    code.insert(rng.between(code.count(each => each == :pen_up), code.size), :label(u32(label)))
  }

  widened(edit rng, assemble(code))
}

// These cancel, and can leave whole blocks empty in the middle of a window.
fn long_hole(edit rng: Rng) -> List<Instruction> {
  pair: [Instruction; 2] = if rng.chance(0.2) { [:swap, :swap] } else { [:push(300), :drop] }
  pair.repeat(rng.below(40))
}

// Gives some of the wide pushes a value that doesn't need the width, as `assemble` never does.
fn widened(edit rng: Rng, take bytes: List<u8>) -> List<u8> {
  var at = 0
  while at < bytes.size {
    (decoded, size) = instruction.read(bytes, at)
    if decoded is :push(_) and rng.chance(0.3) {
      value = u32.wrap(numbers[rng.below(numbers.size)])
      bytes[at + 1..at + size].copy_from(value.le_bytes()[..size - 1])
    }

    at += size
  }

  bytes
}

// With origins there's no sweep, so the window has to find every rewrite by itself.
fn expect_plain_answer(bytes: [u8], answer: List<u8>?) {
  expected = plain_tidy(bytes)
  expect answer == expected and tidy_with_origins(bytes).bytes == expected
}

test "crowded programs" {
  set_time_limit(120s)
  (max_phrases, count) = each((8, 3000), (30, 2000), (300, 200))
  var rng = random.new(max_phrases)
  for _ in 0..count {
    bytes = crowded_program(edit rng, max_phrases)
    expect_plain_answer(bytes, tidy(bytes))
  }
}

test "a crowded program from any seed" (seed: u64) {
  var rng = random.new(seed)
  bytes = crowded_program(edit rng, 60)
  expect_plain_answer(bytes, tidy(bytes))
}

test "an editor's programs, at their real size" {
  bytes = assemble(naive_program(each(0..10), 2000))
  expect_plain_answer(bytes, tidy(bytes))
}

test "crowded programs in a row, cut into small pieces" {
  set_time_limit(120s)
  var rng = random.new(1)
  for _ in 0..500 {
    bytes = List.filled_by(6, _ => crowded_program(edit rng, 12)).flatten()
    expect fast.tidy(bytes, piece_size: 64) == plain_tidy(bytes)
  }
}

test "a damaged program gets the same answer, or the same refusal" {
  set_time_limit(120s)
  var rng = random.new(2)
  for _ in 0..2000 {
    var bytes = crowded_program(edit rng, 30) + [u8(0x30)]
    bytes[rng.below(bytes.size)] ^= u8(1) << rng.below(8)
    expected = plain_tidy(bytes) catch refusal {
      expect tidy(bytes) fails refusal
      expect tidy_with_origins(bytes) fails refusal
      continue
    }

    expect tidy(bytes) == expected and tidy_with_origins(bytes).bytes == expected
  }
}

test "an editor's program that's long enough to be cut" {
  bytes = assemble(naive_program(1, 50_000))
  expect_plain_answer(bytes, tidy(bytes))
}

// Every instruction, with the operands that a rule might tell apart. It's read from the decoder, so
// that a new opcode is tried too. There are three labels.
fn alphabet() -> List<Instruction> {
  var all: List<Instruction> = [:push(1), :push(300), :load(1), :label(1)]
  for opcode in 0..256 {
    (decoded, _) = instruction.read([u8(opcode), 0, 0, 0, 0], 0) catch _ { continue }
    for label in 0..3 { all.push_unique(decoded.with_target(u32(label))) }
  }

  all
}

// Puts label 0 before some code, label 1 after it unless it has that, and label 2 further on.
fn with_labels(code: [Instruction]) -> List<Instruction> {
  var all: List<Instruction> = [:label(0)]
  for each in code + [Instruction.label(1)] {
    if each is not :label(_) or not all.has(each) { all.push(each) }
  }

  all + [Instruction.turn, :jump_if_zero(1), :label(2)]
}

test "every window, across two blocks, and where it only forms after another rewrite" {
  set_time_limit(120s)

  // The sweeper leaves these to the window, which has to step back when they've gone.
  (first_gap, second_gap) = each((0, 0), (2, 0), (0, 2))
  all = alphabet()
  var count = 0
  for a in all {
    for b in all {
      for c in all {
        var code: List<Instruction> = [a]
        code.grow_by(first_gap, :negate)
        code.push(b)
        code.grow_by(second_gap, :negate)
        code.push(c)
        count += 1
        bytes = List.filled(57 + count % 7, u8(0x32)) + assemble(with_labels(code))
        expect_plain_answer(bytes, fast.tidy(bytes))
      }
    }
  }
}

test "a dropped division after a swap, with any two instructions before it or among it" {
  set_time_limit(120s)

  // Whichever neighbors are kept apart by a label, or by what the window has yet to cancel.
  spot = each(0..5)
  late_label: List<Instruction> = [:push(1), :jump_if_zero(3)]
  hindrances: List<List<Instruction>> = [[], [:negate, :negate], [:label(3)]]
  hindrance = hindrances[each(0..3)]
  all = alphabet()
  var count = 0
  for a in all {
    for b in all {
      before: List<Instruction> = [a, b, :swap, :divide, :drop]
      among: List<Instruction> = [:load(1), :add, a, :remainder, b]
      for code in [before, among] {
        hindered = code[..spot] + hindrance + code[spot..]
        labeled =
          with_labels(if hindered.has(:label(3)) { hindered + late_label } else { hindered })
        count += 1
        bytes = List.filled(55 + count % 9, u8(0x32)) + assemble(labeled)
        expect_plain_answer(bytes, fast.tidy(bytes))
      }
    }
  }
}

test "no window is lost to a cut, whatever it comes after" {
  set_time_limit(120s)
  straight = alphabet().filter(each => each.target() is none and each is not :label(_))
  for before in straight {
    for middle in straight {
      bytes = assemble(straight.flat_map(after => [before, middle, after, :store(2)].repeat(14)))
      expect fast.tidy(bytes, piece_size: 64) == plain_tidy(bytes)
    }
  }
}

test "a long program whose cuts are under a branch, or in unreachable code" {
  set_time_limit(120s)
  far = Instruction.label(0xffff_ffff)
  (first, last) =
    each((far, Instruction.jump_if_zero(0xffff_ffff)), (Instruction.jump(0xffff_ffff), far))
  body = naive_program(2, 10_000)
  moves = [Instruction.push(7), Instruction.forward].repeat(8000)
  endless: List<Instruction> = [:label(0xffff_fffe), :jump(0xffff_fffe)]
  bytes = assemble(moves + [first] + body + [last] + endless[..each(0, 2)] + moves)
  expect_plain_answer(bytes, tidy(bytes))
}
