// The rules of NOTES.md, tried on many programs that nobody chose.

import random { Rng }
import tidier { Instruction, assemble, tidy, tidy_with_origins }
import /bench/editor { naive_program }
import ./helpers/blame { starts_of }
import ./helpers/promises { expect_tidied_well }
import ./helpers/samples { commands, numbers, operators, shuffles }

// These programs are run, so they have every command. The variables are those that `observed`
// draws.
const simple: List<Instruction> =
  shuffles + operators + commands + [Instruction.load(0), :load(1), :store(0), :store(1)]

// Each program has its own mix of instructions, so that some are nearly all jumps or shuffles.
fn random_program(edit rng: Rng, max_size: Size) -> List<Instruction> {
  favorites = rng.sample(simple, rng.between(1, simple.size)) + [Instruction.forward]
  label_count = rng.between(1, 1 + max_size / 4)
  branch_share = rng.float() * 0.6
  var code = List<Instruction>()
  for _ in 0..rng.below(max_size) {
    if rng.chance(branch_share) {
      label = u32(rng.below(label_count))
      branches: [Instruction; 3] = [:jump(label), :jump_if_zero(label), :jump_if_not_zero(label)]
      code.push(branches[rng.below(3)])
    } else if rng.chance(0.35) {
      code.push(:push(numbers[rng.below(numbers.size)]))
    } else {
      code.push(favorites[rng.below(favorites.size)])
    }
  }

  for label in 0..label_count { code.insert(rng.below(code.size + 1), :label(u32(label))) }
  code
}

// Gives some code different numbers to work on, and then draws what it has left of them.
fn observed(code: [Instruction]) -> List<Instruction> {
  before: List<Instruction> = [
    :push(11),
    :store(0),
    :push(-13),
    :store(1),
    :push(17),
    :push(5),
    :push(-3),
    :pen_down,
  ]

  after: List<Instruction> = [
    :pen_down,
    :forward,
    :forward,
    :forward,
    :forward,
    :load(0),
    :forward,
    :load(1),
    :forward,
  ]

  before + code + after
}

test "random programs" {
  set_time_limit(120s)
  (max_size, count) = each((8, 3000), (25, 3000), (120, 300))
  var rng = random.new(max_size)
  for _ in 0..count {
    code = random_program(edit rng, max_size)
    expect_tidied_well(assemble(code))
    expect_tidied_well(assemble(observed(code)))
  }
}

test "a random program from any seed" (seed: u64) {
  var rng = random.new(seed)
  expect_tidied_well(assemble(observed(random_program(edit rng, 40))))
}

test "an editor's programs" {
  set_time_limit(120s)
  for seed in 0..100 { expect_tidied_well(assemble(naive_program(seed, 100))) }
}

test "every window of straight code" {
  set_time_limit(120s)
  all = simple + [0, 1, -7, -32768].map(number => Instruction.push(i32(number)))
  for a in all {
    for b in all {
      for c in all { expect_tidied_well(assemble(observed([a, b, c]))) }
    }
  }
}

test "a swapped division that's dropped, after any three instructions" {
  set_time_limit(120s)
  all = shuffles + operators + [Instruction.forward, :load(0), :push(0), :push(-7)]
  for a in all {
    for b in all {
      for c in all {
        expect_tidied_well(assemble(observed([a, b, c, :swap, :divide, :drop])))
      }
    }
  }
}

// Returns code that works out one number. Its first `from_stack` operands are already on the stack.
// A divisor is never zero. It's pushed after its dividend, or else first and swapped into place.
fn random_calculation(edit rng: Rng, from_stack: Size, may_divide: Bool) -> List<Instruction> {
  decreases Int(may_divide)

  binary: [Instruction; 5] = [:add, :subtract, :multiply, :less, :equal]
  var code: List<Instruction> = [:load(0)], depth = from_stack + 1
  while depth > 1 or rng.chance(0.7) {
    number = numbers[rng.below(numbers.size)]
    division: Instruction = if rng.chance(0.5) { :divide } else { :remainder }
    match rng.below(10) {
      0 => code.push(if rng.chance(0.5) { :negate } else { :is_zero })
      1 if may_divide and number != 0 => code.extend([:push(number), division])
      2 if may_divide and number != 0 => {
        code.push(:push(number))
        code.extend(random_calculation(edit rng, 0, may_divide: false))
        code.extend([:swap, division])
        depth += 1
      }

      3..=7 if depth > 1 => {
        code.push(binary[rng.below(binary.size)])
        depth -= 1
      }

      else => {
        code.push(if rng.chance(0.5) { :push(number) } else { :load(1) })
        depth += 1
      }
    }
  }

  code
}

// The answer here comes from NOTES.md's words, and not from the table of rules.
test "a dropped calculation leaves just a drop for each number that was already on the stack" {
  set_time_limit(120s)
  (from_stack, ending) = (each(0..4), each(0..3))
  endings: List<List<Instruction>> = [
    [:drop],
    [:jump_if_zero(0), :label(0)],
    [:jump_if_not_zero(0), :jump(1), :label(0), :label(1)],
  ]

  var rng = random.new(3 * from_stack + ending)
  for _ in 0..100 {
    calculation = random_calculation(edit rng, from_stack, may_divide: true)
    bytes = assemble(calculation + endings[ending])
    tidied = tidy_with_origins(bytes)
    expect tidied.bytes == assemble([:drop]).repeat(from_stack) and tidied.bytes == tidy(bytes)
    for at in 0..from_stack {
      origin = tidied.origin_of(at) else panic("each drop has an origin")
      if at == from_stack - 1 {
        expect origin == assemble(calculation).size
      } else {
        expect starts_of(bytes).has(origin) and 0x20 <= bytes[origin] <= 0x28
      }
    }

    expect_tidied_well(assemble(observed(calculation + endings[ending])))
  }
}

// Says whether bytes are a program, from README.md's table and with none of the package's code.
fn is_program(bytes: [u8]) -> Bool {
  var starts = [bytes.size] + List<Int>(), targets = List<Int>(), at = 0
  while at < bytes.size {
    size = match bytes[at] {
      0x01 | 0x04 | 0x05 => 2
      0x02 => 3
      0x03 | 0x40..=0x42 => 5
      0x10..=0x13 | 0x20..=0x28 | 0x30..=0x33 => 1
      else => return false
    }

    if at + size > bytes.size { return false }
    if bytes[at] >= 0x40 { targets.push(at + size + i32.wrap(bytes.load_le32(at + 1))) }
    starts.push(at)
    at += size
  }

  targets.all(target => starts.has(target))
}

test "a damaged program is refused, unless it's still a program" {
  set_time_limit(120s)
  var rng = random.new(1), refused = 0
  for _ in 0..5000 {
    var bytes = assemble(observed(random_program(edit rng, 30)))
    at = rng.below(bytes.size)
    match rng.below(3) {
      0 => bytes.truncate(at)
      1 => _ = bytes.remove(at)
      else => bytes[at] +%= u8.wrap(rng.between(-3, 3))
    }

    if is_program(bytes) {
      expect_tidied_well(bytes)
    } else {
      expect tidy(bytes) fails _
      refused += 1
    }
  }

  expect 1000 < refused < 4000
}
