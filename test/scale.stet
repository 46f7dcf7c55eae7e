// Times the tidier on a million instructions, or as many as its argument says. Most of the shapes
// would take a careless design quadratic time, which at this size is many minutes.

import random
import tidier { Instruction }

type Shape =
  | editor_blocks
  | nested_sums
  | nested_shuffles
  | unused_sum
  | unused_dividend
  | nested_empty_ifs
  | forward_chain
  | backward_chain
  | shuffled_ring
  | branches_into_chain
  | backward_cascade
  | jumps_into_endless_loops

// Returns about `size` instructions, not counting labels, and how many bytes they should become.
fn program_of(shape: Shape, size: Size) -> (List<Instruction>, Int) {
  var code = List<Instruction>()
  half = u32(size / 2)
  match shape {
    :editor_blocks => {
      for block in 0..u32(size / 20) {
        (top, body, last, done) = (4 * block, 4 * block + 1, 4 * block + 2, 4 * block + 3)
        code.extend([
          :push(1),
          :push(2),
          :add,
          :label(top),
          :dup,
          :jump_if_not_zero(body),
          :jump(done),
        ])
        code.extend([
          :label(body),
          :push(360),
          :push(5),
          :divide,
          :swap,
          :swap,
          :turn,
          :push(9),
          :forward,
        ])
        code.extend([
          :push(1),
          :subtract,
          :jump(last),
          :label(last),
          :jump(top),
          :label(done),
          :drop,
          :pen_down,
        ])
      }

      (code, size / 20 * 24)
    }

    :nested_sums => {
      code.grow_by(half + 1, :push(0))
      code.grow_by(half, :add)
      (code, 2)
    }

    :nested_shuffles => {
      code.grow_by(half, :over)
      code.grow_by(half, :drop)
      (code, 0)
    }

    :unused_sum => {
      code.grow_by(half, :load(0))
      code.grow_by(half, :add)
      code.push(:drop)
      (code, 1)  // One number was already on the stack.
    }

    :unused_dividend => {
      code.extend([:push(4), :load(0)])
      for _ in 0..size / 3 { code.extend([:load(1), :add, :negate]) }
      code.extend([:swap, :divide, :drop])
      (code, 0)
    }

    // Each `if` is only empty once the condition of the one inside it has gone.
    :nested_empty_ifs => {
      depth = u32(size / 6)
      for label in 0..depth {
        code.extend([:load(0), :push(2), :remainder, :load(1), :less, :jump_if_zero(label)])
      }

      for label in reverse 0..depth { code.push(:label(label)) }
      (code, 0)
    }

    :forward_chain => {
      for label in 0..half { code.extend([:label(label), :jump(label + 1), :turn]) }
      code.push(:label(half))
      (code, 0)
    }

    :backward_chain => {
      code.extend([:jump(half), :label(0), :jump(half + 1)])
      for label in 1..=half { code.extend([:turn, :label(label), :jump(label - 1)]) }
      code.push(:label(half + 1))
      (code, 0)
    }

    :shuffled_ring => {
      var order = List.filled_by(size, label => u32(label)), rng = random.new(1)
      rng.shuffle(edit order)
      for label in order { code.extend([:label(label), :jump((label + 1) % u32(size))]) }
      (code, 5)
    }

    :branches_into_chain => {
      for label in 0..half { code.push(:jump_if_zero(label)) }
      code.push(:turn)
      for label in 0..half { code.extend([:label(label), :jump(label + 1)]) }
      code.push(:label(half))
      (code, 5 * Int(half) + 1)
    }

    // Each branch can be decided only when the one after it has gone, and taken its label along.
    :backward_cascade => {
      for label in 0..half {
        code.extend([:push(1), :label(label + 1), :jump_if_zero(label)])
      }

      code.insert(0, :label(0))
      (code, 0)
    }

    // Many jumps are threaded to the first of a row of jumps that each go to themselves.
    :jumps_into_endless_loops => {
      third = u32(size / 3)
      for label in third..2 * third { code.push(:jump_if_zero(label)) }
      for label in 0..third { code.extend([:label(label), :jump(label)]) }
      for label in third..2 * third { code.extend([:label(label), :jump(0)]) }
      (code, 10 * Int(third) - 4)  // The last conditional branch becomes a drop.
    }
  }
}

fn is_tidied_in_time(shape: Shape, size: Size) -> Bool {
  // The aim is a second for a million. This leaves room for a slow or busy machine.
  limit = 1s + 5us * size
  (code, expected_size) = program_of(shape, size)
  before = tidier.assemble(code)
  start = Clock.monotonic()
  after = tidier.tidy(before)
  time = Clock.monotonic() - start
  Console.print("{shape}: {before.size} bytes became {after.size} in {time.ms()} ms")

  is_same = tidier.run(before, 10 * size).lines == tidier.run(after, 10 * size).lines
  if is_same and after.size == expected_size and time <= limit {
    return has_origins_in_time(before, after, limit)
  }

  Log.line("{shape} should draw the same lines in {expected_size} bytes, within {limit}")
  false
}

// Tidies with origins, and then looks up every position both ways, in a random order.
fn has_origins_in_time(before: [u8], after: [u8], limit: Duration) -> Bool {
  var order = List.filled_by(before.size + 1, at => at), rng = random.new(2)
  rng.shuffle(edit order)
  start = Clock.monotonic()
  tidied = tidier.tidy_with_origins(before)
  middle = Clock.monotonic()
  origins = order.count(at => tidied.origin_of(at) is not none)
  positions = order.count(at => tidied.position_of(at) is not none)
  (tidying, looking) = (middle - start, Clock.monotonic() - middle)
  Console.print("  {origins} origins in {tidying.ms()} ms, looked up in {looking.ms()} ms")

  count = tidier.disassemble(after).count(each => each is not :label(_)) + 1
  if tidied.bytes == after
      and origins == count
      and positions == count
      and max(tidying, looking) <= limit {
    return true
  }

  Log.line("the same bytes should have {count} origins, found and looked up within {limit}")
  false
}

fn main() -> u8 {
  size = if Env.args() is [count] {
    count.to_int() else panic("the size is a number")
  } else {
    1_000_000
  }

  // A smaller program goes first, so that quadratic time fails in seconds.
  var failures = 0
  for shape in Shape.all {
    if not (is_tidied_in_time(shape, size / 20) and is_tidied_in_time(shape, size)) {
      failures += 1
    }
  }

  if failures == 0 { 0 } else { 1 }
}
