// What has to be true of tidying any program, with a check for each promise. NOTES.md has the
// rules.

import tidier { Instruction, Tidied, assemble, disassemble, run, tidy, tidy_with_origins }
import ./blame { expect_no_missed_pause, expect_true_origins, starts_of }
import ./slow_tidier { slow_tidy }

pub fn expect_tidied_well(before: [u8]) {
  (after, tidied) = (tidy(before), tidy_with_origins(before))
  expect_same_drawing(before, after)
  expect_no_longer(before, after)
  expect_nothing_left_to_tidy(after)
  expect_same_bytes_with_origins(after, tidied)
  expect_true_origins(before, tidied)
  expect_no_missed_pause(before, tidied)
  expect_slow_tidiers_answer(before, tidied)
}

// Both draw the same lines and end the same way, and the tidied program takes no more steps.
fn expect_same_drawing(before: [u8], after: [u8]) {
  original = run(before, 300)
  tidied = run(after, 300)
  if original.ending != :out_of_steps {
    expect tidied.lines == original.lines and tidied.ending == original.ending
    expect tidied.steps <= original.steps
    return
  }

  // The tidied program is at least as far along, and the original catches up if it's given time.
  expect tidied.lines.first_items(original.lines.size) == original.lines
  var budget = 300, later = original
  while later.ending == :out_of_steps
      and (later.lines.size < tidied.lines.size or tidied.ending != :out_of_steps) {
    budget *= 2
    expect budget <= 600 * before.size
    later = run(before, budget)
  }

  if tidied.ending == :out_of_steps {
    expect later.lines.first_items(tidied.lines.size) == tidied.lines
  } else {
    expect later.lines == tidied.lines and later.ending == tidied.ending
  }
}

fn expect_no_longer(before: [u8], after: [u8]) { expect after.size <= before.size }

// A second call changes nothing, and so each instruction is its own origin.
fn expect_nothing_left_to_tidy(after: [u8]) {
  expect tidy(after) == after
  again = tidy_with_origins(after)
  expect starts_of(after).all(at => again.origin_of(at) == at)
}

fn expect_same_bytes_with_origins(after: [u8], tidied: Tidied) { expect tidied.bytes == after }

// The slow tidier makes the same instructions, and each comes from the same one of the original.
fn expect_slow_tidiers_answer(before: [u8], tidied: Tidied) {
  original = disassemble(before)
  (expected, sources) = slow_tidy(original)
  expect tidied.bytes == assemble(expected)

  (old_starts, new_starts) = (starts_of(before), starts_of(tidied.bytes))
  for i, instruction in expected {
    if instruction is :label(_) { continue }
    origin = old_starts[instructions_before(original, sources[i])]
    expect tidied.origin_of(new_starts[instructions_before(expected, i)]) == origin
  }
}

fn instructions_before(code: [Instruction], index: Int) -> Size {
  code[..index].count(each => each is not :label(_))
}
