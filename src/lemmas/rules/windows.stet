// Says where on a tape the rules of rules.stet match. The shortcuts in stops.stet and roles.stet
// are proved against this, so a new rule fails to prove until they know of it.

import ../../bytecode/instruction { Instruction }
import ../../definitions/meaning { instruction_for }
import ../../fast/opcodes
import ../../plain/rules { Rewrite, Window, rewrite_for }
import ../progress { are_neighbors }
import ../sheet { Sheet }

// Whether a rule matches an instruction and the next, which it may only see as a label.
pub spec fn pair_matches(sheet: Sheet, before: Int, last: Int) -> Bool {
  are_neighbors(sheet, before, last) and matches(sheet.item(before), seen_at(sheet, last), :forward)
}

// The same, for a rule that needs all three.
pub spec fn triple_matches(sheet: Sheet, first: Int, before: Int, last: Int) -> Bool {
  are_neighbors(sheet, first, before)
    and are_neighbors(sheet, before, last)
    and not sheet.is_label(before)
    and matches(sheet.item(first), sheet.item(before), seen_at(sheet, last))
    and not matches(sheet.item(first), sheet.item(before), :forward)
}

// The same, for one that needs four.
pub spec fn quadruple_matches(
  sheet: Sheet,
  first: Int,
  second: Int,
  third: Int,
  last: Int,
) -> Bool {
  are_neighbors(sheet, first, second)
    and are_neighbors(sheet, second, third)
    and are_neighbors(sheet, third, last)
    and needs_four(
      (sheet.item(first), seen_at(sheet, second), seen_at(sheet, third), seen_at(sheet, last))
    )
}

spec fn seen_at(sheet: Sheet, at: Int) -> Instruction {
  if sheet.is_label(at) { :label(u32.wrap(at)) } else { sheet.item(at) }
}

spec fn matches(first: Instruction, second: Instruction, third: Instruction) -> Bool {
  rewrite_of(first, second, third) is not none
}

spec fn rewrite_of(first: Instruction, second: Instruction, third: Instruction) -> Rewrite? {
  rewrite_for((first, second, third, :forward))
}

spec fn needs_four(window: Window) -> Bool {
  rewrite_for(window) is not none and not matches(window.0, window.1, window.2)
}

// Those three cover every match: a rule for a pair or a triple wins whatever follows it, and no
// rule starts at a label or looks past one.
pub proof fn windows_read_backward(window: Window) {
  spec (first, second, third) = (window.0, window.1, window.2)
  claim if matches(first, second, :forward) or second is :label(_) {
    rewrite_for(window) == rewrite_of(first, second, :forward)
  }

  claim if matches(first, second, third) or third is :label(_) {
    rewrite_for(window) == rewrite_of(first, second, third)
  }

  claim if first is :label(_) { rewrite_for(window) is none }
}

// No rule takes or looks past a move, a turn or a pen change, except to drop one that follows a
// jump. So a program may be cut after one that's left, and a tape may be padded with them.
pub proof fn commands_are_walls(opcode: u8, a: Instruction, b: Instruction, c: Instruction) {
  require opcodes.is_command(opcode)

  spec command = instruction_for(opcode, 0, 0, 0)
  claim rewrite_for((command, a, b, c)) is none
  claim (rewrite_for((a, command, b, c)) is not none) == (a is :jump(_))
  claim rewrite_for((a, b, command, c)) == rewrite_of(a, b, :forward)
  claim rewrite_for((a, b, c, command)) == rewrite_of(a, b, c)
}
