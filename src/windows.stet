// Says where on a tape the rules of rules.stet match. The shortcuts in stops.stet and roles.stet
// are proved against this, so a new rule fails to prove until they know of it.

import ./instruction { Instruction }
import ./meaning { instruction_for }
import ./opcodes
import ./progress { are_neighbors }
import ./rules { rewrite_for }
import ./sheet { Sheet }

// Whether a rule matches an instruction and the next, which it may only see as a label.
pub spec fn pair_matches(sheet: Sheet, before: Int, last: Int) -> Bool {
  are_neighbors(sheet, before, last) and matches(sheet.item(before), seen_at(sheet, last), :forward)
}

// The same, for a rule that needs all three.
pub spec fn triple_matches(sheet: Sheet, first: Int, before: Int, last: Int) -> Bool {
  are_neighbors(sheet, first, before)
    and are_neighbors(sheet, before, last)
    and not sheet.is_label(before)
    and matches(sheet.item(first), sheet.item(before), seen_at(sheet, last))
    and not matches(sheet.item(first), sheet.item(before), :forward)
}

spec fn seen_at(sheet: Sheet, at: Int) -> Instruction {
  if sheet.is_label(at) { :label(u32.wrap(at)) } else { sheet.item(at) }
}

spec fn matches(first: Instruction, second: Instruction, third: Instruction) -> Bool {
  rewrite_for((first, second, third, :forward)) is not none
}

// Those two cover every match: a rule for a pair wins whatever follows it, and no rule starts at a
// label or looks past one.
pub proof fn windows_read_backward(first: Instruction, second: Instruction, third: Instruction) {
  claim if matches(first, second, :forward) or second is :label(_) {
    rewrite_for((first, second, third, :forward))
      == rewrite_for((first, second, :forward, :forward))
  }

  claim if first is :label(_) { not matches(first, second, third) }
}

// No rule takes or looks past a move, a turn or a pen change, except to drop one that follows a
// jump. So a program may be cut after one that's left, and a tape may be padded with them.
pub proof fn commands_are_walls(opcode: u8, other: Instruction, another: Instruction) {
  require opcodes.is_command(opcode)

  spec command = instruction_for(opcode, 0, 0, 0)
  claim not matches(command, other, another)
  claim matches(other, command, another) == (other is :jump(_))
  claim rewrite_for((other, another, command, :forward))
    == rewrite_for((other, another, :forward, :forward))
}
