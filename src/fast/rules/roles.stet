// Says from opcodes alone whether a rule might match a window, so that most windows that a rewrite
// has changed needn't be revisited.

part proofs/roles

import ../../lemmas/rules/windows { pair_matches, quadruple_matches, triple_matches }
import ../../lemmas/sheet { Sheet, lands_on_label }
import ../opcodes

// Whether a rule might end with these two opcodes.
pub inline fn might_end_rule(before: u8, last: u8) -> Bool {
  roles_by_opcode[before].second_last & roles_by_opcode[last].last != 0
}

// Whether a rule might take these three, or end with them.
pub inline fn might_fill_rule(first: u8, before: u8, last: u8) -> Bool {
  roles_by_opcode[first].third_last
      & roles_by_opcode[before].second_last
      & roles_by_opcode[last].last
    != 0
}

// Whether these are the middle two of a rule that takes four. No rule ends with them.
pub inline fn is_swapped_division(second: u8, third: u8) -> Bool {
  second == opcodes.swap and third is opcodes.divide | opcodes.remainder
}

// Those miss no rule of rules.stet, except the one for unreachable code. That's applied from its
// jump.
pub proof fn roles_cover_the_rules(sheet: Sheet, first: Int, before: Int, last: Int) {
  require sheet.is_sound()

  spec (a, b, c) = (sheet.byte(first), sheet.byte(before), sheet.byte(last))
  claim if pair_matches(sheet, before, last)
      and (sheet.opcode(before) != opcodes.jump or sheet.is_label(last)) {
    might_end_rule(b, c)
  }

  claim if triple_matches(sheet, first, before, last) {
    might_end_rule(b, c) and might_fill_rule(a, b, c) and not is_swapped_division(b, c)
  }

  table_is_right(a)
  table_is_right(b)
  table_is_right(c)
  if triple_matches(sheet, first, before, last) { triple_shares_rule(sheet, first, before, last) }
}

// Nor do they miss a rule that takes four, whichever two of those have become neighbors.
pub proof fn roles_cover_long_rules(sheet: Sheet, first: Int, second: Int, third: Int, last: Int) {
  require sheet.is_sound(), quadruple_matches(sheet, first, second, third, last)

  spec (b, c, d) = (sheet.byte(second), sheet.byte(third), sheet.byte(last))
  claim is_swapped_division(b, c) and might_end_rule(c, d)
  claim might_fill_rule(b, c, d) and not is_swapped_division(c, d)

  table_is_right(b)
  table_is_right(c)
  table_is_right(d)
}

// A set of rules, which are grouped by their last instruction.
type Rules = u8

const at_operator: Rules = 1
const at_unary: Rules = 2
const at_store: Rules = 4
const at_swap: Rules = 8
const at_drop: Rules = 16
const at_conditional: Rules = 32
const at_label: Rules = 64
const at_jump: Rules = 128

// The rules in which an instruction can have each place.
data Roles { last: Rules, second_last: Rules, third_last: Rules }

const roles_by_opcode: [Roles; 256] = role_table()

fn role_table() -> [Roles; 256] {
  var all = [Roles { last: 0, second_last: 0, third_last: 0 }; 256]
  for byte, edit roles in all { roles = Roles.of(u8(byte)) }
  all
}

fn Roles.of(byte: u8) -> Roles {
  opcode = opcodes.unlabeled(byte)
  Roles {
    last: as_last(byte),
    second_last: as_second_last(opcode) | at_jump,  // A jump's rules follow any instruction.
    third_last: as_third_last(opcode),
  }
}

fn as_last(opcode: u8) -> Rules {
  if opcodes.unlabeled(opcode) == opcodes.jump { return at_jump | at_label }
  match opcode {
    opcodes.labeled..=0xff => at_label
    opcodes.add..=opcodes.equal => at_operator
    opcodes.negate | opcodes.is_zero => at_unary
    opcodes.store => at_store
    opcodes.swap => at_swap
    opcodes.drop => at_drop
    opcodes.jump_if_zero | opcodes.jump_if_not_zero => at_conditional
    else => 0
  }
}

fn as_second_last(opcode: u8) -> Rules {
  match opcode {
    opcodes.push8..=opcodes.push32 => at_operator | at_unary | at_swap | at_drop | at_conditional
    opcodes.load => at_store | at_swap | at_drop
    opcodes.dup => at_operator | at_swap | at_drop
    opcodes.drop | opcodes.over | opcodes.add..=opcodes.equal => at_drop
    opcodes.swap => at_operator | at_swap
    opcodes.negate => at_unary | at_drop
    opcodes.is_zero => at_drop | at_conditional
    opcodes.jump..=opcodes.jump_if_not_zero | opcodes.nothing => at_label
    else => 0
  }
}

fn as_third_last(opcode: u8) -> Rules {
  match opcode {
    opcodes.push8..=opcodes.push32 => at_operator | at_swap | at_drop
    opcodes.load => at_swap
    opcodes.swap => at_drop
    opcodes.jump_if_zero | opcodes.jump_if_not_zero => at_label
    else => 0
  }
}
