// Says from opcodes alone whether a rule might match a window, so that most windows that a rewrite
// has changed needn't be revisited.

import ./opcodes

// A set of rules, which are grouped by their last instruction.
type Rules = u8

const at_operator: Rules = 1
const at_unary: Rules = 2
const at_store: Rules = 4
const at_swap: Rules = 8
const at_drop: Rules = 16
const at_conditional: Rules = 32
const at_label: Rules = 64
const at_jump: Rules = 128

// The rules in which an instruction can have each place.
pub data Roles { last: Rules, second_last: Rules, third_last: Rules }

pub const roles_by_opcode: [Roles; 256] = role_table()

fn role_table() -> [Roles; 256] {
  var all = [Roles { last: 0, second_last: 0, third_last: 0 }; 256]
  for byte, edit roles in all {
    opcode = opcodes.unlabeled(u8(byte))
    roles = Roles {
      last: as_last(u8(byte)),
      second_last: as_second_last(opcode) | at_jump,  // A jump's rules follow any instruction.
      third_last: as_third_last(opcode),
    }
  }

  all
}

fn as_last(opcode: u8) -> Rules {
  if opcodes.unlabeled(opcode) == opcodes.jump { return at_jump | at_label }
  match opcode {
    opcodes.labeled..=0xff => at_label
    opcodes.add..=opcodes.equal => at_operator
    opcodes.negate | opcodes.is_zero => at_unary
    opcodes.store => at_store
    opcodes.swap => at_swap
    opcodes.drop => at_drop
    opcodes.jump_if_zero | opcodes.jump_if_not_zero => at_conditional
    else => 0
  }
}

fn as_second_last(opcode: u8) -> Rules {
  match opcode {
    opcodes.push8..=opcodes.push32 => at_operator | at_unary | at_swap | at_drop | at_conditional
    opcodes.load => at_store | at_swap | at_drop
    opcodes.dup => at_operator | at_swap | at_drop
    opcodes.drop | opcodes.over => at_drop
    opcodes.swap => at_operator | at_swap
    opcodes.negate => at_unary | at_drop
    opcodes.is_zero => at_drop | at_conditional
    opcodes.jump..=opcodes.jump_if_not_zero | opcodes.nothing => at_label
    else => 0
  }
}

fn as_third_last(opcode: u8) -> Rules {
  match opcode {
    opcodes.push8..=opcodes.push32 => at_operator | at_swap
    opcodes.load => at_swap
    opcodes.swap => at_drop
    opcodes.jump_if_zero | opcodes.jump_if_not_zero => at_label
    else => 0
  }
}
