// The opcodes of README.md's table, for the code that works on a program's bytes directly.

pub const push8: u8 = 0x01
pub const push16: u8 = 0x02
pub const push32: u8 = 0x03
pub const load: u8 = 0x04
pub const store: u8 = 0x05
pub const dup: u8 = 0x10
pub const drop: u8 = 0x11
pub const swap: u8 = 0x12
pub const over: u8 = 0x13
pub const add: u8 = 0x20
pub const subtract: u8 = 0x21
pub const multiply: u8 = 0x22
pub const divide: u8 = 0x23
pub const remainder: u8 = 0x24
pub const less: u8 = 0x25
pub const equal: u8 = 0x26
pub const negate: u8 = 0x27
pub const is_zero: u8 = 0x28
pub const forward: u8 = 0x30
pub const pen_down: u8 = 0x33
pub const jump: u8 = 0x40
pub const jump_if_zero: u8 = 0x41
pub const jump_if_not_zero: u8 = 0x42

pub inline fn is_branch(opcode: u8) -> Bool { opcode -% jump <= jump_if_not_zero - jump }

pub inline fn is_conditional(opcode: u8) -> Bool { opcode -% jump_if_zero <= 1 }

pub inline fn is_push(opcode: u8) -> Bool { opcode <= push32 }

pub inline fn is_push_or_load(opcode: u8) -> Bool { opcode <= load }

pub inline fn is_operator(opcode: u8) -> Bool { opcode -% add <= equal - add }

pub inline fn is_add_or_subtract(opcode: u8) -> Bool { opcode -% add <= subtract - add }

pub inline fn is_multiply_or_divide(opcode: u8) -> Bool { opcode -% multiply <= divide - multiply }

pub inline fn is_command(opcode: u8) -> Bool { forward <= opcode <= pen_down }

pub inline fn is_unary(opcode: u8) -> Bool { opcode -% negate <= is_zero - negate }

// The rest are only found on a tape. This bit is added to an opcode that a branch lands on.
pub const labeled: u8 = 0x80

// Holds the place of a removed instruction for the branches that land on it, and is never written.
pub const nothing: u8 = 0x3f

pub inline fn is_labeled(opcode: u8) -> Bool { opcode >= labeled }

pub inline fn unlabeled(opcode: u8) -> u8 { opcode & ~labeled }

// Returns the conditional branch that's taken just when this one isn't.
pub inline fn opposite(branch: u8) -> u8 { branch ^ jump_if_zero ^ jump_if_not_zero }
