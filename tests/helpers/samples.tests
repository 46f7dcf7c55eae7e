// The instructions and numbers that random programs are drawn from, and a program worked by hand.

import tidier { Instruction }

pub const numbers: List<i32> = [
  // These have rules of their own, so they're drawn more often.
  0, 0, 0, 0, 1, 1, 1,

  // Nothing is special about these.
  -1, 2, 3, 5, 7, 90,

  // The first byte of these looks like a branch's opcode, or like a zero or a one.
  64, 65, 256, 257, 65536,

  // These are at the limits of each width of push.
  127, -128, 128, 32767, 32768, -32768, 0x7fff_ffff, -0x8000_0000,
]

pub const shuffles: List<Instruction> = [:dup, :drop, :swap, :over]

pub const operators: List<Instruction> = [
  :add,
  :subtract,
  :multiply,
  :divide,
  :remainder,
  :less,
  :equal,
  :negate,
  :is_zero,
]

pub const commands: List<Instruction> = [:forward, :turn, :pen_up, :pen_down]

pub const countdown: List<Instruction> = [
  :push(300),
  :label(0),
  :dup,
  :jump_if_zero(1),
  :push(1),
  :subtract,
  :jump(0),
  :label(1),
]

pub const countdown_bytes: List<u8> = [
  0x02, 0x2c, 0x01, 0x10, 0x41, 8, 0, 0, 0, 0x01, 1, 0x21, 0x40, 0xf2, 0xff, 0xff, 0xff,
]

// Where each of its instructions starts, and its end.
pub const countdown_boundaries: List<Int> = [0, 3, 4, 9, 11, 12, 17]
