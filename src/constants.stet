// Reads and folds the constants in a tape's code. Which push or operator comes next is hard to
// predict, so none of this branches on it.

import ./opcodes

pub inline fn pushed_at(code: [u8], push: Size) -> i32 {
  // Of the 32 bits that are read, push8, push16 and push32 have 24, 16 and none to spare.
  spare = (32 - (4 << (code[push] & 3))) & 31
  i32.wrap(code.load_le32(push + 1) <<% spare) >> spare
}

// A division by zero has to stay in the program, to stop the turtle.
pub inline fn can_fold(operator: u8, b: i32) -> Bool {
  b != 0 or operator is not (opcodes.divide | opcodes.remainder)
}

pub inline fn fold(operator: u8, a: i32, b: i32) -> i32 {
  divisor = Int(b) + Int(b == 0)  // The quotient is worked out even where it isn't wanted.
  by_operator = [
    a +% b,
    a -% b,
    a *% b,
    i32.wrap(Int(a) / divisor),
    i32.wrap(Int(a) % divisor),
    i32(Int(a < b)),
    i32(Int(a == b)),
  ]

  by_operator[operator - opcodes.add]
}
