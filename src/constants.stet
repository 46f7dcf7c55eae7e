// Reads and folds the constants in a tape's code. Which push or operator comes next is hard to
// predict, so `pushed_at` and `fold` don't branch on it.

import ./opcodes

pub inline fn pushed_at(code: [u8], push: Size) -> i32 {
  // Of the 32 bits that are read, push8, push16 and push32 have 24, 16 and none to spare.
  spare = (32 - (4 << (code[push] & 3))) & 31
  i32.wrap(code.load_le32(push + 1) <<% spare) >> spare
}

// A division by zero has to stay in the program, to stop the turtle.
pub inline fn can_fold(operator: u8, b: i32) -> Bool {
  b != 0 or operator is not (opcodes.divide | opcodes.remainder)
}

pub inline fn fold(operator: u8, a: i32, b: i32) -> i32 {
  divisor = Int(b) + Int(b == 0)  // The quotient is worked out even where it isn't wanted.
  by_operator = [
    a +% b,
    a -% b,
    a *% b,
    i32.wrap(Int(a) / divisor),
    i32.wrap(Int(a) % divisor),
    i32(Int(a < b)),
    i32(Int(a == b)),
  ]

  by_operator[operator - opcodes.add]
}

// Negating -32768 would take a wider push, and make the program longer.
pub inline fn fold_unary(operator: u8, a: i32) -> i32? {
  if operator == opcodes.is_zero { return i32(Int(a == 0)) }
  if a == -32768 { none } else { i32(0) -% a }
}

// Gives a push another value, and keeps its label. It needs room for three bytes, or for five if
// the value has more than 16 bits. The instructions that fold to a value always took that many.
pub inline fn replace_push(edit code: [u8], push: Size, value: i32) {
  label_bit = code[push] & opcodes.labeled
  if i16.of(value) is not none {
    code[push] = label_bit | opcodes.push16
    code.store_le16(push + 1, u16.wrap(value))
  } else {
    code[push] = label_bit | opcodes.push32
    code.store_le32(push + 1, u32.wrap(value))
  }
}
