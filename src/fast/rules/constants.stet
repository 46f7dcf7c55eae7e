// Reads and folds the constants in a tape's code.

import ../../definitions/format { size_for }
import ../../definitions/meaning { value_at }
import ../opcodes

// A push's width is hard to predict, so this doesn't branch on it.
pub inline fn pushed_at(code: [u8], push: Size) -> i32 {
  require push + 5 <= code.size

  claim never panics
  claim if code[push] & 3 != 0 { result == value_at(code, push, code[push] & 3) }

  spare = spare_bits[code[push] & 3]
  i32.wrap(code.load_le32(push + 1) <<% spare) >> spare
}

type Shift = Int where 0 <= it < 32

// How many of the 32 bits after each push's opcode aren't its operand.
const spare_bits: [Shift; 4] = [0, 24, 16, 0]

// A division by zero has to stay in the program, to stop the turtle.
pub inline fn can_fold(operator: u8, b: i32) -> Bool {
  b != 0 or operator is not (opcodes.divide | opcodes.remainder)
}

// Within each group of operators, the result is chosen without a branch.
pub inline fn fold(operator: u8, a: i32, b: i32) -> i32 {
  require can_fold(operator, b)

  claim terminates
  claim never panics

  if operator <= opcodes.multiply {
    sum = a +% (if operator == opcodes.add { b } else { i32(0) -% b })
    product = a *% b
    if operator == opcodes.multiply { product } else { sum }
  } else if operator <= opcodes.remainder {
    quotient = i32.wrap(Int(a) / b)
    remainder = a -% quotient *% b
    if operator == opcodes.divide { quotient } else { remainder }
  } else {
    i32(Int(if operator == opcodes.less { a < b } else { a == b }))
  }
}

// Negating -32768 would take a wider push, and make the program longer.
pub inline fn fold_unary(operator: u8, a: i32) -> i32? {
  if operator == opcodes.is_zero { return i32(Int(a == 0)) }
  if a == -32768 { none } else { i32(0) -% a }
}

// Gives a push another value, and keeps its label. It needs room for three bytes, or for five if
// the value has more than 16 bits. The instructions that fold to a value always took that many.
pub inline fn replace_push(edit code: [u8], push: Size, value: i32) {
  require push + 5 <= code.size

  claim never panics
  claim code[push] == (old code)[push] / 0x80 * 0x80 + push_for(value)
  claim value_at(code, push, push_for(value)) == value
  claim every at in 0..code.size {
    push <= at < push + size_for(push_for(value)) or code[at] == (old code)[at]
  }

  label_bit = code[push] & opcodes.labeled
  if i16.of(value) is not none {
    code[push] = label_bit | opcodes.push16
    code.store_le16(push + 1, u16.wrap(value))
  } else {
    code[push] = label_bit | opcodes.push32
    code.store_le32(push + 1, u32.wrap(value))
  }
}

// The same, where there's room for five bytes.
pub inline fn widen_push(edit code: [u8], push: Size, value: i32) {
  proved require push + 5 <= code.size and code[push] % 0x80 <= opcodes.push32

  claim code[push] == (old code)[push] / 0x80 * 0x80 + opcodes.push32
  claim value_at(code, push, opcodes.push32) == value
  claim every at in 0..code.size { push <= at < push + 5 or code[at] == (old code)[at] }

  code.store_le32(push + 1, u32.wrap(value))
  code[push] |= opcodes.push32
}

pub spec fn push_for(value: i32) -> u8 {
  if -0x8000 <= value < 0x8000 { opcodes.push16 } else { opcodes.push32 }
}
