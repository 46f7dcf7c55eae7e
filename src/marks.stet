// Decodes a program 64 bytes at a time. The bytes stay as they are, and the last byte of each
// instruction gets a mark that says what it is, so that the code can be read in either direction.

import masks { bitmask_x64 }
import ./opcodes

// The low three bits are the instruction's size. The top bit says that a rule may end at this
// instruction, so that the window has to stop there. A byte that ends no instruction is unmarked.
pub type Mark = u8

pub const stop_bit: Mark = 0x80

pub const unmarked: Mark = 0
pub const push8: Mark = 0x02
pub const push16: Mark = 0x03
pub const push32: Mark = 0x05
pub const load: Mark = 0x0a
pub const store: Mark = 0x12
pub const dup: Mark = 0x19
pub const over: Mark = 0x21
pub const command: Mark = 0x29  // A move, a turn or a pen change.
pub const label: Mark = 0x30    // This covers the mark before a label that the window has passed.
pub const operator: Mark = 0x81
pub const swap: Mark = 0x89
pub const drop: Mark = 0x91
pub const negate: Mark = 0x99
pub const is_zero: Mark = 0xa1
pub const jump: Mark = 0xad
pub const jump_if: Mark = 0xb5
pub const wide_push16: Mark = 0xbb  // Its value fits a narrower push.
pub const wide_push32: Mark = 0xc5  // Its value may.
pub const store_after_load: Mark = 0xca

pub inline fn size_of(mark: Mark) -> Size { mark & 7 }

pub inline fn is_push(mark: Mark) -> Bool { mark <= push32 }

pub inline fn is_branch(mark: Mark) -> Bool { (mark == jump) | (mark == jump_if) }

pub const block_size = 64

// `mark_all` reads this far before the code, and up to a block past its end.
pub const look_behind = 4

// This is indexed by opcode. The branches' opcodes are past its end.
const marks_by_opcode: [Mark; 64] = mark_table()

fn mark_table() -> [Mark; 64] {
  var marks = [unmarked; 64]
  for opcode, edit mark in marks {
    mark = match u8(opcode) {
      opcodes.push8 => push8
      opcodes.push16 => push16
      opcodes.push32 => wide_push32
      opcodes.load => load
      opcodes.store => store
      opcodes.dup => dup
      opcodes.drop => drop
      opcodes.swap => swap
      opcodes.over => over
      opcodes.add..=opcodes.equal => operator
      opcodes.negate => negate
      opcodes.is_zero => is_zero
      opcodes.forward..=opcodes.pen_down => command
      else => unmarked
    }
  }

  marks
}

// Marks the instructions of code[start..end], which has to be padded with whole instructions.
// Returns how many are branches, or none if one is unknown or truncated.
pub simd fn mark_all(code: [u8], edit marks: [Mark], start: Size, end: Size) -> Size? {
  require marks.size == code.size, look_behind <= start <= end, end + block_size <= code.size

  var carried: u64 = 0, earlier_starts: u64 = 0, unknown: u64 = 0, branch_count: Size = 0
  for at in start..end by block_size {
    (starts, overhang) = find_starts(code, at, carried)
    ends = (starts >> 1) | (~overhang <<% 63)
    second_bytes = (starts <<% 1) | (earlier_starts >> 63)
    third_bytes = (starts <<% 2) | (earlier_starts >> 62)
    (carried, earlier_starts) = (overhang, starts)

    // Where an instruction ends, this is its opcode.
    var opcode = [u8(0); block_size], row = [unmarked; block_size]
    for k in 0..block_size {
      opcode[k] = if (third_bytes >> k) & 1 != 0 { code[at + k - 2] } else { code[at + k - 4] }
      opcode[k] = if (second_bytes >> k) & 1 != 0 { code[at + k - 1] } else { opcode[k] }
      opcode[k] = if (starts >> k) & 1 != 0 { code[at + k] } else { opcode[k] }
    }

    for k in 0..block_size { row[k] = marks_by_opcode[Int(min(opcode[k], 63))] }
    for k in 0..block_size {
      last = code[at + k]
      before = code[at + k - 1]
      sign: u8 = if before >= 0x80 { 0xff } else { 0 }
      follows_load = (code[at + k - 3] == opcodes.load) & (code[at + k - 2] == last)
      row[k] = if (row[k] == push16) & (last == sign) { wide_push16 } else { row[k] }
      row[k] = if (row[k] == store) & follows_load { store_after_load } else { row[k] }
      row[k] = if opcodes.is_branch(opcode[k]) { jump_if } else { row[k] }
      row[k] = if opcode[k] == opcodes.jump { jump } else { row[k] }
      row[k] = if (ends >> k) & 1 != 0 { row[k] } else { unmarked }
    }

    for k in 0..block_size { marks[at + k] = row[k] }
    unknown |= ends & bitmask_x64(k => row[k] == unmarked)
    branch_count += (ends & bitmask_x64(k => opcodes.is_branch(opcode[k]))).count_ones()
  }

  is_whole = end == start or marks[end - 1] != unmarked
  if unknown == 0 and is_whole { branch_count } else { none }
}

// Returns a bit for each byte of a block that starts an instruction, and for each byte of the next
// block that's still part of the last one. `carried` is the latter, from the block before.
//
// A byte is a start unless an earlier start has it as an operand. Each pass applies that rule to a
// guess, and gets at least one more byte right. Few operands look like opcodes, so a few passes
// usually settle the whole block.
inline fn find_starts(code: [u8], at: Size, carried: u64) -> (u64, u64) {
  require at + block_size <= code.size

  take_four = bitmask_x64(k => opcodes.is_branch(code[at + k]) | (code[at + k] == opcodes.push32))
  take_two = take_four | bitmask_x64(k => code[at + k] == opcodes.push16)
  take_one = take_four | bitmask_x64(k => code[at + k] -% opcodes.push8 < opcodes.store)
  var starts = ~carried
  loop {
    var guess = starts
    for _ in 0..6 {  // Testing after each pass would be a branch that's hard to predict.
      guess = starts
      four = guess & take_four
      operands =
        ((guess & take_one) <<% 1) | ((guess & take_two) <<% 2) | (four <<% 3) | (four <<% 4)
      starts = ~(carried | operands)
    }

    if starts == guess { break }
  }

  four = starts & take_four
  (starts, ((starts & take_one) >> 63) | ((starts & take_two) >> 62) | (four >> 61) | (four >> 60))
}
