// Says which bytes are a program, for the claims on both decoders. It's written from README.md's
// table, and shares no code or constant with either.

import ../bytecode/instruction { Invalid }

pub spec fn is_program(bytes: [u8]) -> Bool {
  bytes.size < 1 << 31 and every at in 0..bytes.size {
    if is_boundary(bytes, at) { is_whole(bytes, at) and lands_well(bytes, at) }
  }
}

// Whether a refusal tells the truth about what's wrong, and where.
pub spec fn has_fault(bytes: [u8], fault: Invalid) -> Bool {
  match fault {
    :too_large => bytes.size >= 1 << 31
    :unknown_opcode(at) => is_start(bytes, at) and not is_opcode(bytes[at])
    :truncated(at) => is_start(bytes, at) and at + size_for(bytes[at]) > bytes.size
    :branch_outside(at) => is_start(bytes, at)
      and is_branch_at(bytes, at)
      and not 0 <= target_at(bytes, at) <= bytes.size
    :branch_into_middle(at) =>
      is_start(bytes, at) and not lands_well(bytes, at) and 0 <= target_at(bytes, at) < bytes.size
  }
}

pub spec fn is_opcode(byte: u8) -> Bool {
  byte is 0x01..=0x05 | 0x10..=0x13 | 0x20..=0x28 | 0x30..=0x33 | 0x40..=0x42
}

// How many bytes an instruction takes, with its operand.
pub spec fn size_for(opcode: u8) -> Int {
  match opcode {
    0x01 | 0x04 | 0x05 => 2
    0x02 => 3
    0x03 | 0x40..=0x42 => 5
    else => 1
  }
}

// How many bytes of an operand are still to come, after reading from the start up to a position.
pub spec fn operand_left(bytes: [u8], at: Int) -> Int {
  claim 0 <= result <= 4

  if not 0 < at <= bytes.size { return 0 }
  before = operand_left(bytes, at - 1)
  if before > 0 { before - 1 } else { size_for(bytes[at - 1]) - 1 }
}

// Whether a position is between instructions, or at either end of them.
pub spec fn is_boundary(bytes: [u8], at: Int) -> Bool {
  0 <= at <= bytes.size and operand_left(bytes, at) == 0
}

pub spec fn is_start(bytes: [u8], at: Int) -> Bool { at < bytes.size and is_boundary(bytes, at) }

// Whether there's a known opcode at a position, followed by all of its operand.
pub spec fn is_whole(bytes: [u8], at: Int) -> Bool {
  0 <= at < bytes.size and is_opcode(bytes[at]) and at + size_for(bytes[at]) <= bytes.size
}

pub spec fn is_branch_at(bytes: [u8], at: Int) -> Bool {
  0 <= at <= bytes.size - 5 and 0x40 <= bytes[at] <= 0x42
}

// Whether there's an unconditional jump's opcode at a position.
pub spec fn is_jump_at(bytes: [u8], at: Int) -> Bool { bytes.get(at) == 0x40 }

// Where the branch at a position goes.
pub spec fn target_at(bytes: [u8], at: Int) -> Int {
  opaque

  if not 0 <= at <= bytes.size - 5 { return -1 }
  offset =
    bytes[at + 1] + 0x100 * bytes[at + 2] + 0x1_0000 * bytes[at + 3] + 0x100_0000 * bytes[at + 4]
  at + 5 + (if bytes[at + 4] < 0x80 { offset } else { offset - (1 << 32) })
}

pub spec fn lands_well(bytes: [u8], at: Int) -> Bool {
  not is_branch_at(bytes, at) or is_boundary(bytes, target_at(bytes, at))
}

// The next boundary comes just after an instruction's operand.
pub proof fn steps_over(bytes: [u8], at: Int) {
  require is_start(bytes, at)

  claim every next in at + 1..min(at + size_for(bytes[at]), bytes.size) + 1 {
    operand_left(bytes, next) == at + size_for(bytes[at]) - next
  }
}

// Whether some bytes are part of a longer run, from a position on.
pub spec fn lies_at(piece: [u8], whole: [u8], start: Int) -> Bool {
  0 <= start <= whole.size - piece.size
    and every at in 0..piece.size { whole[start + at] == piece[at] }
}

// Bytes that begin at a boundary are read just as they would be alone.
pub proof fn reads_alike(piece: [u8], whole: [u8], start: Int, at: Int) {
  require lies_at(piece, whole, start), is_boundary(whole, start), 0 <= at <= piece.size
  decreases at

  claim operand_left(whole, start + at) == operand_left(piece, at)
  claim if at < piece.size { whole[start + at] == piece[at] }
  claim if at + 5 <= piece.size { target_at(whole, start + at) == start + target_at(piece, at) }

  if at > 0 { reads_alike(piece, whole, start, at - 1) }
}

// A position that isn't a boundary is inside the instruction that starts here.
pub spec fn owner_of(bytes: [u8], at: Int) -> Int {
  require 0 <= at <= bytes.size

  claim 0 <= result <= at and is_boundary(bytes, result)
  claim result == at or operand_left(bytes, at) == result + size_for(bytes[result]) - at
  claim (result == at) == is_boundary(bytes, at)

  if is_boundary(bytes, at) { at } else { owner_of(bytes, at - 1) }
}

pub proof fn ends_at_boundary(bytes: [u8]) {
  require is_program(bytes)

  claim is_boundary(bytes, bytes.size)
}

pub proof fn programs_join(first: [u8], second: [u8]) {
  require is_program(first), is_program(second), first.size + second.size < 1 << 31

  claim is_program(first + second)

  whole = first + second
  ends_at_boundary(first)  // So the second is read just as it would be alone.
  stays_sound(second, whole, first.size)
}

proof fn stays_sound(piece: [u8], whole: [u8], start: Int) {
  require is_program(piece), lies_at(piece, whole, start), is_boundary(whole, start)

  claim every at in start..start + piece.size {
    if is_boundary(whole, at) { is_whole(whole, at) and lands_well(whole, at) }
  } by {
    reads_alike(piece, whole, start, at - start)
    if is_branch_at(piece, at - start) {
      reads_alike(piece, whole, start, target_at(piece, at - start))
    }
  }
}
