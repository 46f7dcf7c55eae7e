// The turtle's instructions, and the bytes that stand for each. README.md says what they do.

must not panic

import ../definitions/format { has_fault, is_branch_at, is_start, is_whole, size_for, target_at }
import ../definitions/meaning { instruction_at }

// Names a spot in a program. In `read` and `write` it's the spot's position in bytes.
pub type Label = u32

pub type Instruction =
  | push(i32)
  | load(u8)
  | store(u8)
  | dup
  | drop
  | swap
  | over
  | add
  | subtract
  | multiply
  | divide
  | remainder
  | less
  | equal
  | negate
  | is_zero
  | forward
  | turn
  | pen_up
  | pen_down
  | jump(Label)
  | jump_if_zero(Label)
  | jump_if_not_zero(Label)
  | label(Label)  // This marks where branches land. It does nothing, and takes no bytes.

// What a program can tell the turtle.
pub type Command = forward(i32) | turn(i32) | pen_up | pen_down

// In a longer program, a branch's offset couldn't reach every spot.
pub const max_program_size = 0x7fff_ffff

pub const branch_size = 5

// Why some bytes aren't a program. A number is the position of the instruction that's at fault.
pub type Invalid =
  | truncated(Size)
  | unknown_opcode(Size)
  | branch_outside(Size)
  | branch_into_middle(Size)
  | too_large

pub Invalid is Shown {
  fn text(self) -> Text {
    match self {
      :truncated(at) => "the instruction at byte {at} is cut short"
      :unknown_opcode(at) => "byte {at} isn't a known opcode"
      :branch_outside(at) => "the branch at byte {at} lands outside the program"
      :branch_into_middle(at) => "the branch at byte {at} lands in the middle of an instruction"
      :too_large => "the program has more than {max_program_size} bytes"
    }
  }
}

// Returns where a branch goes, or none if this isn't a branch.
pub fn Instruction.target(self) -> Label? {
  match self {
    :jump(label) | :jump_if_zero(label) | :jump_if_not_zero(label) => label
    else => none
  }
}

// Returns the same kind of branch with another target. Any other instruction stays as it is.
pub fn Instruction.with_target(self, label: Label) -> Instruction {
  match self {
    :jump(_) => :jump(label)
    :jump_if_zero(_) => :jump_if_zero(label)
    :jump_if_not_zero(_) => :jump_if_not_zero(label)
    else => self
  }
}

// Returns how many bytes `write` uses. A push may have been read from a wider form.
pub fn Instruction.byte_size(self) -> Size {
  match self {
    :label(_) => 0
    :push(value) => if i8.of(value) is not none {
      2
    } else if i16.of(value) is not none {
      3
    } else {
      5
    }
    :load(_) | :store(_) => 2
    :jump(_) | :jump_if_zero(_) | :jump_if_not_zero(_) => branch_size
    else => 1
  }
}

// Returns the instruction that starts at a position, and how many bytes it takes.
pub inline fn read(bytes: [u8], at: Size) -> (Instruction, Size) fails Invalid {
  require at < bytes.size <= max_program_size

  claim if succeeds { is_whole(bytes, at) and result.1 == size_for(bytes[at]) }
  claim if succeeds { (result.0.target() is not none) == is_branch_at(bytes, at) }
  claim if succeeds and result.0.target() is some(target) {
    target == target_at(bytes, at) and target <= bytes.size
  }

  claim if succeeds { result.0 == instruction_at(bytes, at, bytes[at]) }
  claim if is_start(bytes, at) and fails fault { has_fault(bytes, fault) }

  match bytes[at] {
    0x01 => (:push(i8.wrap(bytes.get(at + 1) else fail :truncated(at))), 2)
    0x02 => (:push(i16.wrap(bytes.le16(at + 1) else fail :truncated(at))), 3)
    0x03 => (:push(i32.wrap(bytes.le32(at + 1) else fail :truncated(at))), 5)
    0x04 => (:load(bytes.get(at + 1) else fail :truncated(at)), 2)
    0x05 => (:store(bytes.get(at + 1) else fail :truncated(at)), 2)
    0x10 => (:dup, 1)
    0x11 => (:drop, 1)
    0x12 => (:swap, 1)
    0x13 => (:over, 1)
    0x20 => (:add, 1)
    0x21 => (:subtract, 1)
    0x22 => (:multiply, 1)
    0x23 => (:divide, 1)
    0x24 => (:remainder, 1)
    0x25 => (:less, 1)
    0x26 => (:equal, 1)
    0x27 => (:negate, 1)
    0x28 => (:is_zero, 1)
    0x30 => (:forward, 1)
    0x31 => (:turn, 1)
    0x32 => (:pen_up, 1)
    0x33 => (:pen_down, 1)
    0x40 => (:jump(read_target(bytes, at)), branch_size)
    0x41 => (:jump_if_zero(read_target(bytes, at)), branch_size)
    0x42 => (:jump_if_not_zero(read_target(bytes, at)), branch_size)
    else => fail :unknown_opcode(at)
  }
}

// An offset counts from the end of its branch.
fn read_target(bytes: [u8], at: Size) -> Label fails Invalid {
  require at < bytes.size <= max_program_size

  offset = i32.wrap(bytes.le32(at + 1) else fail :truncated(at))
  target = at + branch_size + offset
  if not 0 <= target <= bytes.size { fail :branch_outside(at) }
  u32(target)
}

// Adds an instruction, in its shortest form, to the end of a program.
pub inline fn write(instruction: Instruction, edit bytes: List<u8>) {
  match instruction {
    :push(value) => write_push(value, edit bytes)
    :load(variable) => bytes.extend([0x04, variable])
    :store(variable) => bytes.extend([0x05, variable])
    :dup => bytes.push(0x10)
    :drop => bytes.push(0x11)
    :swap => bytes.push(0x12)
    :over => bytes.push(0x13)
    :add => bytes.push(0x20)
    :subtract => bytes.push(0x21)
    :multiply => bytes.push(0x22)
    :divide => bytes.push(0x23)
    :remainder => bytes.push(0x24)
    :less => bytes.push(0x25)
    :equal => bytes.push(0x26)
    :negate => bytes.push(0x27)
    :is_zero => bytes.push(0x28)
    :forward => bytes.push(0x30)
    :turn => bytes.push(0x31)
    :pen_up => bytes.push(0x32)
    :pen_down => bytes.push(0x33)
    :jump(target) => write_branch(0x40, target, edit bytes)
    :jump_if_zero(target) => write_branch(0x41, target, edit bytes)
    :jump_if_not_zero(target) => write_branch(0x42, target, edit bytes)
    :label(_) => {}
  }
}

fn write_push(value: i32, edit bytes: List<u8>) {
  if i8.of(value) is not none {
    bytes.extend([0x01, u8.wrap(value)])
  } else if i16.of(value) is not none {
    bytes.push(0x02)
    bytes.put_le16(u16.wrap(value))
  } else {
    bytes.push(0x03)
    bytes.put_le32(u32.wrap(value))
  }
}

fn write_branch(opcode: u8, target: Label, edit bytes: List<u8>) {
  offset = Int(target) - (bytes.size + branch_size)
  bytes.push(opcode)
  bytes.put_le32(u32.wrap(offset))  // A negative offset is written in two's complement.
}
