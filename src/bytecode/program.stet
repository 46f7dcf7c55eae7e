// Turns bytes into a list of instructions and back. In the list, a branch names a label in place of
// an offset, so instructions can come and go without disturbing it.

import bitset { BitSet }
import ../definitions/format {
  has_fault, is_boundary, is_program, is_whole, lands_well, steps_over,
}
import ./instruction { Instruction, Invalid, Label, max_program_size, read, write }

// The labels are numbered below label_count. Each one that a branch names is in the list just once.
pub data Program { instructions: List<Instruction>, label_count: Size }

// Puts a label wherever a branch lands, and numbers the labels in order.
pub fn decode(bytes: [u8]) -> Program fails Invalid {
  claim succeeds == is_program(bytes)
  claim if fails fault { has_fault(bytes, fault) }
  claim never panics
  claim terminates

  if bytes.size > max_program_size { fail :too_large }

  (starts, targets, count) = survey(bytes)
  var instructions = List<Instruction>(), at: Size = 0
  instructions.reserve(count + targets.count)
  while at < bytes.size {
    invariant is_boundary(bytes, at)
    invariant every earlier in 0..at {
      if is_boundary(bytes, earlier) { lands_well(bytes, earlier) }
    }

    (instruction, size) = read(bytes, at)
    if targets.has(at) { instructions.push(:label(targets.label_at(at))) }
    if instruction.target() is some(target) {
      if not starts.has(target) { fail :branch_into_middle(at) }
      instructions.push(instruction.with_target(targets.label_at(target)))
    } else {
      instructions.push(instruction)
    }

    proof steps_over(bytes, at)
    at += size
  }

  if targets.has(bytes.size) { instructions.push(:label(targets.label_at(bytes.size))) }
  Program { instructions, label_count: targets.count }
}

// Returns where a branch may land, where one does, and how many instructions there are.
fn survey(bytes: [u8]) -> (BitSet, Targets, Size) fails Invalid {
  require bytes.size <= max_program_size

  claim if fails fault { has_fault(bytes, fault) and not is_program(bytes) }
  claim if succeeds {
    every at in 0..bytes.size + 1 { result.0.has(at) == is_boundary(bytes, at) }
  }

  claim if succeeds {
    every at in 0..bytes.size {
      if is_boundary(bytes, at) { is_whole(bytes, at) }
    }
  }

  claim if succeeds {
    result.1.words.size == bytes.size / 64 + 1
      and result.1.count <= bytes.size + 64
      and result.2 <= bytes.size
  }

  var starts = BitSet(), target_bits = List.filled(bytes.size / 64 + 1, u64(0))
  var at: Size = 0, count: Size = 0
  while at < bytes.size {
    invariant is_boundary(bytes, at) and count <= at
    invariant every spot in 0..bytes.size + 1 {
      starts.has(spot) == (spot < at and is_boundary(bytes, spot))
    }

    invariant every earlier in 0..at {
      if is_boundary(bytes, earlier) { is_whole(bytes, earlier) }
    }

    (instruction, size) = read(bytes, at)
    starts.add(at)
    if instruction.target() is some(target) { target_bits[target / 64] |= bit_for(target) }
    proof steps_over(bytes, at)
    at += size
    count += 1
  }

  starts.add(bytes.size)  // A branch may land just past the last instruction.
  (starts, Targets(target_bits), count)
}

// The positions that branches land on, with a bit for each. A count for each word numbers them in
// constant time, in a small part of the memory that a table of all positions would take.
type Targets { words: List<u64>, counts_before: List<Size>, count: Size }
  claim @counts_before.size == @words.size
  claim every word, count in @counts_before { count <= 64 * word }

fn Targets.new(take words: List<u64>) -> Targets {
  var counts_before = List<Size>(), count = 0
  for word in words {
    counts_before.push(count)
    count += word.count_ones()
  }

  Targets { words, counts_before, count }
}

fn Targets.has(self, at: Size) -> Bool { @words[at / 64] & bit_for(at) != 0 }

fn Targets.label_at(self, at: Size) -> Label {
  u32(@counts_before[at / 64] + (@words[at / 64] & (bit_for(at) - 1)).count_ones())
}

fn bit_for(at: Size) -> u64 { u64(1) << (at % 64) }

// Works out where each label is, and gives each branch the offset that reaches it.
pub fn Program.encode(self) -> List<u8> {
  var positions = List<u32?>.filled(@label_count, none), size = 0
  for instruction in @instructions {
    if instruction is :label(label) { positions[label] = u32(size) }
    size += instruction.byte_size()
  }

  var bytes = List<u8>()
  bytes.reserve(size)
  for instruction in @instructions {
    if instruction.target() is some(label) {
      position = positions[label] else panic("a branch's label is in the program")
      write(instruction.with_target(position), edit bytes)
    } else {
      write(instruction, edit bytes)
    }
  }

  bytes
}

// Why a list of instructions isn't a program.
pub type Unassembled = missing_label(Label) | repeated_label(Label) | too_large

pub Unassembled is Shown {
  fn text(self) -> Text {
    match self {
      :missing_label(label) => "a branch goes to label {label}, which isn't in the program"
      :repeated_label(label) => "label {label} is in the program more than once"
      :too_large => "the program would have more than {max_program_size} bytes"
    }
  }
}

pub spec fn can_assemble(code: [Instruction]) -> Bool {
  not is_reason_for(code, :too_large) and every at, item in code {
    (item is not :label(_) or not code[..at].has(item))
      and (item.target() is not some(label) or code.has(:label(label)))
  }
}

// Whether a refusal tells the truth about what's wrong.
pub spec fn is_reason_for(code: [Instruction], reason: Unassembled) -> Bool {
  match reason {
    :missing_label(label) =>
      code.any(each => each.target() == label) and not code.has(:label(label))
    :repeated_label(label) => any at, item in code {
      item == :label(label) and code[..at].has(item)
    }
    :too_large => code.sum(each => each.byte_size()) >= 1 << 31
  }
}

// Checks a caller's instructions, whose labels can be any numbers, and renumbers the labels.
pub fn Program.of(instructions: [Instruction]) -> Program fails Unassembled {
  claim succeeds == can_assemble(instructions)
  claim if fails reason { is_reason_for(instructions, reason) }

  if instructions.sum(each => each.byte_size()) > max_program_size { fail :too_large }

  var numbers = Map<Label, Label>()
  for at, instruction in instructions {
    invariant every label: Label { numbers.has(label) == instructions[..at].has(:label(label)) }

    :label(label) = instruction else continue
    if numbers.has(label) { fail :repeated_label(label) }
    numbers[label] = u32(numbers.size)
  }

  var renumbered = copy instructions
  for at, edit instruction in renumbered {
    invariant renumbered.size == instructions.size and renumbered[at..] == instructions[at..]

    if instruction is :label(label) {
      instruction = :label(numbers[label])
    } else if instruction.target() is some(label) {
      instruction = instruction.with_target(numbers.get(label) else fail :missing_label(label))
    }
  }

  Program { instructions: renumbered, label_count: numbers.size }
}
