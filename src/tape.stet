// A program that's ready to be rewritten in place: its bytes, their marks and a table of labels.

import masks { bitmask_x64, clear_first_set_bit, first_set_bit }
import ./instruction { Label, max_program_size }
import ./marks { Mark, block_size, mark_all }
import ./opcodes

// The room before and after the program, which lets whole vectors be read and written at its ends.
pub const margin = 64

// An index into a tape's code and marks.
pub type Position = u32

pub data Tape {
  code: List<u8>,  // A branch's operand is its label, in place of an offset.
  marks: List<Mark>,
  branch_ends: List<Position>,

  // This is indexed by label, in the program's order. The first and last only end the list.
  landings: List<Landing>,
}

pub data Landing {
  position: Position,
  branch_count: u32,
  merged_into: Label,  // The merged labels form a union-find forest.
  previous: Label,
  next: Label,
  covered: Mark,  // The mark that `marks.label` hides, once the window has passed.
}

// Returns none if the bytes aren't a program. `program.decode` can say why.
pub fn Tape.of(bytes: [u8]) -> Tape? {
  if bytes.size > max_program_size { return none }

  end = margin + bytes.size
  var code = List<u8>()
  code.reserve_exact(end + margin)
  code.grow_by(margin, opcodes.forward)
  code.extend(bytes)
  code.grow_by(margin, opcodes.forward)

  var all_marks = List.filled(code.size, marks.unmarked)
  all_marks[margin - 1] = marks.command  // A branch can land after it, and no rule takes it.
  branch_count = try mark_all(code, edit all_marks, margin, end)
  branch_ends = find_branches(all_marks, end, branch_count)
  landings = try label_branches(edit code, all_marks, end, branch_ends)
  Tape { code, marks: all_marks, branch_ends, landings }
}

simd fn find_branches(all_marks: [Mark], end: Size, branch_count: Size) -> List<Position> {
  require end + block_size <= all_marks.size

  // Writing a fixed batch, and counting only the real ones, saves a mispredicted exit in each
  // block.
  batch = 8
  var ends = List<Position>.filled(branch_count + batch, 0), found: Size = 0
  for at in margin..end by block_size {
    var branches = bitmask_x64(k => marks.is_branch(all_marks[at + k]))
    loop {
      edit slots = ends[found..found + batch]
      found += min(branches.count_ones(), batch)
      for k in 0..8 {
        slots[k] = u32(at + first_set_bit(branches) + 1)
        branches = clear_first_set_bit(branches)
      }

      if branches == 0 { break }
    }
  }

  ends.truncate(branch_count)
  ends
}

// Numbers the spots that branches land on, and puts those labels in place of the offsets. Returns
// none if a branch lands outside the program, or in the middle of an instruction.
simd fn label_branches(
  edit code: [u8],
  all_marks: [Mark],
  end: Size,
  branch_ends: [Position],
) -> List<Landing>? {
  var blocks = List.filled(end / 64 + 1, Targets {})
  for branch_end in branch_ends {
    target = target_of(code, branch_end)
    if not margin <= target <= end or all_marks[target - 1] == marks.unmarked { return none }
    blocks[target / 64].bits |= u64(1) << (target % 64)
  }

  var last: Label = 1
  for edit block in blocks {
    block.first_label = last
    last += u32(block.bits.count_ones())
  }

  var landings = List.filled_by(last + 1, label => Landing {
    position: 0,
    branch_count: 0,
    merged_into: u32(label),
    previous: u32(max(label - 1, 0)),
    next: u32(label + 1),
    covered: marks.unmarked,
  })

  landings[last].position = u32(end)
  for branch_end in branch_ends {
    target: Size = target_of(code, branch_end)
    block = blocks[target / 64]
    label = block.first_label + u32((block.bits & ((u64(1) << (target % 64)) - 1)).count_ones())
    landings[label].position = u32(target)
    landings[label].branch_count += 1
    code.store_le32(branch_end - 4, label)
  }

  landings
}

// A bit for each of 64 positions that's set if a branch lands there, and the first such one's
// label.
data Targets { bits: u64 = 0, first_label: Label = 0 }

inline fn target_of(code: [u8], branch_end: Size) -> Int {
  branch_end + i32.wrap(code.load_le32(branch_end - 4))
}
