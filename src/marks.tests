import random
import ./instruction { read }

// Returns the sizes that the marks give the instructions, and the number of branches.
fn marked_sizes(bytes: [u8]) -> (List<Size>, Size)? {
  code =
    List.filled(look_behind, opcodes.forward) + bytes + List.filled(block_size, opcodes.forward)
  var marks = List.filled(code.size, unmarked)
  branch_count = try mark_all(code, edit marks, look_behind, look_behind + bytes.size)
  (marks[look_behind..look_behind + bytes.size].map(mark => size_of(mark)), branch_count)
}

fn read_sizes(bytes: [u8]) -> (List<Size>, Size)? {
  var sizes = List<Size>.filled(bytes.size, 0), branch_count: Size = 0, at = 0
  while at < bytes.size {
    is_branch = 0x40 <= bytes[at] <= 0x42  // Marking doesn't look at where a branch goes.
    at_end = at
      + (if is_branch {
        5
      } else {
        (read(bytes, at) catch _ { return none }).1
      })

    if at_end > bytes.size { return none }
    sizes[at_end - 1] = at_end - at
    branch_count += Int(is_branch)
    at = at_end
  }

  (sizes, branch_count)
}

test "each opcode is known, or isn't, wherever it is in a block" {
  for opcode in 0..256 {
    for at in [0, 59, 60, 61, 62, 63, 64] {
      bytes = List.filled(at, opcodes.dup) + [u8(opcode)] + List.filled(4, opcodes.dup)
      expect marked_sizes(bytes) == read_sizes(bytes)
      expect marked_sizes(bytes[..at + 1]) == read_sizes(bytes[..at + 1])
    }
  }
}

test "operands that look like opcodes aren't taken for them" {
  var rng = random.new(1)
  for size in 0..300 {
    choices = rng.sample([u8(0x01), 0x02, 0x03, 0x04, 0x05, 0x12, 0x40, 0x42], rng.between(1, 4))
    bytes = List.filled_by(size, _ => choices[rng.below(choices.size)])
    expect marked_sizes(bytes) == read_sizes(bytes)
  }
}
