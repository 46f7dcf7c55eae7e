import random
import /src/bytecode/instruction { read }
import ./blocks { Position, positions_in }

const code_size = 20 * block_size

fn scanned_starts(code: [u8]) -> List<Position>? {
  found = scan(code)
  if found.has_unknown_opcode { none } else { positions_in(found.starts) }
}

// Reads one instruction at a time. Scanning doesn't look at operands, so they're all zero here.
fn read_starts(code: [u8]) -> List<Position>? {
  var starts = List<Position>(), at = 0
  while at < code.size {
    starts.push(u32(at))
    (_, size) = read([code[at], 0, 0, 0, 0], 0) catch _ { return none }
    at += size
  }

  starts
}

test "each opcode is known, or isn't, wherever it is in a block" {
  for opcode in 0..256 {
    for at in [0, 59, 60, 61, 62, 63, 64] {
      var code = List.filled(2 * block_size, opcodes.dup)
      code[at] = u8(opcode)
      expect scanned_starts(code) == read_starts(code)
    }
  }
}

test "operands that look like opcodes aren't taken for them" {
  var rng = random.new(1)
  for _ in 0..300 {
    choices = rng.sample([u8(0x01), 0x02, 0x03, 0x04, 0x05, 0x12, 0x40, 0x42], rng.between(1, 4))
    code = List.filled_by(code_size, _ => choices[rng.below(choices.size)])
    expect scanned_starts(code) == read_starts(code)
  }
}
