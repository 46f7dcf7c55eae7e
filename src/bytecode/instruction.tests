fn written(instruction: Instruction) -> List<u8> {
  var bytes = List<u8>()
  write(instruction, edit bytes)
  bytes
}

test "each instruction has the bytes that README.md gives" {
  cases: List<(Instruction, List<u8>)> = [
    (:push(-2), [0x01, 0xfe]),
    (:push(360), [0x02, 0x68, 0x01]),
    (:push(0x1234_5678), [0x03, 0x78, 0x56, 0x34, 0x12]),
    (:load(7), [0x04, 7]),
    (:store(255), [0x05, 255]),
    (:dup, [0x10]),
    (:drop, [0x11]),
    (:swap, [0x12]),
    (:over, [0x13]),
    (:add, [0x20]),
    (:subtract, [0x21]),
    (:multiply, [0x22]),
    (:divide, [0x23]),
    (:remainder, [0x24]),
    (:less, [0x25]),
    (:equal, [0x26]),
    (:negate, [0x27]),
    (:is_zero, [0x28]),
    (:forward, [0x30]),
    (:turn, [0x31]),
    (:pen_up, [0x32]),
    (:pen_down, [0x33]),
    (:jump(0), [0x40, 0xfb, 0xff, 0xff, 0xff]),
    (:jump_if_zero(5), [0x41, 0, 0, 0, 0]),
    (:jump_if_not_zero(5), [0x42, 0, 0, 0, 0]),
  ]

  for (instruction, bytes) in cases {
    expect written(instruction) == bytes
    expect instruction.byte_size() == bytes.size
    expect read(bytes, 0) == (instruction, bytes.size)
    for size in 1..bytes.size { expect read(bytes[..size], 0) fails :truncated(0) }
  }

  known = cases.map(((_, bytes)) => bytes[0])
  for opcode in 0..256 {
    if not known.has(u8(opcode)) {
      expect read([u8(opcode), 0, 0, 0, 0], 0) fails :unknown_opcode(0)
    }
  }
}

test "a push takes the narrowest form that holds its value" {
  (value, size) = each(
    (127, 2),
    (128, 3),
    (-128, 2),
    (-129, 3),
    (32767, 3),
    (32768, 5),
    (-32768, 3),
    (-32769, 5),
    (0x7fff_ffff, 5),
    (-0x8000_0000, 5),
  )

  instruction = Instruction.push(i32(value))
  expect instruction.byte_size() == size
  expect read(written(instruction), 0) == (instruction, size)
}

test "a branch can't land before the start or past the end" {
  offset = each(-6, 1, 0x7fff_ffff, -0x8000_0000)
  var bytes: List<u8> = [0x40]
  bytes.put_le32(u32.wrap(offset))
  expect read(bytes, 0) fails :branch_outside(0)
}
