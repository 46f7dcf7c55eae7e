import /tests/helpers/samples { countdown_boundaries, countdown_bytes }

test "the instructions that branches land on are labeled" {
  var tape = Tape.of(countdown_bytes) else panic("it's a program")
  labeled = positions_in(tape.starts).filter(at => opcodes.is_labeled(tape.code[at]))
  expect labeled == [program_start + 3, program_start + 17]
  expect tape.labels.target_of(tape.code, program_start + 4) == program_start + 17
  expect tape.labels.target_of(tape.code, program_start + 12) == program_start + 3
}

test "a branch has to land on an instruction or at the end" {
  for target in -100..100 {
    var bytes = copy countdown_bytes
    bytes.store_le32(5, u32.wrap(target - 9))
    expect (Tape.of(bytes) is not none) == countdown_boundaries.has(target)
  }
}

test "the padding doesn't complete a truncated instruction" {
  for size in 1..5 { expect Tape.of([u8(0x03), 0, 0, 0, 0][..size]) is none }
}
