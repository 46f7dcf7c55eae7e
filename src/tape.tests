// push 300, dup, jump_if_zero to the end, push 1, subtract, jump to the dup
const countdown: List<u8> = [
  0x02, 0x2c, 0x01, 0x10, 0x41, 8, 0, 0, 0, 0x01, 1, 0x21, 0x40, 0xf2, 0xff, 0xff, 0xff,
]

test "branches name their labels, which are in the program's order" {
  tape = Tape.of(countdown) else panic("it's a program")
  expect tape.branch_ends == [margin + 9, margin + 17]
  expect tape.branch_ends.map(end => tape.code.load_le32(end - 4)) == [2, 1]
  expect tape.landings[1..3].map(each => each.position) == [margin + 3, margin + 17]
  expect tape.landings.map(each => each.branch_count) == [0, 1, 1, 0]
}

test "a branch has to land on an instruction or at the end" {
  for target in -100..100 {
    var bytes = copy countdown
    bytes.store_le32(5, u32.wrap(target - 9))
    expect (Tape.of(bytes) is not none) == [0, 3, 4, 9, 11, 12, 17].has(target)
  }
}

test "every branch is found in a program that has nothing else" {
  tape = Tape.of([u8(0x40), 0, 0, 0, 0].repeat(100)) else panic("it's a program")
  expect tape.branch_ends == List.filled_by(100, i => u32(margin + 5 * i + 5))
}
