import tidier { Instruction, assemble }
import /bench/editor { naive_program }

fn tape_of(bytes: [u8]) -> Tape { Tape.of(bytes) else panic("it's a program") }

test "an untouched tape packs to the same bytes" {
  for seed in 0..30 {
    bytes = assemble(naive_program(seed, 10 * seed))
    expect pack(tape_of(bytes)) == bytes
  }
}

test "a push is narrowed as far as its value allows, wherever it is in a block" {
  value = i32(each(0, -1, 127, 128, -128, -129, 32767, 32768, -32768, -32769, 1 << 24, -1 << 24))
  for at in 58..66 {
    var wide = List.filled(at, opcodes.dup)
    wide.push(opcodes.push32)
    wide.put_le32(u32.wrap(value))
    expect pack(tape_of(wide)) == wide[..at] + assemble([:push(value)])
  }
}

test "a hole is closed, and the branches across it are repaired" {
  var tape = tape_of(assemble([:label(0), :jump_if_zero(1), :push(300), :jump(0), :label(1)]))
  tape.starts[1] &= ~(u64(1) << 5)
  expect pack(tape) == assemble([:label(0), :jump_if_zero(1), :jump(0), :label(1)])
}
