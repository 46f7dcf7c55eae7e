import tidier { Instruction, assemble, disassemble }
import ./helpers/samples { countdown, countdown_boundaries, countdown_bytes }

test "a program with a branch each way, worked by hand" {
  expect assemble(countdown) == countdown_bytes
  expect disassemble(countdown_bytes) == countdown
}

test "the empty program is valid" { expect assemble([]) == [] and disassemble([]) == [] }

test "a truncated instruction is refused" {
  expect disassemble(countdown_bytes[..2]) fails :truncated(0)
  expect disassemble([0x10, 0x40, 0, 0, 0]) fails :truncated(1)
}

test "a branch is accepted only if it lands on an instruction or at the end" {
  for target in -2..countdown_bytes.size + 3 {
    var bytes = copy countdown_bytes
    bytes.store_le32(5, u32.wrap(target - 9))
    if countdown_boundaries.has(target) {
      expect assemble(disassemble(bytes)) == bytes
    } else if 0 <= target <= bytes.size {
      expect disassemble(bytes) fails :branch_into_middle(4)
    } else {
      expect disassemble(bytes) fails :branch_outside(4)
    }
  }
}

test "labels are numbered in order, all through a long program" {
  var instructions = List<Instruction>()
  for label in 0..200 {
    instructions.extend([:label(u32(label)), :jump(u32(199 - label))])
  }

  expect disassemble(assemble(instructions)) == instructions
}

test "labels can be any numbers, but each has to be there once" {
  expect disassemble(assemble([:label(0xffff_ffff), :label(7), :jump(7)])) == [:label(0), :jump(0)]
  expect assemble([:label(1), :jump(2)]) fails :missing_label(2)
  expect assemble([:label(1), :dup, :label(1)]) fails :repeated_label(1)
}

// Each item is a label, a push of some width, and a branch to any of the labels or to the end.
test "every branch's offset reaches its label, and is read back as it" (items: List<(i32, u8)>) {
  targets = items.map(item => Int(item.1) % (items.size + 1))
  var code = List<Instruction>(), positions: List<Int> = [0]
  for i, (value, _) in items {
    code.extend([:label(~u32(i)), :push(value), :jump_if_zero(~u32(targets[i]))])
    push_size = if -128 <= value < 128 { 2 } else if -32768 <= value < 32768 { 3 } else { 5 }
    positions.push(positions[i] + push_size + 5)
  }

  bytes = assemble(code + [Instruction.label(~u32(items.size))])
  expect bytes.size == positions[items.size]
  for i, end in positions[1..] {
    expect end + i32.wrap(bytes.load_le32(end - 4)) == positions[targets[i]]
  }

  // Only the labels that a branch lands on come back, numbered in order.
  used = Set.of(targets)
  var expected = List<Instruction>()
  for i in 0..=items.size {
    if used.has(i) { expected.push(:label(u32(used.count(label => label < i)))) }
    (value, _) = items.get(i) else break
    expected.extend([:push(value), :jump_if_zero(u32(used.count(label => label < targets[i])))])
  }

  expect disassemble(bytes) == expected
}
