// What a refusal says, and which fault it names if there are several.

import tidier { Instruction, Invalid, assemble, tidy, tidy_with_origins }

// Checks that both ways of tidying refuse some bytes alike, and returns why.
fn refusal_of(bytes: [u8]) -> Invalid {
  _ = tidy(bytes) catch refusal {
    expect tidy_with_origins(bytes) fails refusal
    return refusal
  }

  panic("the bytes should be refused")
}

fn assembly_refusal_of(code: [Instruction]) -> Text {
  _ = assemble(code) catch refusal { return "{refusal}" }
  panic("the instructions should be refused")
}

test "each refusal can be printed" {
  expect "{refusal_of([0x30, 0x02, 0x05])}" == "the instruction at byte 1 is cut short"
  expect "{refusal_of([0x30, 0xff])}" == "byte 1 isn't a known opcode"
  expect "{refusal_of([0x30, 0x40, 9, 0, 0, 0])}"
    == "the branch at byte 1 lands outside the program"
  expect "{refusal_of([0x01, 5, 0x40, 0xfa, 0xff, 0xff, 0xff])}"
    == "the branch at byte 2 lands in the middle of an instruction"
}

test "a branch into the middle of an instruction gives way to a later fault of another kind" {
  expect refusal_of([0x40, 0xfc, 0xff, 0xff, 0xff, 0x02, 0x01]) == :truncated(5)
  expect refusal_of([0x40, 0xfc, 0xff, 0xff, 0xff, 0x30]) == :branch_into_middle(0)
}

test "otherwise the first fault is given" {
  expect refusal_of([0x40, 9, 0, 0, 0, 0xff]) == :branch_outside(0)
}

test "assembling says which label is missing, or first which is repeated" {
  expect assembly_refusal_of([:jump(2)]) == "a branch goes to label 2, which isn't in the program"
  expect assembly_refusal_of([:jump(2), :label(1), :label(1)])
    == "label 1 is in the program more than once"
}
