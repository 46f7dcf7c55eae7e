import tidier { Instruction, assemble }
import /bench/editor { naive_program }

const small_piece = 128

fn tidied_whole(bytes: [u8]) -> List<u8>? { pack(try tidied_tape(bytes)) }

fn moves(count: Size) -> List<Instruction> {
  [Instruction.push(7), Instruction.forward].repeat(count)
}

test "an editor's program is cut, and its pieces tidy to the same bytes" {
  bytes = assemble(naive_program(each(0..10), 2000))
  expect propose_bounds(bytes, small_piece).size > 10
  expect tidy_in_pieces(bytes, small_piece) == tidied_whole(bytes)
}

test "no cut is proposed under a branch, however long it is" {
  (first, last) = each(
    (Instruction.label(0), Instruction.jump_if_zero(0)),
    (Instruction.jump_if_zero(0), Instruction.label(0)),
  )
  bytes = assemble(moves(100) + [first] + moves(300) + [last] + moves(100))
  bounds = propose_bounds(bytes, small_piece)
  expect bounds.size > 4 and not bounds.any(bound => 300 < bound < 1205)
  expect tidy_in_pieces(bytes, small_piece) == bytes
}

test "a cut in unreachable code is given up" {
  endless: List<Instruction> = [:label(0), :jump(0)]
  bytes = assemble(endless + moves(300))
  expect tidy_in_pieces(bytes, small_piece) is none
  expect tidy(bytes, small_piece) == assemble(endless)
}

test "so is a cut inside an instruction, where decoding never falls into step" {
  bytes = assemble(List.filled(300, Instruction.push(0x0130)))
  expect tidy_in_pieces(bytes, small_piece) is none
  expect tidy(bytes, small_piece) == bytes
}

test "damage is found in any piece" {
  whole = assemble(naive_program(1, 400))
  for at in 0..whole.size {
    var bytes = copy whole
    bytes[at] ^= u8(1) << (at % 8)
    expect tidy(bytes, small_piece) == tidied_whole(bytes)
  }
}
