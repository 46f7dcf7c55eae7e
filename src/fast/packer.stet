// Turns a tape back into a program. It narrows the pushes, repairs the offsets and closes the
// holes.

part proofs/layout, proofs/packing

import masks { bitmask_x64 }
import ../bytecode/instruction { Instruction, branch_size }
import ../definitions/format {
  is_boundary, is_opcode, is_program, is_whole, lands_well, size_for, steps_over, target_at,
}
import ../definitions/meaning { act_alike, gap, listing_of, operands_read_alike, value_at }
import ../lemmas/lineage { descends, is_visitable }
import ../lemmas/moves {
  is_moved, moving_descends, moving_is_safe, place_has_a_spot, spot_for, repaired,
}
import ../lemmas/sheet { Sheet, lands_on_label }
import ./blocks {
  Position, Widths, block_size, has_lane, has_position, is_set, nowhere, positions_in,
}
import ./labels { Labels }
import ./opcodes
import ./tape { Tape, program_start }

pub fn pack(take tape: Tape) -> List<u8> {
  proved require tape.is_sound()

  // Only gaps are left out, and each branch goes to the new place of its old target.
  spec sheet = (old tape).sheet()
  claim is_moved(sheet.listing(), listing_of(result), places_of(sheet))
  claim is_program(result) and result.size <= sheet.end() - program_start
  claim act_alike(sheet.listing(), listing_of(result))
  claim never panics
  claim terminates

  (layout, branches) = lay_out(edit tape.code, tape.starts, proof_only(sheet))
  repair_offsets(
    edit tape.code,
    edit tape.labels,
    layout,
    positions_in(branches),
    proof_only(sheet),
  )
  spec loose = tape.code
  close_holes(edit tape.code, layout, proof_only(sheet))
  packed = copy tape.code[..packed_position(layout, tape.end, proof_only(sheet))]
  prove every at in program_start..tape.end {
    if is_kept(sheet, at) { place_of(sheet, at) < packed.size }
  } by {
    places_are_in_order(sheet, at, tape.end)
  }

  proof packing_is_safe(sheet, loose, packed)
  packed
}

// Also returns an origin for each packed byte, and for the end. An operand's is `nowhere`.
pub fn pack_with_origins(take tape: Tape) -> (List<u8>, List<Position>) {
  proved require tape.is_sound() and tape.origins.size == tape.code.size

  spec sheet = (old tape).sheet()
  spec packed = listing_of(result.0)
  claim is_program(result.0) and result.0.size <= sheet.end() - program_start
  claim act_alike(sheet.listing(), packed)
  claim descends(sheet.listing(), (old tape).origins, packed, result.1)
  claim result.1.size == result.0.size + 1
    and every at, each in result.1 { is_visitable(packed, at) or each == nowhere }
  claim never panics
  claim terminates

  origins = packed_origins(tape)
  bytes = pack(tape)
  proof origins_are_packed((old tape).sheet(), (old tape).origins, listing_of(bytes), origins)
  (bytes, origins)
}

fn packed_origins(tape: Tape) -> List<Position> {
  proved require tape.is_sound() and tape.origins.size == tape.code.size

  spec sheet = tape.sheet()
  claim result.size == place_of(sheet, tape.end) + 1
    and result[result.size - 1] == tape.origins[tape.end]
  claim has_origins_up_to(sheet, tape.origins, result, tape.end)
  claim never panics
  claim terminates

  var code = copy tape.code  // Laying it out changes its opcodes.
  (layout, _) = lay_out(edit code, tape.starts, proof_only(sheet))
  var origins = List<Position>()
  origins.reserve_exact(packed_position(layout, tape.end, proof_only(sheet)) + 1)
  for at in program_start..tape.end {
    invariant origins.size == place_of(sheet, at)
      and has_origins_up_to(sheet, tape.origins, origins, at)

    if not has_lane(layout[at / block_size].bytes, at % block_size) { continue }
    origins.push(if has_position(tape.starts, at) { tape.origins[at] } else { nowhere })
  }

  origins.push(tape.origins[tape.end])
  origins
}

// Which of a block's bytes are kept, and where the first of them goes.
data Kept { bytes: u64 = 0, packed_at: Position = 0 }

inline fn packed_position(layout: [Kept], at: Size, sheet: ProofOnly<Sheet>) -> Size {
  proved require is_laid_out(sheet, layout, layout.size - 1)
    and program_start <= at < sheet.code.size - 64

  claim result == place_of(sheet, at)

  kept = layout[at / block_size]
  proof counts_places(sheet, 64 * (at / 64), kept.bytes, at % 64)
  kept.packed_at + (kept.bytes & ((u64(1) << (at % block_size)) - 1)).count_ones()
}

// Gives each instruction its final opcode. Returns what's kept of each block, and its branches.
simd fn lay_out(
  edit code: [u8],
  starts: [u64],
  sheet: ProofOnly<Sheet>,
) -> (List<Kept>, List<u64>) {
  require code.size == starts.size * block_size
  proved require sheet.is_sound() and sheet == Sheet.of(code, starts, sheet.landings)

  claim is_laid_out(sheet, result.0, starts.size - 1) and is_narrowed(sheet, code, code.size - 64)
  claim result.1.size == starts.size
    and every at in 0..code.size { is_set(result.1, at) == is_live_branch(sheet, at) }
  claim never panics
  claim terminates

  var layout = List.filled(starts.size, Kept {}), branches = List.filled(starts.size, u64(0))
  var carried: u64 = 0, packed_at: Position = 0
  for block in program_start / block_size..starts.size - 1 {
    invariant packed_at == place_of(sheet, 64 * block) and is_overhang(sheet, 64 * block, carried)
    invariant branches.size == starts.size and every at in 0..code.size {
      is_set(branches, at) == (at < 64 * block and is_live_branch(sheet, at))
    }

    live = starts[block]
    row = narrow_block(edit code, block * block_size, live, sheet)
    (bytes, branching) = keep_block(row, live, edit carried, sheet, proof_only(64 * block))
    layout[block] = Kept { bytes, packed_at }
    branches[block] = branching
    proof counts_places(sheet, 64 * block, bytes, 64)
    packed_at += u32(bytes.count_ones())
  }

  (layout, branches)
}

// Also returns the block's new bytes.
inline fn narrow_block(
  edit code: [u8],
  at: Size,
  live: u64,
  sheet: ProofOnly<Sheet>,
) -> [u8; block_size] {
  proved require program_start <= at <= code.size - 128 and is_narrowed(sheet, code, at)
  proved require every k in 0..64 { has_bit(live, k) == sheet.is_live(at + k) }

  claim is_narrowed(sheet, code, at + 64)
    and every k in 0..64 { result[k] == final_byte(sheet, at + k) }

  var row = [u8(0); block_size]
  for k in 0..block_size {
    invariant every j in 0..k { row[j] == final_byte(sheet, at + j) }

    byte = code[at + k]
    opcode = narrowed(
      opcodes.unlabeled(byte),
      code[at + k + 1],
      code[at + k + 2],
      code[at + k + 3],
      code[at + k + 4],
    )

    row[k] = if has_lane(live, k) { opcode } else { byte }
  }

  for k in 0..block_size { code[at + k] = row[k] }
  row
}

// Returns the bytes of a block that are kept, and its branches. `carried` is the operand that hangs
// over from the block before.
inline fn keep_block(
  row: [u8; block_size],
  live: u64,
  edit carried: u64,
  sheet: ProofOnly<Sheet>,
  at: ProofOnly<Size>,
) -> (u64, u64) {
  proved require sheet.is_sound() and is_overhang(sheet, at, carried)
  proved require every k in 0..64 { has_bit(live, k) == sheet.is_live(at + k) }
  proved require every k in 0..64 { row[k] == final_byte(sheet, at + k) }

  claim are_kept(sheet, at, result.0) and is_overhang(sheet, at + 64, carried)
  claim every k in 0..64 { has_bit(result.1, k) == is_live_branch(sheet, at + k) } by {
    final_opcode_is_right(sheet, at + k)
  }

  branch = bitmask_x64(k => row[k] >= opcodes.jump)
  four = branch | bitmask_x64(k => row[k] == opcodes.push32)
  widths = Widths {
    one: four | bitmask_x64(k => row[k] <= opcodes.store),
    two: four | bitmask_x64(k => row[k] == opcodes.push16),
    four,
  }

  opcodes_kept = live & bitmask_x64(k => row[k] != opcodes.nothing)
  proof operands_are_kept(sheet, at, live, widths, carried, opcodes_kept)
  bytes = opcodes_kept | widths.operands(live) | carried
  carried = widths.overhang(live)
  (bytes, live & branch)
}

// Returns the narrowest push that holds a push's value, given the four bytes after its opcode. Any
// other opcode stays as it is.
inline fn narrowed(opcode: u8, first: u8, second: u8, third: u8, fourth: u8) -> u8 {
  fits16 = (third == sign_of(second)) & (fourth == third)
  shorter = if (opcode == opcodes.push32) & fits16 { opcodes.push16 } else { opcode }
  if (shorter == opcodes.push16) & (second == sign_of(first)) { opcodes.push8 } else { shorter }
}

inline fn sign_of(byte: u8) -> u8 {
  if byte >= 0x80 { 0xff } else { 0 }
}

simd fn repair_offsets(
  edit code: [u8],
  edit labels: Labels,
  layout: [Kept],
  branches: [Position],
  sheet: ProofOnly<Sheet>,
) {
  proved require sheet.is_sound()
    and labels.landings == sheet.landings
    and lists_branches(sheet, branches)
  proved require is_laid_out(sheet, layout, layout.size - 1)
    and is_narrowed(sheet, code, code.size - 64)

  claim is_repaired(sheet, code, code.size)
  claim never panics
  claim terminates

  spec var done = 0
  proof narrowing_keeps_operands(sheet, code)
  for i, branch in branches {
    invariant labels.landings == sheet.landings and is_repaired(sheet, code, done)
    invariant done == if i == 0 { 0 } else { branches[i - 1] + 1 }

    proof lands_on_label(sheet, branch)
    prove sheet.is_whole(branch) and is_repaired_at(sheet, code, done, branch)
    proof operands_read_alike(code, branch, sheet.code, branch, opcodes.jump)
    spec earlier = code
    target = labels.target_of(code, branch)
    offset =
      packed_position(layout, target, sheet) - packed_position(layout, branch, sheet) - branch_size
    write_offset(edit code, branch, offset)
    prove every at in done..branch { not is_live_branch(sheet, at) }
    proof repairs_one_more(sheet, earlier, code, done, branch)
    spec done = branch + 1
  }

  prove every at in done..code.size { not is_live_branch(sheet, at) }
}

inline fn write_offset(edit code: [u8], branch: Size, offset: Int) {
  proved require -(1 << 31) <= offset < 1 << 31

  claim target_at(code, branch) == branch + branch_size + offset
  claim every at in 0..code.size { branch < at < branch + 5 or code[at] == (old code)[at] }

  code.store_le32(branch + 1, u32.wrap(offset))  // A negative one is in two's complement.
}

// Moves the bytes that are kept to the front, with one shuffle for each group of eight. The padding
// before the program keeps what's written away from what's still to be read.
simd fn close_holes(edit code: [u8], layout: [Kept], sheet: ProofOnly<Sheet>) {
  require code.size == layout.size * block_size
  proved require is_laid_out(sheet, layout, layout.size - 1) and layout.size > 2

  claim is_gathered(sheet, old code, code, code.size - 64)
  claim never panics
  claim terminates

  for block in program_start / block_size..layout.size - 1 {
    Kept { bytes, packed_at } = layout[block]

    // One test here saves a guard on each write.
    if packed_at > block * block_size { panic("packing only moves bytes back") }
    var to: Size = packed_at
    for group in 0..8 {
      invariant to == place_of(sheet, 64 * block + 8 * group)

      spec earlier = code
      kept = u8.wrap(bytes >> (8 * group))
      gather(edit code, block * block_size + 8 * group, to, kept)
      proof closes_one_more(sheet, old code, earlier, code, 64 * block + 8 * group, kept)
      to += kept.count_ones()
    }
  }
}

// Copies those of eight bytes that are kept, and may write anything in the rest of 16.
inline fn gather(edit code: [u8], from: Size, to: Size, kept: u8) {
  claim is_group_gathered(old code, code, from, to, kept)

  var row = [u8(0); 16], packed = [u8(0); 16]
  for k in 0..16 { row[k] = code[from + k] }
  for k in 0..16 { packed[k] = row[Int(set_bits[kept][k])] }
  prove every k in 0..8 {
    if has_bit(kept, k) { packed[rank_of(kept, k)] == code[from + k] }
  } by {
    table_is_right(kept, k)
  }

  code[to..to + 16].copy_from(packed)
}

type Bit = u8 where it < 8

// For each byte, the positions of the bits that are set in it.
const set_bits: [[Bit; 16]; 256] = set_bit_table()

fn set_bit_table() -> [[Bit; 16]; 256] {
  var rows: [[Bit; 16]; 256] = [[0; 16]; 256]
  for byte, edit row in rows {
    for k, position in positions_in([u64(byte)]) { row[k] = u8(position) }
  }

  rows
}
