// A program that's decoded where it lies. Instructions are rewritten in place, and one that's
// removed leaves a hole, so every offset stays right until the tape is packed.

part proofs/tape

import ../bytecode/instruction { Instruction, branch_size, max_program_size }
import ../definitions/format {
  is_boundary, is_branch_at, is_opcode, is_program, is_start, is_whole, lands_well, lies_at,
  reads_alike, size_for, steps_over, target_at,
}
import ../definitions/meaning { act_alike, listing_of, operands_read_alike }
import ../lemmas/lineage { descends, own_origins }
import ../lemmas/moves { is_moved, moving_descends, moving_is_safe, repaired }
import ../lemmas/sheet { Sheet, branches_to, goes_to }
import ./blocks { Position, block_size, has_position, is_set, lists_bits, positions_in }
import ./labels { Labels, written_target }
import ./opcodes
import ./scanner { Scan, are_known, is_scanned, scan }

// There's a block of padding before the program, and at least one after it.
pub const program_start = block_size

// No rule takes this instruction, so a window can rest on it.
const padding = opcodes.forward

pub data Tape {
  code: List<u8>,
  end: Size,          // The padding here is always labeled, so unreachable code ends at it.
  starts: List<u64>,  // A mask for each block, of the instructions that haven't been removed.
  labels: Labels,
  short_branches: List<Position>,  // Those that skipped at most a jump's length, when decoded.

  // For each spot, the position of the original instruction that the one there stands for. It's
  // empty unless origins are wanted.
  origins: List<Position> = [],
}

pub spec fn Tape.sheet(self) -> Sheet { Sheet.of(@code, @starts, @labels.landings) }

// Whether the tape is sound, and does just what a program does.
pub spec fn Tape.acts_like(self, listing: [Instruction]) -> Bool {
  @is_sound() and act_alike(listing, @sheet().listing())
}

pub spec fn Tape.is_sound(self) -> Bool { @sheet().is_sound() and @sheet().end() == @end }

// Whether nothing has been rewritten yet.
pub spec fn Tape.is_fresh(self) -> Bool {
  @sheet().is_intact_from(program_start)
    and @sheet().is_unmerged()
    and are_short(@sheet(), @short_branches)
}

pub spec fn are_short(sheet: Sheet, branches: [Position]) -> Bool {
  are_in_order(branches) and every branch in branches { is_short(sheet, branch) }
}

pub spec fn is_short(sheet: Sheet, branch: Int) -> Bool {
  sheet.has(branch)
    and sheet.is_branch(branch)
    and branch + 5 <= target_at(sheet.code, branch) <= branch + 10
}

pub spec fn are_in_order(branches: [Position]) -> Bool {
  every j in 0..branches.size {
    every i in 0..j { branches[i] + 5 <= branches[j] }
  }
}

// Returns none if the bytes aren't a program. `program.decode` can say why.
pub fn Tape.of(bytes: [u8]) -> Tape? {
  require bytes.size <= max_program_size

  claim (result is not none) == is_program(bytes)
  claim if result is some(tape) {
    tape.acts_like(listing_of(bytes)) and tape.is_fresh() and tape.end == program_start + bytes.size
  }

  claim if result is some(tape) {
    tape.origins.is_empty()
      and is_moved(tape.sheet().listing(), listing_of(bytes), unpadded_places(tape.end))
  }

  claim never panics
  claim terminates

  end = program_start + bytes.size
  var code = padded(bytes)
  Scan { starts, branches, has_unknown_opcode } = scan(code)
  proof padding_hides_no_fault(bytes, code)
  if has_unknown_opcode { return none }
  if not has_position(starts, end) { return none }  // The last instruction is truncated.

  positions = positions_in(branches)
  proof branches_are_found(bytes, code, starts, branches, positions)
  spec (plain, found) = (code, positions)
  (labels, short_branches) = try label_targets(edit code, end, starts, positions)
  proof {
    sheet = Sheet.of(code, starts, labels.landings)
    decoded_sheet_is_right(bytes, plain, found, sheet)
    prove every branch in short_branches { is_short(sheet, branch) } by {
      decoded_spot_is_right(bytes, plain, found, sheet, branch)
    }
  }

  Tape { code, end, starts, labels, short_branches }
}

// The same, where each instruction starts as its own origin.
pub fn Tape.with_origins(bytes: [u8]) -> Tape? {
  require bytes.size <= max_program_size

  claim (result is not none) == is_program(bytes)
  claim if result is some(tape) {
    tape.acts_like(listing_of(bytes))
      and tape.end == program_start + bytes.size
      and tape.origins.size == tape.code.size
      and descends(listing_of(bytes), own_origins(bytes.size), tape.sheet().listing(), tape.origins)
  }

  claim never panics
  claim terminates

  var tape = try Tape.of(bytes)
  tape.origins = List.filled_by(tape.code.size, at => u32(max(at - program_start, 0)))
  proof moving_descends(
    tape.sheet().listing(),
    tape.origins,
    listing_of(bytes),
    own_origins(bytes.size),
    unpadded_places(tape.end),
  )
  tape
}

inline fn padded(bytes: [u8]) -> List<u8> {
  claim is_padded(bytes, result)

  size = (program_start + bytes.size + 1).round_up(block_size) + block_size
  var code = List<u8>()
  code.reserve_exact(size)
  code.grow_to(program_start, padding)
  code.extend(bytes)
  code.grow_to(size, padding)
  code
}

// Returns whether the last thing on the tape is a move, a turn or a pen change, and not a label.
pub fn Tape.ends_with_command(self) -> Bool {
  last = @end - 1
  has_position(@starts, last)
    and opcodes.is_command(opcodes.unlabeled(@code[last]))
    and @labels.cells[@end] == 1
}

// Also returns the short branches. Returns none if a branch lands outside the program, or in the
// middle of an instruction.
simd fn label_targets(
  edit code: [u8],
  end: Size,
  starts: [u64],
  take branches: List<Position>,
) -> (Labels, List<Position>)? {
  require end < code.size
  proved require code.size == 64 * starts.size
    and end < program_start + (1 << 31)
    and is_set(starts, end)
  proved require are_apart(branches, starts, end)

  claim (result is not none)
    == every branch in old branches { lands_on_tape(old code, starts, end, branch) }
  claim if result is some((labels, short)) {
    labels.landings.is_sound()
      and labels.landings.roots.size == end + 1
      and (every at, root in labels.landings.roots { root == at })
      and is_counted(old code, code, old branches, labels.landings.counts)
      and are_short_ones(old code, old branches, short)
  }

  claim never panics

  var cells = List.filled(end + 1, u32(0))
  code[end] |= opcodes.labeled
  cells[end] = 1
  var short_count: Size = 0
  for i in 0..branches.size {
    invariant every j in i..branches.size { branches[j] == (old branches)[j] }
    invariant every at in 0..code.size { is_set(starts, at) or code[at] == (old code)[at] }
    invariant cells.sum() == i + 1
    invariant is_counted(old code, code, (old branches)[..i], cells.map(cell => Int(cell)))
    invariant are_short_ones(old code, (old branches)[..i], branches[..short_count])
    invariant i == 0 or 5 * i <= (old branches)[i - 1]

    branch = branches[i]
    target = written_target(code, branch)
    prove target == target_at(old code, branch)
    if not program_start <= target <= end or not has_position(starts, target) { return none }
    spec (code_before, counts_before) = (code, cells.map(cell => Int(cell)))
    code[target] |= opcodes.labeled
    cells[target] += 1
    proof counts_one_more(
      old code,
      code_before,
      code,
      old branches,
      i,
      counts_before,
      cells.map(cell => Int(cell)),
    )

    // The short ones gather at the front, with no branch to mispredict.
    branches[short_count] = branch
    short_count += Int(u64.wrap(target - branch - branch_size) <= branch_size)
  }

  branches.truncate(short_count)
  (Labels(cells), branches)
}
