// Finds the few instructions where a rule may end, so that the window can skip all the rest.

part proofs/stops

import masks { bitmask_x64 }
import ../../definitions/format { target_at }
import ../../definitions/meaning { byte_at, value_at }
import ../../lemmas/rules/windows { pair_matches, quadruple_matches, triple_matches }
import ../../lemmas/sheet { Sheet }
import ../blocks { Follower, block_size, is_clear_between, is_set }
import ../opcodes
import ../tape { program_start }

// Returns a mask for each block. A needless stop only costs time, but a missing one loses a
// rewrite.
pub simd fn find_stops(code: [u8], starts: [u64], sheet: ProofOnly<Sheet>) -> List<u64> {
  require code.size == starts.size * block_size
  proved require sheet.is_sound() and sheet == Sheet.of(code, starts, sheet.landings)

  claim result.size == starts.size
  claim every last in program_start..sheet.end() + 1 {
    if needs_stop(sheet, last) { is_set(result, stop_for(sheet, last)) }
  } by {
    every_rule_has_stop(sheet, last)
  }

  claim never panics
  claim terminates

  var stops = List.filled(starts.size, u64(0)), followers = Followers {}
  for block in program_start / block_size..starts.size - 1 {
    invariant stops.size == starts.size and followers.track(sheet, sheet.previous(64 * block))
    invariant every at in program_start..64 * block {
      if sheet.is_live(at) and is_stop(sheet, at) { is_set(stops, at) }
    }

    spec view = Block { sheet, at: 64 * block, live: starts[block] }
    prove view.is_true()
    if starts[block] != 0 {
      stops[block] =
        stops_in(code, block * block_size, starts[block], edit followers, proof_only(view))
    }
  }

  stops
}

// Whether a rule ends at an instruction. The rules that begin with a jump are only covered where no
// hole follows it, and nothing has been threaded.
pub spec fn needs_stop(sheet: Sheet, last: Int) -> Bool {
  opaque

  before = sheet.previous(last)
  earlier = sheet.previous(before)
  is_covered = sheet.opcode(before) != opcodes.jump or (last == before + 5 and sheet.is_unmerged())
  (pair_matches(sheet, before, last) and is_covered)
    or triple_matches(sheet, earlier, before, last)
    or quadruple_matches(sheet, sheet.previous(earlier), earlier, before, last)
}

// The window goes on from a jump to whatever follows it.
pub spec fn stop_for(sheet: Sheet, last: Int) -> Int {
  if sheet.opcode(sheet.previous(last)) == opcodes.jump { sheet.previous(last) } else { last }
}

data Followers {
  pushes: Follower = Follower {},
  loads: Follower = Follower {},
  ones: Follower = Follower {},
  operands: Follower = Follower {},
  tests: Follower = Follower {},
  forks: Follower = Follower {},
}

inline fn stops_in(
  code: [u8],
  at: Size,
  live: u64,
  edit followers: Followers,
  block: ProofOnly<Block>,
) -> u64 {
  proved require block.is_true()
    and block.sheet.code == code
    and block.at == at
    and block.live == live
  proved require live != 0
    and program_start <= at <= code.size - 128
    and followers.track(block.sheet, block.sheet.previous(at))

  claim every k in 0..64 {
    if has_bit(live, k) and is_stop(block.sheet, at + k) { has_bit(result, k) }
  }

  claim followers.track(block.sheet, block.sheet.previous(at + 64))
  claim never panics
  claim terminates

  here = Masks.of(code, at, live, block)
  stops_among(here, followers.after(here, live, block), block)
}

// A block's instructions, by what they are.
data Masks {
  labeled: u64,
  push: u64,
  zero: u64,
  one: u64,
  load: u64,
  store: u64,
  dup: u64,
  drop: u64,
  swap: u64,
  operator: u64,
  scaling: u64,
  unary: u64,
  jump: u64,
  conditional: u64,
  nothing: u64,
  other_variable: u64,
  odd_jump: u64,
}

inline fn Masks.of(code: [u8], at: Size, live: u64, block: ProofOnly<Block>) -> Masks {
  proved require block.is_true()
    and block.sheet.code == code
    and block.at == at
    and block.live == live
  proved require program_start <= at <= code.size - 128

  claim result.describe(block)

  var row = [u8(0); block_size]
  for k in 0..block_size { row[k] = opcodes.unlabeled(code[at + k]) }
  prove every k in 0..64 { row[k] == block.sheet.opcode(at + k) }

  push = live & bitmask_x64(k => opcodes.is_push(row[k]))
  load = live & bitmask_x64(k => row[k] == opcodes.load)
  jump = live & bitmask_x64(k => row[k] == opcodes.jump)
  Masks {
    push,
    load,
    jump,
    labeled: live & bitmask_x64(k => opcodes.is_labeled(code[at + k])),
    store: live & bitmask_x64(k => row[k] == opcodes.store),
    dup: live & bitmask_x64(k => row[k] == opcodes.dup),
    drop: live & bitmask_x64(k => row[k] == opcodes.drop),
    swap: live & bitmask_x64(k => row[k] == opcodes.swap),
    operator: live & bitmask_x64(k => opcodes.is_operator(row[k])),
    scaling: live & bitmask_x64(k => opcodes.is_multiply_or_divide(row[k])),
    unary: live & bitmask_x64(k => opcodes.is_unary(row[k])),
    conditional: live & bitmask_x64(k => opcodes.is_conditional(row[k])),
    nothing: live & bitmask_x64(k => row[k] == opcodes.nothing),
    other_variable: (load <<% 2) & bitmask_x64(k => code[at + k - 1] != code[at + k + 1]),

    // Only a push's first byte is looked at, so 256 passes for a zero.
    zero: push & bitmask_x64(k => code[at + k + 1] == 0),
    one: push & bitmask_x64(k => code[at + k + 1] == 1),

    // A jump is fine if a label follows it, and it goes somewhere else.
    odd_jump: jump
      & bitmask_x64(k => (code[at + k + 5] < opcodes.labeled) | (code[at + k + 1] == 0)),
  }
}

// A block's instructions, by the kind that's just before them.
data After { operands: u64, one: u64, testable: u64, load: u64, fork: u64 }

inline fn Followers.after(edit self, here: Masks, live: u64, block: ProofOnly<Block>) -> After {
  proved require block.is_true() and block.live == live and live != 0 and here.describe(block)
  proved require @track(block.sheet, block.sheet.previous(block.at))

  claim result.describe(block) and @track(block.sheet, block.sheet.previous(block.at + 64))

  second_constant = follow(edit @pushes, :push, here.push, live, block) & (here.push | here.dup)
  After {
    operands: follow(
      edit @operands,
      :operands,
      second_constant | here.zero | here.swap,
      live,
      block,
    ),
    one: follow(edit @ones, :one, here.one, live, block),
    testable: follow(edit @tests, :testable, here.push | here.unary, live, block),
    load: follow(edit @loads, :load, here.load, live, block),
    fork: follow(edit @forks, :fork, here.conditional | here.nothing, live, block),
  }
}

inline fn stops_among(here: Masks, after: After, block: ProofOnly<Block>) -> u64 {
  proved require here.describe(block) and after.describe(block)

  claim every k in 0..64 {
    if has_bit(block.live, k) and is_stop(block.sheet, block.at + k) { has_bit(result, k) }
  }

  var found = here.swap | (here.drop & ~after.fork)
  found |= (after.operands & here.operator) | (after.one & here.scaling)
  found |= after.testable & (here.unary | here.conditional)
  found |= after.load & here.store & ~here.other_variable
  prove every k in 0..64 {
    if has_bit(block.live, k) and is_plain_stop(block.sheet, block.at + k) { has_bit(found, k) }
  }

  at_branches =
    (after.fork & (here.jump | here.labeled)) | (here.jump & here.labeled) | here.odd_jump
  (found & ~here.labeled) | at_branches
}

// The kinds of instruction that a stop may come after. `is_kind` says which are in each.
type Kind = push | operands | one | testable | load | fork

inline fn follow(
  edit follower: Follower,
  kind: Kind,
  mask: u64,
  live: u64,
  block: ProofOnly<Block>,
) -> u64 {
  proved require block.is_true() and block.live == live and live != 0 and block.has_kind(kind, mask)
  proved require tracks(follower, block.sheet, kind, block.sheet.previous(block.at))

  claim every k in 0..64 {
    has_bit(result, k)
      == (has_bit(live, k) and is_kind(block.sheet, kind, block.sheet.previous(block.at + k)))
  } by {
    finds_previous(block, k)
  }

  claim tracks(follower, block.sheet, kind, block.sheet.previous(block.at + 64)) by {
    finds_previous(block, 64)
  }

  prove mask & ~live == 0 by bits
  follower.after(mask, live)
}
