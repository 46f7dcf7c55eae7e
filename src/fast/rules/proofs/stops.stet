part of stops

spec fn is_kind(sheet: Sheet, kind: Kind, at: Int) -> Bool {
  (opcode, operand) = (sheet.opcode(at), sheet.byte(at + 1))
  is_push = opcode <= opcodes.push32
  match kind {
    :push => is_push
    :operands => (sheet.opcode(sheet.previous(at)) <= opcodes.push32
        and (is_push or opcode == opcodes.dup))
      or (is_push and operand == 0)
      or opcode == opcodes.swap
    :one => is_push and operand == 1
    :testable => is_push or opcodes.is_unary(opcode)
    :load => opcode == opcodes.load
    :fork => opcodes.is_conditional(opcode) or opcode == opcodes.nothing
  }
}

// What `stops_in` finds, for one instruction.
spec fn is_stop(sheet: Sheet, at: Int) -> Bool {
  (opcode, before) = (sheet.opcode(at), sheet.previous(at))
  after_fork = is_kind(sheet, :fork, before)
  if opcode == opcodes.jump {
    return after_fork
      or sheet.byte(at) >= opcodes.labeled
      or sheet.byte(at + 5) < opcodes.labeled
      or sheet.byte(at + 1) == 0
  }

  if sheet.byte(at) >= opcodes.labeled { after_fork } else { is_plain_stop(sheet, at) }
}

// The same, for one that has no label and isn't a jump.
spec fn is_plain_stop(sheet: Sheet, at: Int) -> Bool {
  opaque

  (opcode, before) = (sheet.opcode(at), sheet.previous(at))
  match opcode {
    opcodes.swap => true
    opcodes.drop => not is_kind(sheet, :fork, before)
    opcodes.add..=opcodes.equal => is_kind(sheet, :operands, before)
      or (is_kind(sheet, :one, before) and opcodes.is_multiply_or_divide(opcode))
    opcodes.negate | opcodes.is_zero | opcodes.jump_if_zero | opcodes.jump_if_not_zero =>
      is_kind(sheet, :testable, before)
    opcodes.store => is_kind(sheet, :load, before) and not follows_other_load(sheet, at)
    else => false
  }
}

spec fn follows_other_load(sheet: Sheet, at: Int) -> Bool {
  sheet.is_live(at - 2)
    and sheet.opcode(at - 2) == opcodes.load
    and sheet.byte(at - 1) != sheet.byte(at + 1)
}

proof fn every_rule_has_stop(sheet: Sheet, last: Int) {
  require sheet.is_sound(), program_start <= last <= sheet.end(), needs_stop(sheet, last)

  spec stop = stop_for(sheet, last)
  claim program_start <= stop <= last and sheet.is_live(stop) and is_stop(sheet, stop)

  before = sheet.previous(last)
  unfold needs_stop(sheet, last)
  if sheet.has(before) { prove sheet.is_whole(before) }
  low_byte_comes_first(sheet.code, before, sheet.opcode(before))
}

proof fn low_byte_comes_first(code: [u8], at: Int, opcode: u8) {
  claim if 0 <= value_at(code, at, opcode) <= 1 {
    byte_at(code, at + 1) == value_at(code, at, opcode)
  }

  claim if at >= 0 and target_at(code, at) == at + 5 { byte_at(code, at + 1) == 0 }
}

// One block of a sheet, and the mask of its instructions.
spec data Block { sheet: Sheet, at: Int, live: u64 }

spec fn Block.is_true(self) -> Bool {
  @at >= 0 and every k in 0..64 { has_bit(@live, k) == @sheet.is_live(@at + k) }
}

spec fn Block.has_kind(self, kind: Kind, mask: u64) -> Bool {
  every k in 0..64 {
    has_bit(mask, k) == (has_bit(@live, k) and is_kind(@sheet, kind, @at + k))
  }
}

spec fn tracks(follower: Follower, sheet: Sheet, kind: Kind, latest: Int) -> Bool {
  follower.carried == Int(is_kind(sheet, kind, latest))
}

spec fn Followers.track(self, sheet: Sheet, latest: Int) -> Bool {
  tracks(@pushes, sheet, :push, latest)
    and tracks(@loads, sheet, :load, latest)
    and tracks(@ones, sheet, :one, latest)
    and tracks(@operands, sheet, :operands, latest)
    and tracks(@tests, sheet, :testable, latest)
    and tracks(@forks, sheet, :fork, latest)
}

proof fn finds_previous(block: Block, k: Int) {
  require block.is_true(), 0 <= k <= 64

  spec before = block.sheet.previous(block.at + k)
  claim is_clear_between(block.live, max(before - block.at, -1), k)
  claim if before < block.at {
    before == block.sheet.previous(block.at)
  } else {
    has_bit(block.live, before - block.at)
  }
}

spec fn Masks.describe(self, block: Block) -> Bool {
  every k in 0..64 {
    (sheet, at, is_live) = (block.sheet, block.at + k, has_bit(block.live, k))
    (opcode, operand) = (sheet.opcode(at), sheet.byte(at + 1))
    has_bit(@labeled, k) == (is_live and sheet.byte(at) >= opcodes.labeled)
      and has_bit(@push, k) == (is_live and opcode <= opcodes.push32)
      and has_bit(@load, k) == (is_live and opcode == opcodes.load)
      and has_bit(@store, k) == (is_live and opcode == opcodes.store)
      and has_bit(@dup, k) == (is_live and opcode == opcodes.dup)
      and has_bit(@drop, k) == (is_live and opcode == opcodes.drop)
      and has_bit(@swap, k) == (is_live and opcode == opcodes.swap)
      and has_bit(@jump, k) == (is_live and opcode == opcodes.jump)
      and has_bit(@nothing, k) == (is_live and opcode == opcodes.nothing)
      and has_bit(@operator, k) == (is_live and opcodes.is_operator(opcode))
      and has_bit(@scaling, k) == (is_live and opcodes.is_multiply_or_divide(opcode))
      and has_bit(@unary, k) == (is_live and opcodes.is_unary(opcode))
      and has_bit(@conditional, k) == (is_live and opcodes.is_conditional(opcode))
      and has_bit(@zero, k) == (has_bit(@push, k) and operand == 0)
      and has_bit(@one, k) == (has_bit(@push, k) and operand == 1)
      and has_bit(@odd_jump, k)
        == (has_bit(@jump, k) and (sheet.byte(at + 5) < opcodes.labeled or operand == 0))
      and (not has_bit(@other_variable, k) or follows_other_load(sheet, at))
  }
}

spec fn After.describe(self, block: Block) -> Bool {
  block.is_after(:operands, @operands)
    and block.is_after(:one, @one)
    and block.is_after(:testable, @testable)
    and block.is_after(:load, @load)
    and block.is_after(:fork, @fork)
}

spec fn Block.is_after(self, kind: Kind, mask: u64) -> Bool {
  every k in 0..64 {
    has_bit(mask, k) == (has_bit(@live, k) and is_kind(@sheet, kind, @sheet.previous(@at + k)))
  }
}
