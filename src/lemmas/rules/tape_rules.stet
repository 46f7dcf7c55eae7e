// The tape's rules, as they're written in opcodes, are those of rules.stet. The simplest need no
// lemma, and are compared with rules.stet where they're applied.

part of progress

pub proof fn folding_is_rule(a: i32, second: Instruction, b: i32, operator: u8, next: u32) {
  require is_operator(operator), can_fold(operator, b)
  require second == :push(b) or (second == :dup and a == b)

  claim is_rule(
    [:push(a), second, instruction_for(operator, 0, 0, 0)],
    [:push(fold(operator, a, b))],
    next,
  )
  claim if second == :dup and -128 <= a < 128 { push_for(fold(operator, a, b)) == push16 }
}

pub proof fn unary_folding_is_rule(sheet: Sheet, push: Int, last: Int, value: i32) {
  require sheet.is_sound(), are_joined(sheet, push, last), is_unary(sheet.opcode(last))
  require sheet.item(push) is :push(a) and fold_unary(sheet.opcode(last), a) == value

  claim is_rule([sheet.item(push), sheet.item(last)], [:push(value)], u32(last + 1))
  claim push + size_for(push_for(value)) <= last + 1
}

// What `opposite` comes to. It flips bits, so the lemmas below spell that out for their callers.
pub spec fn other_conditional(opcode: u8) -> u8 {
  if opcode == jump_if_zero { jump_if_not_zero } else { jump_if_zero }
}

pub proof fn testing_is_rule(sheet: Sheet, first: Int, branch: Int) {
  require sheet.is_sound(), sheet.has(branch), is_conditional(sheet.opcode(branch))

  spec (taken, opcode, next) =
    ([sheet.item(first), sheet.item(branch)], sheet.opcode(branch), u32(branch + 1))
  claim if sheet.item(first) == :is_zero {
    is_rule(taken, [changed(sheet, branch, opposite(opcode))], next)
  }

  claim if sheet.item(first) is :push(value) {
    is_taken = (value == 0) == (opcode == jump_if_zero)
    if is_taken {
      is_rule(taken, [changed(sheet, branch, jump)], next)
    } else {
      is_rule(taken, [], next)
    }
  }

  claim opposite(opcode) == other_conditional(opcode)
}

pub proof fn hopping_is_rule(sheet: Sheet, branch: Int, skipped: Int) {
  require sheet.has(branch),
    sheet.has(skipped),
    is_conditional(sheet.opcode(branch)),
    sheet.opcode(skipped) == jump

  spec reversed = changed(sheet, skipped, opposite(sheet.opcode(branch)))
  claim is_rule([sheet.item(branch), sheet.item(skipped)], [reversed], sheet.target(branch))
  claim reversed.target() == sheet.target(skipped)
    and opposite(sheet.opcode(branch)) == other_conditional(sheet.opcode(branch))
}

pub proof fn going_nowhere_is_rule(sheet: Sheet, branch: Int) {
  require sheet.has(branch), sheet.is_branch(branch)

  claim is_rule(
    [sheet.item(branch)],
    if sheet.opcode(branch) == jump { [] } else { [Instruction.drop] },
    sheet.target(branch),
  )
}

pub proof fn exchanging_is_rule(sheet: Sheet, first: Int, second: Int, next: u32) {
  require sheet.is_sound(),
    are_joined(sheet, first, second),
    is_push_or_load(sheet.opcode(first)),
    is_push_or_load(sheet.opcode(second))

  spec (a, b) = (sheet.item(first), sheet.item(second))
  claim is_rule([a, b, :swap], [b, a], next) and a != gap and b != gap
  claim first + size_for(sheet.opcode(second)) < sheet.past(second) and sheet.is_whole(second)
}

pub proof fn dropping_unreached_is_rule(sheet: Sheet, first: Int, unreached: Int) {
  require sheet.is_sound(), are_joined(sheet, first, unreached), sheet.opcode(first) == jump

  claim is_rule([sheet.item(first), sheet.item(unreached)], [sheet.item(first)], u32(unreached + 1))
}
