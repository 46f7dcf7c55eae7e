part of roles

// The table is too large to go through in a proof, so the build lists the rows that are right.
const right_rows: List<u8> =
  List.filled_by(256, byte => u8(byte)).filter(byte => roles_by_opcode[byte] == Roles.of(byte))

proof fn table_is_right(byte: u8) {
  claim roles_by_opcode[byte] == Roles.of(byte)

  prove right_rows.has(byte)
}

proof fn triple_shares_rule(sheet: Sheet, first: Int, before: Int, last: Int) {
  require sheet.is_sound(), triple_matches(sheet, first, before, last)

  spec (a, b, c) = (sheet.byte(first), sheet.byte(before), sheet.byte(last))
  claim Roles.of(a).third_last & Roles.of(b).second_last & Roles.of(c).last != 0

  if sheet.is_branch(first) { lands_on_label(sheet, first) }
  prove opcodes.unlabeled(a) == sheet.opcode(first)
    and opcodes.unlabeled(b) == sheet.opcode(before)
    and opcodes.unlabeled(c) == sheet.opcode(last)
  prove as_third_last(sheet.opcode(first)) & as_second_last(sheet.opcode(before)) & as_last(c)
      != 0 by {
    cases sheet.item(before)
  }
}
