// A slow and obvious tidier to compare the real one with. It shares the table of rules, and none of
// the links, counts or revisits.

import /src/bytecode/instruction { Instruction, Label }
import /src/plain/rules { Window, rewrite_for }

// Makes the rewrite nearest the start, and begins again from the top, until there's none. It also
// returns which of the given instructions each one stands for.
pub fn slow_tidy(instructions: [Instruction]) -> (List<Instruction>, List<Int>) {
  var code = copy instructions, origins = List.filled_by(code.size, i => Int(i)), at = 0
  while at < code.size {
    at = if rewrite_at(edit code, edit origins, at) { 0 } else { at + 1 }
  }

  (code, origins)
}

fn rewrite_at(edit code: List<Instruction>, edit origins: List<Int>, at: Size) -> Bool {
  end = Instruction.label(0xffff_ffff)
  if code[at] is :label(label) {
    if code.get(at + 1) is some(:label(other) | :jump(other)) { redirect(edit code, label, other) }
    if code.any(each => each.target() == label) { return false }
    _ = code.remove(at)
    _ = origins.remove(at)
    return true
  }

  window =
    (code[at], code.get(at + 1) else end, code.get(at + 2) else end, code.get(at + 3) else end)
  rewrite = rewrite_for(window) else return false
  made = sources(window, rewrite.taken, rewrite.replacement().size).map(slot => origins[at + slot])
  origins = origins[..at] + made + origins[at + rewrite.taken..]
  code = code[..at] + rewrite.replacement() + code[at + rewrite.taken..]
  true
}

// Which of a window's instructions each one of its replacement stands for.
fn sources(window: Window, taken: Size, made: Size) -> List<Int> {
  if made == 0 { return [] }
  if taken == 4 { return copy [0, 1, 2, 3][4 - made..] }  // A dividend's operator may leave a drop.
  match (window.0, window.1, window.2) {
    (:push(_) | :load(_), _, :swap) if made == 2 => [1, 0]
    (:swap, :drop, :drop) => [1, 2]
    (_, :drop, _) if made == 2 => [0, 1]  // The operator that went, and then the drop.
    (:dup, :swap, _) | (:jump(_) | :jump_if_zero(_) | :jump_if_not_zero(_), _, _) => [0]
    else => [taken - 1]  // The operator, the branch or the drop, which comes last.
  }
}

fn redirect(edit code: List<Instruction>, from: Label, to: Label) {
  for edit instruction in code {
    if instruction.target() == from { instruction = instruction.with_target(to) }
  }
}
