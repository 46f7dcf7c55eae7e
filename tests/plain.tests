// A slow and obvious tidier to compare the real one with. It shares the table of rules, and none of
// the links, counts or revisits.

import /src/instruction { Instruction, Label }
import /src/rules { rewrite_for }

// Makes the rewrite nearest the start, and begins again from the top, until there's none.
pub fn plain_tidy(instructions: [Instruction]) -> List<Instruction> {
  var code = copy instructions, at = 0
  while at < code.size {
    at = if rewrite_at(edit code, at) { 0 } else { at + 1 }
  }

  code
}

fn rewrite_at(edit code: List<Instruction>, at: Size) -> Bool {
  end = Instruction.label(0xffff_ffff)
  if code[at] is :label(label) {
    if code.get(at + 1) is some(:label(other) | :jump(other)) { redirect(edit code, label, other) }
    if code.any(each => each.target() == label) { return false }
    _ = code.remove(at)
    return true
  }

  rewrite =
    rewrite_for((code[at], code.get(at + 1) else end, code.get(at + 2) else end)) else return false
  code = code[..at] + rewrite.replacement() + code[at + rewrite.taken..]
  true
}

fn redirect(edit code: List<Instruction>, from: Label, to: Label) {
  for edit instruction in code {
    if instruction.target() == from { instruction = instruction.with_target(to) }
  }
}
