// Tidies a program that draws a flower, as clumsily as an editor's blocks would. Given a file name,
// it also saves the tidied program's drawing there as an SVG.

import io
import markup
import tidier { Instruction, Line, Tidied }

const flower: List<Instruction> = [
  // repeat 6 × 3
  :push(6),
  :push(3),
  :multiply,
  :label(1),
  :dup,
  :push(0),
  :equal,
  :jump_if_not_zero(6),

  // repeat 2 + 4
  :push(2),
  :push(4),
  :add,
  :label(2),
  :dup,
  :jump_if_not_zero(3),
  :jump(4),

  // move 100 ÷ 2, and turn 360 ÷ 6
  :label(3),
  :push(2),
  :push(100),
  :swap,
  :divide,
  :forward,
  :push(360),
  :push(6),
  :divide,
  :swap,
  :swap,
  :turn,
  :push(1),
  :subtract,
  :jump(2),

  // turn 360 ÷ 18
  :label(4),
  :drop,
  :push(360),
  :push(18),
  :divide,
  :dup,
  :drop,
  :turn,
  :push(1),
  :subtract,

  // if 2 < 1, lift the pen
  :push(2),
  :push(1),
  :less,
  :jump_if_zero(5),
  :pen_up,
  :label(5),
  :jump(1),
  :label(6),
  :drop,
]

fn main() {
  naive = tidier.assemble(flower)
  tidied = tidier.tidy_with_origins(naive)
  before = tidier.run(naive, 10_000)
  after = tidier.run(tidied.bytes, 10_000)
  for line in listing(tidied) { Console.print(line) }
  Console.print("Before: {naive.size} bytes, {before.steps} steps, {before.lines.size} lines")
  Console.print("After: {tidied.bytes.size} bytes, {after.steps} steps, {after.lines.size} lines")
  Console.print("Same lines: {before.lines == after.lines}")
  if Env.args() is [file] { io.save("{file}", picture(after.lines).text()) }
}

// Shows each instruction with its position and its origin.
fn listing(tidied: Tidied) -> List<Text> {
  var lines = List<Text>(), at = 0
  for instruction in tidier.disassemble(tidied.bytes) {
    if instruction is :label(label) {
      lines.push("{label}:")
      continue
    }

    origin = tidied.origin_of(at) else panic("an instruction starts here")
    (position, name) = ("{at}".pad_start(4), "{instruction}".pad_end(20))
    lines.push("{position} {name} from {origin}")
    at += instruction.byte_size()
  }

  lines
}

// An SVG's y grows downward, and the turtle's grows upward.
fn picture(lines: [Line]) -> Html {
  var strokes = List<Html>()
  for i, line in lines {
    strokes.push("""
      <line x1="{line.from.x}" y1="{-line.from.y}" x2="{line.to.x}" y2="{-line.to.y}" stroke="hsl({360 * i / lines.size} 80% 45%)"/>
      """)
  }

  """
    <svg xmlns="http://www.w3.org/2000/svg" viewBox="-110 -110 220 220" stroke-linecap="round">{strokes}</svg>
    """
}
