import tidier { Drawing, Instruction, assemble, run }

fn drawing_of(instructions: [Instruction]) -> Drawing { run(assemble(instructions), 1000) }

// Returns the number that some instructions leave on top, by having the turtle walk that far.
fn top_after(instructions: [Instruction]) -> Int {
  drawing_of(instructions + [Instruction.forward]).lines[0].to.y.to_int() else panic("it's finite")
}

test "a loop draws a square, clockwise" {
  drawing = drawing_of([
    :push(4),
    :label(0),
    :push(10),
    :forward,
    :push(90),
    :turn,
    :push(1),
    :subtract,
    :dup,
    :jump_if_not_zero(0),
  ])

  corners = drawing.lines.map(line => (line.to.x, line.to.y))
  expect corners == [(0.0, 10.0), (10.0, 10.0), (10.0, 0.0), (0.0, 0.0)]
  expect drawing.ending == :finished and drawing.steps == 33
}

test "a line has the right direction and length after any turns" (first: i32, distance: i16) {
  for degrees in 0..360 {
    turns: List<Instruction> = [:push(first), :turn, :push(i32(degrees)), :turn]
    to = drawing_of(turns + [Instruction.push(distance), :forward]).lines[0].to
    angle = F64((Int(first) + degrees) % 360).to_radians()
    expect (to.x - F64(distance) * angle.sin()).abs() < 1e-9
    expect (to.y - F64(distance) * angle.cos()).abs() < 1e-9
  }
}

test "a turtle moves without drawing while its pen is up" {
  [line] = drawing_of([
    :push(-90),
    :turn,
    :pen_up,
    :push(5),
    :forward,
    :pen_down,
    :push(2),
    :forward,
  ]).lines else panic("one line")
  expect (line.from.x, line.from.y, line.to.x, line.to.y) == (-5.0, 0.0, -7.0, 0.0)
}

test "arithmetic wraps at 32 bits, and division rounds toward zero" {
  expect top_after([:push(7), :push(2), :subtract]) == 5
  expect top_after([:push(0x7fff_ffff), :push(1), :add]) == -0x8000_0000
  expect top_after([:push(65536), :push(65537), :multiply]) == 65536
  expect top_after([:push(-7), :push(2), :divide]) == -3
  expect top_after([:push(-7), :push(2), :remainder]) == -1
  expect top_after([:push(-0x8000_0000), :push(-1), :divide]) == -0x8000_0000
  expect top_after([:push(-0x8000_0000), :negate]) == -0x8000_0000
  expect top_after([:push(-1), :push(0), :less]) == 1 and top_after([:dup, :less]) == 0
  expect top_after([:push(3), :dup, :equal]) == 1 and top_after([:push(3), :equal]) == 0
  expect top_after([:push(3), :is_zero]) == 0 and top_after([:push(0), :is_zero]) == 1
}

test "shuffles and variables" {
  expect top_after([:push(1), :push(2), :swap]) == 1
  expect top_after([:push(1), :push(2), :over, :drop]) == 2
  expect top_after([:push(1), :push(2), :over]) == 1
  expect top_after([:push(9), :store(255), :load(255), :load(0), :add]) == 9
}

test "an empty stack gives zeros" {
  expect top_after([]) == 0 and top_after([:drop, :push(4), :swap]) == 0
}

test "a conditional branch takes its number off the stack" {
  expect top_after([:push(7), :push(0), :jump_if_zero(0), :negate, :label(0)]) == 7
  expect top_after([:push(7), :push(2), :jump_if_zero(0), :negate, :label(0)]) == -7
}

test "dividing by zero stops the turtle, and keeps what it drew" {
  drawing = drawing_of([:forward, each(Instruction.divide, Instruction.remainder), :forward])
  expect drawing.ending == :divided_by_zero and drawing.lines.size == 1
}

test "a program runs out of steps only if it needs more" {
  expect drawing_of([:label(0), :jump(0)]).ending == :out_of_steps
  expect run([0x10, 0x10], 2).ending == :finished and run([0x10, 0x10], 1).ending == :out_of_steps
}

test "a fault is refused even where the turtle would never reach it" {
  expect run([0x40, 1, 0, 0, 0, 0x01], 10) fails :truncated(5)
}
