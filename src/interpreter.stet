// The reference interpreter, which says what a program means. It runs the bytes themselves, and has
// its own arithmetic, so that it can't repeat a mistake in the tidier's labels or folding.

import ./format { has_fault, is_boundary, is_program, steps_over }
import ./instruction { Instruction, Invalid, Label, read }
import ./program

pub data Point { x: F64, y: F64 }
pub data Line { from: Point, to: Point }
pub type Ending = finished | divided_by_zero | out_of_steps
pub data Drawing { lines: List<Line>, ending: Ending, steps: Size }

pub fn run(bytes: [u8], max_steps: Size) -> Drawing fails Invalid {
  claim succeeds == is_program(bytes)
  claim if fails fault { has_fault(bytes, fault) }

  _ = program.decode(bytes)  // This refuses a fault even in code that would never run.

  var machine = Machine {}, turtle = Turtle {}, at: Size = 0, steps: Size = 0
  while at < bytes.size {
    invariant is_boundary(bytes, at)

    proof steps_over(bytes, at)
    if steps == max_steps {
      return Drawing { lines: turtle.lines, ending: :out_of_steps, steps }
    }

    (instruction, size) = read(bytes, at)
    at += size
    steps += 1
    match machine.perform(instruction) {
      :carry_on => {}
      :go_to(target) => at = target
      :command(command) => turtle.obey(command)
      :divided_by_zero => return Drawing { lines: turtle.lines, ending: :divided_by_zero, steps }
    }
  }

  Drawing { lines: turtle.lines, ending: :finished, steps }
}

pub data Machine { stack: List<i32> = [], variables: [i32; 256] = [0; 256] }

// What an instruction does, besides changing the stack and the variables.
pub type Effect = carry_on | go_to(Label) | command(Command) | divided_by_zero
pub type Command = forward(i32) | turn(i32) | pen_up | pen_down

pub fn Machine.perform(edit self, instruction: Instruction) -> Effect {
  match instruction {
    :push(value) => @stack.push(value)
    :load(variable) => @stack.push(@variables[variable])
    :store(variable) => @variables[variable] = @pop()
    :dup => @stack.push(@peek(0))
    :over => @stack.push(@peek(1))
    :drop => _ = @pop()
    :swap => {
      top = @pop()
      under = @pop()
      @stack.push(top)
      @stack.push(under)
    }

    :add => @combine((a, b) => a + b)
    :subtract => @combine((a, b) => a - b)
    :multiply => @combine((a, b) => a * b)
    :divide | :remainder if @peek(0) == 0 => return :divided_by_zero
    :divide => @combine((a, b) => a / b)
    :remainder => @combine((a, b) => a % b)
    :less => @combine((a, b) => Int(a < b))
    :equal => @combine((a, b) => Int(a == b))
    :negate => @push_wrapped(-Int(@pop()))
    :is_zero => @push_wrapped(Int(@pop() == 0))
    :forward => return :command(:forward(@pop()))
    :turn => return :command(:turn(@pop()))
    :pen_up => return :command(:pen_up)
    :pen_down => return :command(:pen_down)
    :jump(target) => return :go_to(target)
    :jump_if_zero(target) => if @pop() == 0 { return :go_to(target) }
    :jump_if_not_zero(target) => if @pop() != 0 { return :go_to(target) }
    :label(_) => {}
  }

  :carry_on
}

// The stack rests on endless zeros, so it can't underflow.
pub fn Machine.peek(self, depth: Size) -> i32 {
  if depth < @stack.size { @stack[@stack.size - 1 - depth] } else { 0 }
}

fn Machine.pop(edit self) -> i32 { @stack.pop() else 0 }

fn Machine.push_wrapped(edit self, value: Int) { @stack.push(i32.wrap(value)) }

fn Machine.combine(edit self, operation: fn(Int, Int) -> Int) {
  b = @pop()
  a = @pop()
  @push_wrapped(operation(a, b))
}

// The heading is in degrees, clockwise from straight up, which is the way that y grows.
type Turtle {
  position: Point = Point { x: 0.0, y: 0.0 },
  heading: Int = 0,
  is_pen_down: Bool = true,
  lines: List<Line> = [],
}

fn Turtle.obey(edit self, command: Command) {
  match command {
    :forward(distance) => {
      to = Point {
        x: @position.x + F64(distance) * sine(@heading),
        y: @position.y + F64(distance) * sine(@heading + 90),
      }

      if @is_pen_down { @lines.push(Line { from: @position, to }) }
      @position = to
    }

    :turn(degrees) => @heading = (@heading + degrees).floor_mod(360)
    :pen_up => @is_pen_down = false
    :pen_down => @is_pen_down = true
  }
}

// This is exact at right angles, so that a square closes.
fn sine(degrees: Int) -> F64 {
  if degrees % 180 == 0 { 0.0 } else { F64(degrees).to_radians().sin() }
}
