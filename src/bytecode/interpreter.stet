// The reference interpreter, which says what a program means. It runs the bytes themselves, and has
// its own arithmetic, so that it can't repeat a mistake in the tidier's labels or folding.

part proofs/interpreter

import ../definitions/format { has_fault, is_boundary, is_program, steps_over }
import ../definitions/meaning {
  Outcome, Spot, Stack, State, Steps, act_alike, exit_of, instruction_keeps_outcomes, is_led_to,
  leads_to, listing_of, outcomes_are_compatible, performed, spot_after, state_after,
}
import ../definitions/runs { Visit, makes_visit, visit_after }
import ./instruction { Command, Instruction, Invalid, Label, read }
import ./program

pub data Point { x: F64, y: F64 }
pub data Line { from: Point, to: Point }
pub type Ending = finished | divided_by_zero | out_of_steps
pub data Drawing { lines: List<Line>, ending: Ending, steps: Size }

pub data Trace {
  drawing: Drawing,
  moves: List<Size>,  // For each line, the position of the move that drew it.
  stopped_at: Size,   // The division by zero, the next instruction to run, or the program's end.
}

// Whether meaning.stet says that a program draws these lines, and then ends this way or has more to
// do.
pub spec fn Drawing.is_by(self, listing: [Instruction]) -> Bool {
  any state: State { @is_at(listing, state) }
}

spec fn Drawing.is_at(self, listing: [Instruction], state: State) -> Bool {
  identical(@lines, lines_of(state.commands))
    and leads_to(listing, first_spot(), outcome_for(@ending, state))
}

// Whether this is all that a program has drawn after exactly `steps` instructions, and it has only
// run out of steps if it has used every one and has more to do.
pub spec fn Drawing.is_run_of(self, bytes: [u8], max_steps: Int) -> Bool {
  spot = spot_after(bytes, first_spot(), @steps)
  identical(@lines, lines_of(spot.state.commands))
    and @steps <= max_steps
    and (@steps == 0 or is_running_after(bytes, @steps - 1))
    and match @ending {
      :finished => spot.at == bytes.size
      :divided_by_zero => spot.at == -1
      :out_of_steps => @steps == max_steps and is_running_after(bytes, @steps)
    }
}

spec fn is_running_after(bytes: [u8], steps: Int) -> Bool {
  0 <= spot_after(bytes, first_spot(), steps).at < bytes.size
}

// Whether these are the positions that a run has drawn its lines from, and has stopped at.
pub spec fn Trace.is_of(self, bytes: [u8]) -> Bool {
  steps_done = @drawing.steps - Int(@drawing.ending == :divided_by_zero)
  @stopped_at == spot_after(bytes, first_spot(), steps_done).at
    and @moves.size == @drawing.lines.size
    and every line, move in @moves { is_drawn_from(bytes, line, move) }
}

// Whether some step is taken from a position, and draws the line with this index.
pub spec fn is_drawn_from(bytes: [u8], line: Int, at: Int) -> Bool {
  opaque

  any steps: Steps { draws_line(bytes, steps.count, line, at) }
}

pub spec fn draws_line(bytes: [u8], steps: Int, line: Int, at: Int) -> Bool {
  before = spot_after(bytes, first_spot(), steps)
  after = spot_after(bytes, first_spot(), steps + 1)
  before.at == at
    and lines_of(before.state.commands).size == line
    and lines_of(after.state.commands).size == line + 1
}

// Whether two runs have drawn the same lines, as far as both have got. If this one has ended, the
// other has drawn no more, and hasn't ended another way.
pub spec fn Drawing.agrees_with(self, other: Drawing) -> Bool {
  common = min(@lines.size, other.lines.size)
  if not identical(@lines[..common], other.lines[..common]) { return false }
  @ending == :out_of_steps
    or (other.lines.size == common and (other.ending == @ending or other.ending == :out_of_steps))
}

pub spec fn first_spot() -> Spot { Spot { at: 0, state: Machine {}.state([]) } }

spec fn outcome_for(ending: Ending, state: State) -> Outcome {
  match ending {
    :finished => :finishes(state)
    :divided_by_zero => :divides_by_zero(state.commands)
    :out_of_steps => :begins_with(state.commands)
  }
}

// It leaves `moves` empty unless they're wanted, which saves a plain run their time and memory.
pub inline fn run(bytes: [u8], max_steps: Size, wants_moves: Bool) -> Trace fails Invalid {
  claim succeeds == is_program(bytes)
  claim if fails fault { has_fault(bytes, fault) }
  claim if succeeds { result.drawing.is_by(listing_of(bytes)) }
  claim if succeeds { result.drawing.is_run_of(bytes, max_steps) }
  claim if succeeds and wants_moves { result.is_of(bytes) }
  claim never panics
  claim terminates

  _ = program.decode(bytes)  // This refuses a fault even in code that would never run.

  spec start = first_spot()
  var machine = Machine {}, turtle = Turtle {}, at: Size = 0, steps: Size = 0
  var ending = Ending.finished, moves = List<Size>()
  spec var spot = start
  while at < bytes.size and ending == :finished {
    invariant is_boundary(bytes, at) and spot.at == if ending == :divided_by_zero { -1 } else { at }
    invariant spot.state == machine.state(turtle.commands)
    invariant spot == spot_after(bytes, start, steps)
    invariant steps == 0 or is_running_after(bytes, steps - 1)
    invariant every outcome: Outcome {
      leads_to(listing_of(bytes), spot, outcome) == leads_to(listing_of(bytes), start, outcome)
    }

    decreases max_steps - steps

    if steps == max_steps {
      ending = :out_of_steps
      break
    }

    proof steps_over(bytes, at)
    (instruction, size) = read(bytes, at)
    here = at
    at += size
    steps += 1
    match machine.step(instruction) {
      :carry_on => {}
      :go_to(target) => at = target
      :command(command) => {
        turtle.obey(command)
        if wants_moves and moves.size < turtle.lines.size { moves.push(here) }
      }

      :divided_by_zero => (ending, at) = (:divided_by_zero, here)
    }

    spec next = performed(instruction, spot.state, spot.at + size)
    proof instruction_keeps_outcomes(listing_of(bytes), spot, spot.at + size)
    spec spot = next
  }

  proof is_led_to(listing_of(bytes), spot, outcome_for(ending, spot.state), Steps { count: 0 })
  Trace { drawing: Drawing { lines: turtle.lines, ending, steps }, moves, stopped_at: at }
}

pub data Machine { stack: List<i32> = [], variables: [i32; 256] = [0; 256] }

// What an instruction does, besides changing the stack and the variables.
pub type Effect = carry_on | go_to(Label) | command(Command) | divided_by_zero

spec fn Machine.state(self, commands: [Command]) -> State {
  State { stack: Stack.of(@stack), variables: @variables, commands }
}

// `perform`, with what meaning.stet says of it. These claims would slow the proofs that call that.
fn Machine.step(edit self, instruction: Instruction) -> Effect {
  claim every state: State {
    if state == (old self).state(state.commands) {
      state_after(instruction, state) == @state(
        if result is :command(command) { state.commands + [command] } else { state.commands }
      )
    }
  }

  claim match exit_of(instruction, (old self).state([])) {
    :onward => result is :carry_on | :command(_)
    :to_target => result is :go_to(target) and instruction.target() == target
    :stop => result is :divided_by_zero
  }

  @perform(instruction)
}

pub fn Machine.perform(edit self, instruction: Instruction) -> Effect {
  match instruction {
    :push(value) => @stack.push(value)
    :load(variable) => @stack.push(@variables[variable])
    :store(variable) => @variables[variable] = @pop()
    :dup => @stack.push(@peek(0))
    :over => @stack.push(@peek(1))
    :drop => _ = @pop()
    :swap => {
      top = @pop()
      under = @pop()
      @stack.push(top)
      @stack.push(under)
    }

    :add => @combine((a, b) => a + b)
    :subtract => @combine((a, b) => a - b)
    :multiply => @combine((a, b) => a * b)
    :divide | :remainder if @peek(0) == 0 => {
      // No caller sees the stack after this. But the rule that keeps a division changes its
      // dividend, so that has to go for the rule to leave the same stack even when it stops.
      _ = (@pop(), @pop())
      return :divided_by_zero
    }

    :divide => @combine((a, b) => a / b)
    :remainder => @combine((a, b) => a % b)
    :less => @combine((a, b) => Int(a < b))
    :equal => @combine((a, b) => Int(a == b))
    :negate => @push_wrapped(-Int(@pop()))
    :is_zero => @push_wrapped(Int(@pop() == 0))
    :forward => return :command(:forward(@pop()))
    :turn => return :command(:turn(@pop()))
    :pen_up => return :command(:pen_up)
    :pen_down => return :command(:pen_down)
    :jump(target) => return :go_to(target)
    :jump_if_zero(target) => if @pop() == 0 { return :go_to(target) }
    :jump_if_not_zero(target) => if @pop() != 0 { return :go_to(target) }
    :label(_) => {}
  }

  :carry_on
}

// The stack rests on endless zeros, so it can't underflow.
pub fn Machine.peek(self, depth: Size) -> i32 {
  if depth < @stack.size { @stack[@stack.size - 1 - depth] } else { 0 }
}

fn Machine.pop(edit self) -> i32 { @stack.pop() else 0 }

fn Machine.push_wrapped(edit self, value: Int) { @stack.push(i32.wrap(value)) }

fn Machine.combine(edit self, operation: fn(Int, Int) -> Int) {
  b = @pop()
  a = @pop()
  @push_wrapped(operation(a, b))
}

// The heading is in degrees, clockwise from straight up, which is the way that y grows.
type Heading = Int where 0 <= it < 360

data Pose {
  position: Point = Point { x: 0.0, y: 0.0 },
  heading: Heading = 0,
  is_pen_down: Bool = true,
}

fn Pose.after(self, command: Command) -> Pose {
  claim never panics

  match command {
    :forward(distance) => {
      position = Point {
        x: @position.x + F64(distance) * sine(@heading),
        y: @position.y + F64(distance) * sine(@heading + 90),
      }

      Pose { ..self, position }
    }

    :turn(degrees) => Pose { ..self, heading: (@heading + degrees).floor_mod(360) }
    :pen_up => Pose { ..self, is_pen_down: false }
    :pen_down => Pose { ..self, is_pen_down: true }
  }
}

type Turtle {
  pose: Pose = Pose {},
  lines: List<Line> = [],
  commands: ProofOnly<List<Command>> = proof_only([]),  // All that it has obeyed.
}
  // What it has drawn depends only on those.
  claim identical(@pose, pose_after(@commands)) and identical(@lines, lines_of(@commands))

fn Turtle.obey(edit self, command: Command) {
  from = @pose.position
  @pose = @pose.after(command)
  if command is :forward(_) and @pose.is_pen_down { @lines.push(Line { from, to: @pose.position }) }
  @commands = proof_only(@commands + [command])
}

spec fn pose_after(commands: [Command]) -> Pose {
  last = commands.last() else return Pose {}
  pose_after(commands[..commands.size - 1]).after(last)
}

pub spec fn lines_of(commands: [Command]) -> [Line] {
  last = commands.last() else return []
  earlier = commands[..commands.size - 1]
  if last is not :forward(_) or not pose_after(commands).is_pen_down { return lines_of(earlier) }
  lines_of(earlier)
    + [Line { from: pose_after(earlier).position, to: pose_after(commands).position }]
}

// This is exact at right angles, so that a square closes.
fn sine(degrees: Int) -> F64 {
  if degrees % 180 == 0 { 0.0 } else { F64(degrees).to_radians().sin() }
}
