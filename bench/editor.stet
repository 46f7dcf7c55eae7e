// Makes the bytecode that a block editor would, from blocks that are chosen at random.

import random { Rng }
import tidier { Instruction, Label }

const max_nesting = 3
const variable_count = 5

// Returns a program of whole blocks, which has at least `size` instructions.
pub fn naive_program(seed: i128, size: Size) -> List<Instruction> {
  var editor = Editor { rng: random.new(seed) }
  while editor.code.size - editor.label_count < size { editor.add_block(0) }
  editor.code
}

type Editor { rng: Rng, code: List<Instruction> = [], label_count: Label = 0 }

fn Editor.add_block(edit self, nesting: Size) {
  match @rng.below(if nesting < max_nesting { 100 } else { 78 }) {
    0..=27 => @add_command(:forward)
    28..=52 => @add_command(:turn)
    53..=63 => @add_one_of([:pen_up, :pen_down])
    64..=77 => @add_command(:store(u8(@rng.below(variable_count))))
    78..=88 => @add_repeat(nesting)
    else => @add_if(nesting)
  }
}

fn Editor.add_body(edit self, nesting: Size) {
  for _ in 0..@rng.between(1, 4) { @add_block(nesting + 1) }
}

fn Editor.add_command(edit self, command: Instruction) {
  @add_number(2)
  @code.push(command)
}

fn Editor.add_number(edit self, depth: Size) {
  match @rng.below(if depth == 2 { 100 } else if depth == 1 { 75 } else { 60 }) {
    0..=39 => @code.push(:push(i32(@rng.between(0, 100))))
    40..=48 => @code.push(:push(i32(@rng.between(0, 360))))
    49..=59 => @code.push(:load(u8(@rng.below(variable_count))))
    60..=62 => {
      @add_number(depth - 1)
      @code.push(:negate)
    }

    63..=64 => {
      @add_number(depth - 1)
      @code.extend(if @rng.chance(0.5) { [:push(0), :add] } else { [:push(1), :multiply] })
    }

    else => {
      @add_number(depth - 1)
      @add_number(depth - 1)
      @add_one_of([
        :add,
        :add,
        :add,
        :subtract,
        :subtract,
        :multiply,
        :multiply,
        :divide,
        :remainder,
      ])
    }
  }

  match @rng.below(18) {
    0 | 1 => @code.extend([:swap, :swap])
    2 => @code.extend([:dup, :drop])
    3 => @code.extend([:over, :drop])
    else => {}
  }
}

// The count stays on the stack while the body runs.
fn Editor.add_repeat(edit self, nesting: Size) {
  top = @new_label()
  done = @new_label()
  @add_number(1)
  @code.extend([:label(top), :dup])
  @add_jump_unless(done)
  @add_body(nesting)
  @code.extend([:push(1), :subtract])
  @add_jump(top)
  @code.extend([:label(done), :drop])
}

fn Editor.add_if(edit self, nesting: Size) {
  otherwise = @new_label()
  done = @new_label()
  if @rng.chance(0.7) { @code.push(:load(u8(@rng.below(variable_count)))) } else { @add_number(1) }
  @add_number(1)
  @add_one_of([:less, :equal])
  @add_jump_unless(otherwise)
  @add_body(nesting)
  @add_jump(done)
  @code.push(:label(otherwise))
  if @rng.chance(0.5) { @add_body(nesting) }
  @code.push(:label(done))
}

fn Editor.add_jump_unless(edit self, target: Label) {
  match @rng.below(4) {
    0 => @code.extend([:is_zero, :jump_if_not_zero(target)])
    1 => {
      body = @new_label()
      @code.extend([:jump_if_not_zero(body), :jump(target), :label(body)])
    }

    else => @code.push(:jump_if_zero(target))
  }
}

fn Editor.add_jump(edit self, target: Label) {
  if @rng.chance(0.4) {
    hop = @new_label()
    @code.extend([:jump(hop), :label(hop)])
  }

  @code.push(:jump(target))
}

fn Editor.add_one_of(edit self, choices: [Instruction]) {
  @code.push(choices[@rng.below(choices.size)])
}

fn Editor.new_label(edit self) -> Label {
  @label_count += 1
  @label_count - 1
}
