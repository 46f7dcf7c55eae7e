// Slides the window over a program, and applies the rules until none has anything left to do. This
// is the plain tidier, which the tests compare fast.stet with.
//
// It always makes the rewrite that's nearest the start, as if it began again from the top each
// time. But it steps back only to the few windows that a rewrite has changed. Each rewrite shrinks
// the program or turns an operator into a drop, so the number of windows that it looks at is linear
// in the program's length.

import ../bytecode/instruction { Instruction, Label }
import ../bytecode/program { Program }
import ./rules { Rewrite, Window, rewrite_for, window_size }
import ./worklist { Worklist }

pub fn tidy(program: Program) -> Program {
  var slider = Slider(program)
  slider.slide()
  slider.finish()
}

// A node's position in `nodes`. Nodes never move, so their ids are in the program's order.
type NodeId = u32

const no_node: NodeId = 0xffff_ffff

// A node that has been removed has no_node as its `next`.
data Node { instruction: Instruction, previous: NodeId, next: NodeId }

// Where a label is, and how many branches go to it. Once it's merged into another, the branches
// that still name it count as that one's. The merged labels form a union-find forest.
data Landing { node: NodeId, branch_count: u32, merged_into: Label }

type Slider {
  // A doubly linked list. It ends with an extra label that's its own `next`, so every window is
  // full.
  nodes: List<Node>,
  landings: List<Landing>,  // This is indexed by label.

  // The nodes whose windows haven't been looked at since they last changed.
  pending: Worklist,
}

fn Slider.new(program: Program) -> Slider {
  end = u32(program.instructions.size)
  nodes = List.filled_by(program.instructions.size + 1, at => Node {
    instruction: program.instructions.get(at) else :label(u32(program.label_count)),
    previous: if at == 0 { no_node } else { u32(at - 1) },
    next: min(u32(at + 1), end),
  })

  var landings = List.filled_by(program.label_count + 1, label => Landing {
    node: no_node,
    branch_count: 0,
    merged_into: u32(label),
  })

  for id, node in nodes {
    if node.instruction is :label(label) { landings[label].node = u32(id) }
    if node.instruction.target() is some(label) { landings[label].branch_count += 1 }
  }

  // The extra label starts with a count of one, so that it's never revisited or removed.
  landings[program.label_count].branch_count = 1
  Slider { nodes, landings, pending: Worklist.full(end) }
}

fn Slider.finish(edit self) -> Program {
  var instructions = List<Instruction>()
  for id in 0..@nodes.size {
    if @nodes[id].next != no_node { instructions.push(@instruction_at(u32(id))) }
  }

  Program { instructions, label_count: @landings.size }
}

fn Slider.slide(edit self) {
  while @pending.pop_first() is some(first) {
    start = u32(first)
    if @nodes[start].next == no_node { continue }
    window = @window_at(start)
    if window.0 is :label(label) {
      @tidy_label(label, window.1)
    } else if rewrite_for(window) is some(rewrite) {
      @apply(start, rewrite)
    }
  }
}

fn Slider.window_at(edit self, start: NodeId) -> Window {
  second = @nodes[start].next
  third = @nodes[second].next
  fourth = @nodes[third].next
  (@instruction_at(start), @instruction_at(second), @instruction_at(third), @instruction_at(fourth))
}

// Returns a node's instruction, after bringing its target up to date if it's a branch.
fn Slider.instruction_at(edit self, id: NodeId) -> Instruction {
  instruction = @nodes[id].instruction
  label = instruction.target() else return instruction
  @nodes[id].instruction = instruction.with_target(@resolve(label))
  @nodes[id].instruction
}

// Returns the label that has taken this one's place, if any has. It halves the path as it goes, so
// that a long chain of jumps isn't walked again for each branch into it.
fn Slider.resolve(edit self, start: Label) -> Label {
  var label = start
  while @landings[label].merged_into != label {
    grandparent = @landings[@landings[label].merged_into].merged_into
    @landings[label].merged_into = grandparent
    label = grandparent
  }

  label
}

fn Slider.apply(edit self, start: NodeId, rewrite: Rewrite) {
  @step_back_from(start)
  var id = start
  for slot in 0..rewrite.taken {
    next = @nodes[id].next
    if @nodes[id].instruction.target() is some(label) { @forget_branch_to(label) }
    if rewrite.replacement().get(slot) is some(instruction) {
      if instruction.target() is some(label) { @landings[label].branch_count += 1 }
      @nodes[id].instruction = instruction
      @pending.add(id)
    } else {
      @remove(id)
    }

    id = next
  }
}

// A label that loses its last branch is revisited, however far back it is.
fn Slider.forget_branch_to(edit self, label: Label) {
  @landings[label].branch_count -= 1
  if @landings[label].branch_count == 0 { @pending.add(@landings[label].node) }
}

// This is how jumps are threaded. A label that only leads on to another hands that one all of its
// branches at once. No chain of jumps is ever followed, and an endless loop of them shrinks until
// it's one jump to its own label, which stays.
fn Slider.tidy_label(edit self, label: Label, following: Instruction) {
  if @landings[label].branch_count == 0 {
    @remove_label(label)
  } else if following is :label(other) | :jump(other) and other != label {
    @landings[label].merged_into = other
    @landings[other].branch_count += replace(edit @landings[label].branch_count, 0)
    @remove_label(label)
    @step_back_from(@landings[other].node)  // A branch just before it may now go nowhere.
  }
}

fn Slider.remove_label(edit self, label: Label) {
  require @landings[label].branch_count == 0

  @step_back_from(@landings[label].node)
  @remove(@landings[label].node)
}

fn Slider.remove(edit self, id: NodeId) {
  Node { previous, next, .. } = @nodes[id]
  if previous != no_node { @nodes[previous].next = next }
  @nodes[next].previous = previous
  @nodes[id].next = no_node
}

// Revisits the earlier windows that a node is in.
fn Slider.step_back_from(edit self, changed: NodeId) {
  var id = changed
  for _ in 1..window_size {
    id = @nodes[id].previous
    if id == no_node { return }
    @pending.add(id)
  }
}
