// Slides the window over a program, and applies the rules until none has anything left to do.
//
// It always makes the rewrite that's nearest the start, as if it began again from the top each
// time. But it steps back only to the few windows that a rewrite has changed. Each rewrite shrinks
// the program, so the number of windows that it looks at is linear in the program's length.

import ./instruction { Instruction, Label }
import ./program { Program }
import ./rules { Rewrite, Window, rewrite_for, window_size }

pub fn tidy(take program: Program) -> Program {
  var slider = Slider(program)
  slider.slide()
  slider.into_program()
}

// A node's position in `nodes`. Nodes never move, so their ids are in the program's order.
type NodeId = u32

const no_node: NodeId = 0xffff_ffff

// A node that has been removed has no_node as its `next`.
data Node { instruction: Instruction, previous: NodeId, next: NodeId }

// Where a label is, and how many branches go to it.
data Landing { node: NodeId, branch_count: u32 }

type Slider {
  // A doubly linked list. It ends with an extra label that's its own `next`, so every window is
  // full.
  nodes: List<Node>,
  landings: List<Landing>,  // This is indexed by label.

  // The window has yet to slide over this node and those after it.
  frontier: NodeId = 0,

  // The nodes before the frontier whose windows have changed.
  revisits: Heap<NodeId> = Heap(),
}

fn Slider.new(program: Program) -> Slider {
  end = u32(program.instructions.size)
  nodes = List.filled_by(program.instructions.size + 1, at => Node {
    instruction: program.instructions.get(at) else :label(u32(program.label_count)),
    previous: if at == 0 { no_node } else { u32(at - 1) },
    next: min(u32(at + 1), end),
  })

  var landings = List.filled(program.label_count, Landing { node: no_node, branch_count: 0 })
  for at, instruction in program.instructions {
    if instruction is :label(label) { landings[label].node = u32(at) }
    if instruction.target() is some(label) { landings[label].branch_count += 1 }
  }

  Slider { nodes, landings }
}

fn Slider.into_program(self) -> Program {
  var instructions = List<Instruction>()
  for node in @nodes[..@nodes.size - 1] {
    if node.next != no_node { instructions.push(node.instruction) }
  }

  Program { instructions, label_count: @landings.size }
}

fn Slider.slide(edit self) {
  while @next_start() is some(start) {
    if @nodes[start].next == no_node { continue }
    window = @window_at(start)
    if window.0 is :label(label) {
      if @landings[label].branch_count == 0 { @remove_label(label) }
    } else if rewrite_for(window) is some(rewrite) {
      @apply(start, rewrite)
    }
  }
}

// Returns the first node whose window hasn't been looked at since it last changed.
fn Slider.next_start(edit self) -> NodeId? {
  if @revisits.pop(is_earlier) is some(id) { return id }
  if @frontier == @nodes.size - 1 { return none }
  @frontier += 1
  @frontier - 1
}

fn Slider.window_at(self, start: NodeId) -> Window {
  first = @nodes[start]
  second = @nodes[first.next]
  (first.instruction, second.instruction, @nodes[second.next].instruction)
}

fn Slider.apply(edit self, start: NodeId, rewrite: Rewrite) {
  @step_back_from(start)
  var id = start
  for slot in 0..rewrite.taken {
    next = @nodes[id].next
    if @nodes[id].instruction.target() is some(label) { @forget_branch_to(label) }
    if rewrite.replacement().get(slot) is some(instruction) {
      if instruction.target() is some(label) { @landings[label].branch_count += 1 }
      @nodes[id].instruction = instruction
      @revisit(id)
    } else {
      @remove(id)
    }

    id = next
  }
}

// A label that loses its last branch is revisited, however far back it is.
fn Slider.forget_branch_to(edit self, label: Label) {
  @landings[label].branch_count -= 1
  if @landings[label].branch_count == 0 { @revisit(@landings[label].node) }
}

fn Slider.remove_label(edit self, label: Label) {
  require @landings[label].branch_count == 0

  @step_back_from(@landings[label].node)
  @remove(@landings[label].node)
}

fn Slider.remove(edit self, id: NodeId) {
  Node { previous, next, .. } = @nodes[id]
  if previous != no_node { @nodes[previous].next = next }
  @nodes[next].previous = previous
  @nodes[id].next = no_node
}

// Revisits the earlier windows that a node is in.
fn Slider.step_back_from(edit self, changed: NodeId) {
  var id = changed
  for _ in 1..window_size {
    id = @nodes[id].previous
    if id == no_node { return }
    @revisit(id)
  }
}

fn Slider.revisit(edit self, id: NodeId) {
  if id < @frontier { @revisits.push(id, is_earlier) }
}

fn is_earlier(a: NodeId, b: NodeId) -> Bool { a < b }
