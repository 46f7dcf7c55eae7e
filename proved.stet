// Laws that hold for every program, every window and every state of the reference interpreter. This
// file is only here for its proofs.

import ./src/bytecode/instruction { Instruction, max_program_size, read, write }
import ./src/bytecode/interpreter { Effect, Machine, drawings_agree }
import ./src/definitions/format { is_program }
import ./src/definitions/meaning { listing_of }
import ./src/fast/opcodes
import ./src/fast/origins { traces_agree }
import ./src/fast/rules/constants
import ./src/plain/rules { Window, keeps_division, rewrite_for }
import ./tidier

// However long each is run for, a program and its tidied form draw the same lines as far as both
// have got. Once one has ended, the other never draws more or ends another way.
pub fn tidying_keeps_the_drawing(bytes: [u8], steps: Size, tidied_steps: Size) -> ProofOnly<Bool> {
  claim if is_program(bytes) { succeeds and result }

  tidied = tidier.tidy(bytes)
  before = tidier.run(bytes, steps)
  after = tidier.run(tidied, tidied_steps)
  proof drawings_agree(listing_of(bytes), listing_of(tidied), before, after)
  proof_only(before.agrees_with(after) and after.agrees_with(before))
}

// The editor never blames the wrong block. However long each is run for, the tidied program's trace
// leads back to the moves that drew the original's lines, and to where the original ended.
pub fn tracing_blames_the_right_block(
  bytes: [u8],
  steps: Size,
  tidied_steps: Size,
) -> ProofOnly<Bool> {
  claim if is_program(bytes) { succeeds and result }

  tidied = tidier.tidy_with_origins(bytes)
  before = tidier.run_traced(bytes, steps)
  after = tidier.run_traced(tidied.bytes, tidied_steps)
  proof drawings_agree(listing_of(bytes), listing_of(tidied.bytes), before.drawing, after.drawing)
  proof traces_agree(bytes, tidied, before, after, steps, tidied_steps)
  proof_only(tidied.leads_back(after, before))
}

// A rule never takes or makes a label, so it can't swallow a spot that a branch lands on.
pub proof fn labels_are_kept(window: Window) {
  claim if rewrite_for(window) is some(rewrite) {
    not [window.0, window.1, window.2, window.3][..rewrite.taken].any(each => each is :label(_))
      and not rewrite.replacement().any(each => each is :label(_))
  }
}

// A rule adds no bytes or instructions. It saves one or the other, or else turns an operator whose
// answer nobody uses into a drop.
pub proof fn rewrites_shrink(window: Window) {
  claim if rewrite_for(window) is some(rewrite) {
    before = [window.0, window.1, window.2, window.3][..rewrite.taken]
    after = rewrite.replacement()
    after.size <= before.size
      and bytes_in(after) <= bytes_in(before)
      and (after.size + bytes_in(after) < before.size + bytes_in(before)
        or (before is [:add | :subtract | :multiply | :less | :equal, ..]
          and before[1..] is [:drop] | [:swap, :divide | :remainder, :drop]
          and after == [Instruction.drop] + before[1..]))
  }
}

spec fn bytes_in(code: [Instruction]) -> Int { code.sum(each => each.byte_size()) }

// A rule's replacement does just what the instructions that it takes would have done. Only the
// rule that keeps a division can stop the turtle, and none gives it a command.
pub fn rewrite_is_faithful(machine: Machine, window: Window) -> ProofOnly<Bool> {
  claim result
  claim never panics

  rewrite = rewrite_for(window) else return proof_only(true)
  code = [window.0, window.1, window.2, window.3]
  following = code.get(rewrite.taken)
  var original = machine, tidied = machine
  original_effect = perform_all(edit original, code[..rewrite.taken], following)
  tidied_effect = perform_all(edit tidied, rewrite.replacement(), following)
  proof_only(
    (original_effect is :carry_on | :go_to(_)
        or (original_effect == :divided_by_zero and keeps_division(code[..rewrite.taken])))
      and tidied_effect == original_effect
      and tidied.variables == original.variables
      and every depth: Size { tidied.peek(depth) == original.peek(depth) }
  )
}

// Runs some code until it ends or has an effect. Going to the label that follows it is the same as
// reaching its end.
fn perform_all(edit machine: Machine, code: [Instruction], following: Instruction?) -> Effect {
  require code.size <= 4

  var effect = Effect.carry_on
  if code.size > 0 { effect = machine.perform(code[0]) }
  if code.size > 1 and effect == :carry_on { effect = machine.perform(code[1]) }
  if code.size > 2 and effect == :carry_on { effect = machine.perform(code[2]) }
  if code.size > 3 and effect == :carry_on { effect = machine.perform(code[3]) }
  if effect is :go_to(label) and following == :label(label) { :carry_on } else { effect }
}

// The fast tidier folds just the operators that the rules do, and to the same numbers.
pub fn folds_agree(opcode: u8, a: i32, b: i32) -> Bool {
  require opcodes.add <= opcode <= opcodes.equal

  claim succeeds and result

  (operator, _) = read([opcode], 0)
  rewrite = rewrite_for((:push(a), :push(b), operator, :forward))
    else return not constants.can_fold(opcode, b)
  constants.can_fold(opcode, b) and rewrite.replacement() == [:push(constants.fold(opcode, a, b))]
}

pub fn unary_folds_agree(opcode: u8, a: i32) -> Bool {
  require opcodes.negate <= opcode <= opcodes.is_zero

  claim succeeds and result

  (operator, _) = read([opcode], 0)
  folded = constants.fold_unary(opcode, a)
  rewrite = rewrite_for((:push(a), operator, :forward, :forward)) else return folded is none
  folded is some(value) and rewrite.replacement() == [:push(value)]
}

// An instruction takes the bytes that offsets are worked out from, and reads back as itself,
// wherever it is in a program.
pub fn instruction_reads_back(before: [u8], instruction: Instruction, after: [u8]) -> Bool {
  require before.size + after.size <= max_program_size - 5, instruction is not :label(_)
  require (instruction.target() else 0) <= before.size + 5 + after.size

  claim succeeds and result

  var bytes = copy before
  write(instruction, edit bytes)
  written = bytes.size - before.size
  bytes.extend(after)
  written == instruction.byte_size() and read(bytes, before.size) == (instruction, written)
}
