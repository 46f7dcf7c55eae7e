// Judges origins by running both programs. It knows nothing of the rules.

import tidier { Tidied, run }
import /src/bytecode/instruction { Command, read }
import /src/bytecode/interpreter { Machine }

// Returns where each instruction starts, and then the end.
pub fn starts_of(bytes: [u8]) -> List<Int> {
  var starts: List<Int> = [0], at: Size = 0
  while at < bytes.size {
    at += read(bytes, at).1
    starts.push(at)
  }

  starts
}

// A run was at a position when it had given some number of commands, and did this there.
data Visit { at: Int, commands_given: Size, deed: Deed }
type Deed = unseen | command(Command) | division_by_zero | finish

fn visits_of(bytes: [u8], max_steps: Size) -> List<Visit> {
  var machine = Machine {}, visits = List<Visit>(), at: Size = 0, commands_given: Size = 0
  for _ in 0..max_steps {
    var visit = Visit { at, commands_given, deed: :finish }
    if at < bytes.size {
      (instruction, size) = read(bytes, at)
      at += size
      visit.deed = :unseen
      match machine.perform(instruction) {
        :carry_on => {}
        :go_to(target) => at = target
        :command(command) => (visit.deed, commands_given) = (:command(command), commands_given + 1)
        :divided_by_zero => visit.deed = :division_by_zero
      }
    }

    visits.push(visit)
    if visit.deed is :finish | :division_by_zero { break }
  }

  visits
}

// Returns how often a run gets to each position, and to the end.
pub fn times_run(bytes: [u8], max_steps: Size) -> List<Int> {
  var times = List.filled(bytes.size + 1, 0)
  for visit in visits_of(bytes, max_steps) { times[visit.at] += 1 }
  times
}

// README.md tells an editor to look for this byte.
const jump_opcode: u8 = 0x40

// In a run that ends, all but an unconditional jump is run just as often as its origin.
pub fn expect_no_missed_pause(bytes: [u8], tidied: Tidied) {
  original = run(bytes, 1000)
  if original.ending == :out_of_steps { return }

  steps = original.steps + 1  // The end takes a visit too.
  (before, after) = (times_run(bytes, steps), times_run(tidied.bytes, steps))
  for at in starts_of(tidied.bytes) {
    origin = tidied.origin_of(at) else panic("each instruction has an origin")
    expect after[at] == before[origin] or tidied.bytes.get(at) == jump_opcode
  }
}

pub fn expect_true_origins(bytes: [u8], tidied: Tidied) {
  expect_lookups_agree(bytes, tidied)

  // Whatever the tidied program does, its origin does at the same point of the original run. That
  // run is slower, so it may need more steps to get there.
  blamed = visits_of(tidied.bytes, 100)
    .map(visit => Visit { ..visit, at: tidied.origin_of(visit.at) else -1 })
  var budget = 200
  while not Set.of(visits_of(bytes, budget)).has_all(Set.of(blamed)) {
    expect budget <= 200 * bytes.size
    budget *= 2
  }
}

// Just the tidied instructions have origins, and no two have the same one.
fn expect_lookups_agree(bytes: [u8], tidied: Tidied) {
  (old_starts, new_starts) = (starts_of(bytes), starts_of(tidied.bytes))
  expect tidied.origin_of(tidied.bytes.size) == bytes.size
  for at in -1..bytes.size + 2 {
    expect (tidied.origin_of(at) is not none) == new_starts.has(at)
    if tidied.origin_of(at) is some(origin) { expect tidied.position_of(origin) == at }
    if tidied.position_of(at) is some(position) {
      expect old_starts.has(at) and tidied.origin_of(position) == at
    }
  }
}
