# Turtle Bytecode Tidier

Snapping blocks together in a children's turtle editor makes clumsy bytecode. This package takes those bytes and returns a tidier program that draws exactly the same lines. It works out constant arithmetic, sends a branch straight to the end of a chain of jumps, and takes out shuffles that cancel and calculations that nobody uses. It can also say which original instruction each tidied one stands for, so the editor can light up the child's block.

## Tidying a program
Add the package to a Stet project with `stet add PATH/TO/THIS/FOLDER turtle/tidier`. Then save this as src/main.stet, and run it with `stet run src/main.stet`. It prints what its last two comments say.

    import turtle/tidier

    fn main() {
      // push 20, push 30, add, swap, swap, forward
      naive: List<u8> = [0x01, 20, 0x01, 30, 0x20, 0x12, 0x12, 0x30]
      tidied = tidier.tidy(naive)
      Console.print("{tidier.disassemble(tidied)}")  // [push(50), forward]
      Console.print("{tidier.run(tidied, 100).lines == tidier.run(naive, 100).lines}")  // true
    }

| Call | What it returns |
|-|-|
| `tidy(bytes)` | A tidier program, which is never longer or slower |
| `tidy_with_origins(bytes)` | The same program as its `bytes`, with `origin_of(position)` and `position_of(origin)` |
| `run(bytes, max_steps)` | What the reference interpreter draws: its `lines`, its `steps`, and an `ending` of `:finished`, `:divided_by_zero` or `:out_of_steps` |
| `run_traced(bytes, max_steps)` | The same as its `drawing`, with the position of each line's move in `moves`, and `stopped_at` |
| `disassemble(bytes)` | A list of instructions, with a `:label(n)` wherever a branch lands |
| `assemble(instructions)` | The bytes of such a list. It fails if a label is missing or repeated, or the program is too large |

All but `assemble` refuse broken bytes, even where they'd never run. The refusal is `:truncated`, `:unknown_opcode`, `:branch_into_middle` or `:branch_outside`, with the position of the instruction at fault, and it prints as a sentence. A program of 2 GiB or more is `:too_large`, since a branch couldn't cross it.

This folder's demo tidies a flower from 84 bytes to 43, lists the result and saves its picture:

    stet build demo/main.stet -o tmp/demo && tmp/demo tmp/flower.svg

## The bytecode
A program is a row of instructions that work on a stack of numbers. An instruction is a one-byte opcode, and sometimes a little-endian operand. In the table, `b` is the top of the stack and `a` is under it. An instruction pops the numbers that it uses.

| Opcode | Instruction | What it does |
|-|-|-|
| 01, 02, 03 | `push` | Pushes its signed operand, of 1, 2 or 4 bytes |
| 04, 05 | `load`, `store` | Pushes, or pops into, the variable that its 1-byte operand names |
| 10, 11 | `dup`, `drop` | `b` becomes `b b`, or nothing |
| 12, 13 | `swap`, `over` | `a b` becomes `b a`, or `a b a` |
| 20, 21, 22 | `add`, `subtract`, `multiply` | Pushes `a + b`, `a - b` or `a × b` |
| 23, 24 | `divide`, `remainder` | Divides `a` by `b`, rounding toward zero. If `b` is 0, the program stops |
| 25, 26 | `less`, `equal` | Pushes 1 if `a < b`, or if `a = b`, and otherwise 0 |
| 27, 28 | `negate`, `is_zero` | Pushes `-b`, or 1 if `b` is 0 and otherwise 0 |
| 30 | `forward` | Moves `b` units, and draws a line if the pen is down |
| 31 | `turn` | Turns `b` degrees clockwise |
| 32, 33 | `pen_up`, `pen_down` | Lifts or lowers the pen |
| 40 | `jump` | Branches by its signed 4-byte operand, counted from the end of this instruction |
| 41, 42 | `jump_if_zero`, `jump_if_not_zero` | The same, if `b` is 0, or isn't |

Opcodes are in hexadecimal. Numbers are signed, have 32 bits and wrap. Variables start at 0, and an empty stack gives zeros. The turtle starts at (0, 0) with its pen down, facing the way that y grows. A program finishes at the end of its bytes, and a branch may land there.

## Finding the child's block
A tidied instruction's *origin* is the position of the original instruction that it stands for. Positions count bytes from 0. This finds the block that divided by zero:

    import turtle/tidier

    fn main() {
      // 0 push 8, 2 push 1, 4 push 1, 6 subtract, 7 divide, 8 forward
      naive: List<u8> = [0x01, 8, 0x01, 1, 0x01, 1, 0x21, 0x23, 0x30]
      tidied = tidier.tidy_with_origins(naive)
      traced = tidier.run_traced(tidied.bytes, 100)
      if traced.drawing.ending == :divided_by_zero {
        origin = tidied.origin_of(traced.stopped_at) else panic("a run stops at an instruction")
        Console.print("The block that made byte {origin} divided by zero")  // 7
      }
    }

`stopped_at` is the instruction that divided by zero, or the next one to run if the steps ran out, or the end if the program finished. In the same way, `origin_of(traced.moves[i])` finds the block that drew line `i`.

To pause at a marked block, `position_of(origin)` goes the other way. It gives none for an instruction that was rewritten away or removed as unreachable. Both lookups take constant time, and give none inside an instruction or outside the program. NOTES.md says which origin each kind of rewrite gives.

## Limits
**A pause at an unconditional jump can be missed,** since a branch may now go straight past that jump. The editor should warn of a pause wherever `tidied.bytes.get(position) == 0x40`. In a run that ends, any other instruction is run just as often as the original runs its origin.

**Some divisions stay, though nobody uses their answers,** because a division by zero has to stop the turtle. A `divide` or `remainder` only goes if its divisor is a push that isn't zero, or folds to one. So `load 0, push 4, divide, drop` goes, and `load 0, load 1, divide, drop` stays.

The divisor may also be pushed first and swapped into place, so `push 4, load 0, load 1, add, swap, divide, drop` goes too. But such a division may stay if its dividend has a division, a remainder or a shuffle of its own, or something that has to stay, such as a store.

**The tidier only looks at a few neighboring instructions.** It doesn't track variables or regroup `x + 1 + 2`. It tidies an unreachable loop but keeps it, since the loop's own branch still lands on it.

**These times are for a native build,** where a million instructions take a second or so at most. A JavaScript build can take several times that. The table is for an editor's random blocks on four cores with AVX-512, and with only AVX2 its times are about a fifth longer.

| Work | Time |
|-|-|
| Tidying one program of a million instructions | 1.5 ms |
| The same, if one loop surrounds them all | 7 ms |
| Tidying a million instructions with origins | 60 ms |
| Tidying a thousand programs of 50 to 2,000 instructions | 4.6 ms |
| Tidying a program of one block | 0.24 µs |

The slowest million that we've found are a ring of jumps in random order, which takes about half a second either way. Tidying a million takes about 7 MB, or 17 MB with a loop round them. A result with origins keeps 4 bytes for each byte of both programs.

## What's proved
The compiler proves these things, for any bytes:
- All the calls but `assemble` refuse exactly the broken programs and those of 2 GiB or more. A refusal names a fault that's really there, at the position that it gives.
- Both ways of tidying return a valid program that's no longer. It gives the turtle the same commands in the same order as the original. Both finish with the same stack and variables, or both divide by zero, or both run forever.
- `run` and `run_traced` perform exactly the steps that they report, and return all their lines. They only run out of steps if they've used them all and have more to do. A trace has the position of the move that drew each line, and of where the run stopped.
- So a program and its tidied form draw the same lines, as far as both runs have got. Once one has ended, the other never draws more or ends another way.
- Each tidied instruction's origin is a different instruction of the original, and the end's is the original's end. No other position has an origin, and the two lookups undo each other.
- Whenever the tidied program runs an instruction, the original runs its origin, after just the same commands to the turtle. If either of the two moves, turns, changes the pen or divides by zero, so does the other, in the same way. So a trace leads back to the right block.
- If both runs end, each tidied instruction but an unconditional jump is run just as often as its origin.
- All the calls but `assemble` always end, even on an endless loop of jumps, and neither they nor the lookups ever panic. That leaves out running out of memory, or out of stack in a recursion that's at most five levels deep.

Some of the steps along the way are proved too:
- Each rewrite applies one of the rules in src/plain/rules.stet, or sends a branch past a jump. No rule swallows a spot that a branch lands on, and every branch still reaches the equivalent place.
- The tidier steps back after a rewrite to look for new chances, but the number of those looks only grows in line with the program's length. That isn't a limit on time.
- Unless it panics, `assemble` refuses exactly the lists that miss or repeat a label or would take 2 GiB, and its reason is true. Any one instruction, once written as bytes, is read back the same.

The claims are in tidier.stet and proved.stet. They rest on the three definitions in src/definitions/, which say which bytes are a program, what one does, and where a run has been. Those about drawings and origins also use the spec functions in src/bytecode/interpreter.stet and src/fast/origins.stet. A reviewer has to read and trust these.

`stet add` doesn't use the claims, so it still lists some panics, guards and loops that may not end. The claims rule out all of those that a caller can reach, except in `assemble`.

## What's only tested
- The proofs would let a program come back unchanged, so it's only tested that it gets tidier, that an unused calculation goes, and that a second call changes nothing. The tests compare the tidier with two simpler ones on thousands of random programs. Those two aren't proved.
- Tests check that both ways of tidying return the same bytes.
- Where several origins would be true of a run, as for a folded number, tests check which one is given. They also check which of several faults a refusal names, and its wording.
- Tests check that a tidied program is no slower, that tidying takes about linear time, and that the lookups are quick.
- Tests check that `assemble` and `disassemble` return the right program.
- Tests check the geometry of the lines that `run` draws, and that lifting the pen stops them.
- A script that's run by hand checks that a program which imports the package can be released.

To change the package, start with src/README.md.
