# Turtle Bytecode Tidier

A peephole optimiser for the stack bytecode of a children's turtle editor. It folds constants, threads jumps, drops shuffles that cancel and takes out calculations that nobody uses. The program that it returns draws exactly the same lines.

Add it to a Stet project with `stet add PATH/TO/THIS/FOLDER turtle/tidier`, and then:

    import turtle/tidier

    fn main() {
      // push 20, push 30, add, swap, swap, forward
      naive: List<u8> = [0x01, 20, 0x01, 30, 0x20, 0x12, 0x12, 0x30]
      tidied = tidier.tidy(naive)
      Console.print("{tidier.disassemble(tidied)}")  // [push(50), forward]
      Console.print("{tidier.run(tidied, 100).lines == tidier.run(naive, 100).lines}")  // true
    }

| Call | What it returns |
|-|-|
| `tidy(bytes)` | A tidier program, which is never longer or slower |
| `tidy_with_origins(bytes)` | The same program as its `bytes`, with `origin_of(position)` and `position_of(origin)` |
| `run(bytes, max_steps)` | What the reference interpreter draws: its `lines`, its `steps`, and an `ending` of `:finished`, `:divided_by_zero` or `:out_of_steps` |
| `run_traced(bytes, max_steps)` | The same as its `drawing`, with the position of each line's move in `moves`, and `stopped_at` |
| `disassemble(bytes)` | A list of instructions, with a `:label(n)` wherever a branch lands |
| `assemble(instructions)` | The bytes of such a list. It fails if a label is missing or repeated, or the program is too large |

All but `assemble` refuse broken bytes, even where they'd never run, with `:truncated`, `:unknown_opcode`, `:branch_into_middle` or `:branch_outside` and the position of the instruction at fault. A program of 2 GiB or more is `:too_large`, since a branch couldn't cross it.

The demo tidies a flower from 84 bytes to 43, lists the result with its origins and saves its picture:

    stet build demo/main.stet -o tmp/demo && tmp/demo tmp/flower.svg

## Answers that nobody uses
A calculation whose answer is dropped straight away is taken out, however deeply it's nested, along with the pushes and loads that only fed it. So `load 0, push 3, less, drop` goes, and so does the condition of an empty `if`.

One drop is left for each number that was already on the stack. That means any from before something that stays, such as a move, a store, a division that stays or a spot that a branch lands on. So a value that's also stored is still worked out, and an empty `if` keeps the part of its condition that comes before such a spot.

A division by zero has to stop the turtle, so a `divide` or `remainder` only goes if its divisor is a push that isn't zero, or folds to such a push. Any other stays, as in `load 0, load 1, divide, drop`.

The push may also come first, and be swapped into place over a dividend of any depth. So `push 4, load 0, load 1, add, swap, divide, drop` goes. But it may stay if that dividend has a division, a remainder or a shuffle of its own, or something that stays, such as a store. A swapped division that stays may still lose its dividend's arithmetic. Any other keeps all that feeds it.

## Finding the child's block
A tidied instruction's *origin* is the position of the original instruction that it stands for. Positions count bytes from 0. This finds the block that divided by zero:

    import turtle/tidier

    fn main() {
      // 0 push 8, 2 push 1, 4 push 1, 6 subtract, 7 divide, 8 forward
      naive: List<u8> = [0x01, 8, 0x01, 1, 0x01, 1, 0x21, 0x23, 0x30]
      tidied = tidier.tidy_with_origins(naive)
      traced = tidier.run_traced(tidied.bytes, 100)
      if traced.drawing.ending == :divided_by_zero {
        origin = tidied.origin_of(traced.stopped_at) else panic("a run stops at an instruction")
        Console.print("The block that made byte {origin} divided by zero")  // 7
      }
    }

`stopped_at` is the instruction that divided by zero, or the next one to run if the steps ran out, or the end if the program finished. In the same way, `origin_of(traced.moves[i])` finds the block that drew line `i`.

To pause at a marked block, `position_of(origin)` goes the other way. It gives none for an instruction that was rewritten away or removed as unreachable.

A pause can only be missed where the tidied instruction is an unconditional jump, which is where `tidied.bytes.get(position) == 0x40`. A threaded branch goes straight past the jump that it used to land on, so the editor should warn of a pause there. In a run that ends, any other instruction is run just as often as the original runs its origin.

Both lookups take constant time, and give none inside an instruction or outside the program. No two positions have the same origin.

| In the tidied program | Its origin |
|-|-|
| An instruction that's kept, moved, threaded or written in fewer bytes | Its own old position |
| A folded number | The last operator that worked it out |
| A test for zero that was `push 0, equal` | The `equal` |
| A conditional branch that's turned round, has taken a jump's target, or has become a jump or a drop | That branch |
| The last drop that an unused calculation leaves | The drop or branch that threw its answer away |
| Any other drop that it leaves | An operator that went |
| The end | The original's end |

## The bytecode
An instruction is an opcode, and sometimes a little-endian operand. In the table, `b` is the top of the stack and `a` is under it. An instruction pops the numbers that it uses.

| Opcode | Instruction | What it does |
|-|-|-|
| 01, 02, 03 | `push` | Pushes its signed operand, of 1, 2 or 4 bytes |
| 04, 05 | `load`, `store` | Pushes, or pops into, the variable that its 1-byte operand names |
| 10, 11 | `dup`, `drop` | `b` becomes `b b`, or nothing |
| 12, 13 | `swap`, `over` | `a b` becomes `b a`, or `a b a` |
| 20, 21, 22 | `add`, `subtract`, `multiply` | Pushes `a + b`, `a - b` or `a × b` |
| 23, 24 | `divide`, `remainder` | Divides `a` by `b`, rounding toward zero. If `b` is 0, the program stops |
| 25, 26 | `less`, `equal` | Pushes 1 if `a < b`, or if `a = b`, and otherwise 0 |
| 27, 28 | `negate`, `is_zero` | Pushes `-b`, or 1 if `b` is 0 and otherwise 0 |
| 30 | `forward` | Moves `b` units, and draws a line if the pen is down |
| 31 | `turn` | Turns `b` degrees clockwise |
| 32, 33 | `pen_up`, `pen_down` | Lifts or lowers the pen |
| 40 | `jump` | Branches by its signed 4-byte operand, counted from the end of this instruction |
| 41, 42 | `jump_if_zero`, `jump_if_not_zero` | The same, if `b` is 0, or isn't |

Opcodes are in hexadecimal. Numbers are signed, have 32 bits and wrap. Variables start at 0, and an empty stack gives zeros. The turtle starts at (0, 0) with its pen down, facing the way that y grows. A program finishes at the end of its bytes, and a branch may land there.

## How it works
src/README.md says what's in each folder, how the tidier works and how to change a rule.

It's only a peephole optimiser, so it doesn't track variables or regroup `x + 1 + 2`, and it keeps an unreachable loop, whose own branch still lands on it.

## Speed
A million instructions take a second or so at most in a native build. A JavaScript build can take several times that.

These times are for a native build and an editor's random blocks, on four cores with AVX-512. With only AVX2 they're about a fifth longer. To measure them, run `stet build bench/main.stet -o tmp/bench && tmp/bench`.

| Load | Fast | Plain |
|-|-|-|
| One program of a million instructions | 1.5 ms | 68 ms |
| A thousand programs of 50 to 2,000 | 4.6 ms | 63 ms |
| A program of one block | 0.24 µs | 0.7 µs |

A caller that reads the million instructions from a file peaks at about 7 MB. If one loop surrounds them all, they can't be cut, and take 7 ms and 17 MB. A million take about half a second in the worst shape that we've found, a ring of jumps in random order. test/scale.stet times twelve shapes, and test/growth.stet times 1,500 smaller ones that are drawn at random.

`tidy_with_origins` takes about 60 ms for a million of an editor's instructions, and about as long as `tidy` on the worst shapes. Looking up every position of those, both ways and in a random order, takes under 0.1 s. Its result keeps 4 bytes for each byte of both programs. Both scripts time it too.

## What's proved, and what's tested
The claims are in tidier.stet and proved.stet. They rest on three short definitions, which a reviewer should read: src/definitions/format.stet says which bytes are a program, src/definitions/meaning.stet says what one does, and src/definitions/runs.stet says where a run has been. Those about drawings and origins also use the spec functions in src/bytecode/interpreter.stet and src/fast/origins.stet. `stet doc FILE --code` prints a file without its proofs.

### Proved of the calls, for any bytes
- All the calls but `assemble` refuse exactly the broken programs and those of 2 GiB or more. A refusal names a fault that's really there, at the position that it gives.
- `tidy` returns a valid program that's no longer.
- That program gives the turtle the same commands in the same order. Both finish, or both divide by zero, or both run forever. This covers all that `tidy` does: cutting, decoding, rewriting, threading and repairing offsets.
- `run` performs exactly the steps that it reports, and returns all their lines. It only runs out of steps if it has used all of `max_steps` and has more to do.
- So `run` draws the same lines for the original and the tidied program, as far as both runs have got. Once one has ended, the other never draws more or ends another way.
- All of that holds of `tidy_with_origins` and `run_traced` too. A trace has the position of the move that drew each line, and of where the run stopped.
- Each tidied instruction's origin is an instruction of the original, and the end's origin is the original's end. No other position has an origin, and no two have the same one. The two lookups undo each other.
- Whenever the tidied program runs an instruction, the original runs its origin, after just the same commands to the turtle. If either of the two moves, turns, changes the pen or divides by zero, so does the other, in the same way.
- So a tidied program's trace leads back to the original's: for each line that both have drawn, and for where they stopped if both have ended.
- If both runs end, each tidied instruction but an unconditional jump is run just as often as the original runs its origin.
- All the calls but `assemble` always end, even on an endless loop of jumps. Neither they nor the lookups ever panic. That leaves out running out of memory, and for the two that tidy, running out of stack in a recursion that's at most five levels deep.

`stet add` still counts 6 calls of `panic`, about 120 unproved guards and 7 loops that may not end, since it doesn't use these claims. The claims rule out all but those in `assemble` and the plain tidier.

### Proved of the parts
- Each rule in src/plain/rules.stet leaves the interpreter with the same stack and variables as the instructions that it replaces. Both go on to the same place, or both divide by zero. None takes or makes a label, or adds bytes or instructions. Each saves one or the other, except where it turns an operator whose answer nobody uses into a drop. The proof of `tidy` shows that each of its rewrites is one of those rules, or threads a jump.
- After each of `tidy`'s rewrites, every branch still lands on a label, even in code that never runs. Packing then sends each one to the new place of that label.
- The number of windows that are looked at is linear in the program's length. That's at most 114 for each byte of a tape, which rules out quadratic sliding but isn't a limit on time.
- Before the window slides, it's given a stop wherever a rule matches. For a rule that begins with a jump, that's only proved where no hole follows the jump, and nothing has been threaded yet.
- The table that says which windows to look at again misses no rule, apart from the one for unreachable code, which doesn't use it.
- No rule takes or looks past a move, a turn or a pen change, except to drop one that follows a jump.
- If it doesn't panic, `assemble` refuses exactly the lists that miss or repeat a label or would take 2 GiB, and its reason is true.
- Any one instruction, once written as bytes, is read back the same, and has the size that `assemble` works out its offsets from.

### Only tested
- That a program gets any tidier, since the proofs would let it come back unchanged. The tests check that `tidy` makes every rewrite that the plain tidier does, and that a second call changes nothing. The two tidiers are compared on every run of three instructions, with a few operands, on every pair before or among a swapped division's instructions, on thousands of random, crowded and damaged programs, and on one of a million instructions.
- That the rules take out the whole of an unused calculation, and which origins its drops get. That's tried on random calculations, with swapped divisions among them, and on sums of half a million numbers.
- That `tidy_with_origins` returns the same bytes as `tidy`. It's compared on the same programs. A slip there could only leave one of them less tidy than the other.
- Which origin an instruction gets where several would be true of the run, such as a folded number's, and that an unchanged program is its own origin. On random programs, they're compared with those of a slow tidier in tests/helpers/slow_tidier.tests.
- That a tidied program is no slower, that tidying takes about linear time, with origins or without, and that lookups are quick. The cost of each look, and of the stages before and after the window, isn't proved.
- That a program which imports the package can be released. See slow/release.sh, below.
- The plain tidier's own sliding, threading and ending. No caller runs it.
- That `assemble` and `disassemble` return the right program, with its instructions, labels and offsets. The indexes in `assemble` are checked at run time.
- The geometry of `run`'s lines, and that lifting the pen stops them.

test/limit.stet tries the largest program, and one that's a byte longer. slow/longest_branch.stet tries branches across all of the largest. It needs 7 GB, so run it by hand: `stet build slow/longest_branch.stet -o tmp/longest && tmp/longest`. slow/largest_origins.stet traces the largest and finds its origins, which takes a minute and 15 GB.

An importer's release proves this package's claims again, without proofs/found/. So after changing a proof, run slow/release.sh, which takes about ten minutes. It releases both examples above, a program for each call and one that makes them all. A lemma that `stet prove -v` only calls proved "for values that code can hold" passes here, but fails there.
