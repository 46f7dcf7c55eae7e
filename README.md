# Turtle Bytecode Tidier

A peephole optimiser for the stack bytecode of a children's turtle editor. It folds constants, threads jumps and drops shuffles that cancel, and the program that it returns draws exactly the same lines.

Add it to a Stet project with `stet add PATH/TO/THIS/FOLDER turtle/tidier`, and then:

    import turtle/tidier

    fn main() {
      // push 20, push 30, add, swap, swap, forward
      naive: List<u8> = [0x01, 20, 0x01, 30, 0x20, 0x12, 0x12, 0x30]
      tidied = tidier.tidy(naive)
      Console.print("{tidier.disassemble(tidied)}")  // [push(50), forward]
      Console.print("{tidier.run(tidied, 100).lines == tidier.run(naive, 100).lines}")  // true
    }

| Call | What it returns |
|-|-|
| `tidy(bytes)` | A tidier program, which is never longer or slower |
| `run(bytes, max_steps)` | What the reference interpreter draws: its `lines`, its `steps`, and an `ending` of `:finished`, `:divided_by_zero` or `:out_of_steps` |
| `disassemble(bytes)` | A list of instructions, with a `:label(n)` wherever a branch lands |
| `assemble(instructions)` | The bytes of such a list. It fails if a label is missing or repeated, or the program is too large |

The first three refuse broken bytes, even where they'd never run, with `:truncated`, `:unknown_opcode`, `:branch_into_middle` or `:branch_outside` and the position of the instruction at fault. A program of 2 GiB or more is `:too_large`, since a branch couldn't cross it.

The demo tidies a flower from 84 bytes to 43, lists the result and saves its picture:

    stet build demo/main.stet -o tmp/demo && tmp/demo tmp/flower.svg

## The bytecode
An instruction is an opcode, and sometimes a little-endian operand. In the table, `b` is the top of the stack and `a` is under it. An instruction pops the numbers that it uses.

| Opcode | Instruction | What it does |
|-|-|-|
| 01, 02, 03 | `push` | Pushes its signed operand, of 1, 2 or 4 bytes |
| 04, 05 | `load`, `store` | Pushes, or pops into, the variable that its 1-byte operand names |
| 10, 11 | `dup`, `drop` | `b` becomes `b b`, or nothing |
| 12, 13 | `swap`, `over` | `a b` becomes `b a`, or `a b a` |
| 20, 21, 22 | `add`, `subtract`, `multiply` | Pushes `a + b`, `a - b` or `a × b` |
| 23, 24 | `divide`, `remainder` | Divides `a` by `b`, rounding toward zero. If `b` is 0, the program stops |
| 25, 26 | `less`, `equal` | Pushes 1 if `a < b`, or if `a = b`, and otherwise 0 |
| 27, 28 | `negate`, `is_zero` | Pushes `-b`, or 1 if `b` is 0 and otherwise 0 |
| 30 | `forward` | Moves `b` units, and draws a line if the pen is down |
| 31 | `turn` | Turns `b` degrees clockwise |
| 32, 33 | `pen_up`, `pen_down` | Lifts or lowers the pen |
| 40 | `jump` | Branches by its signed 4-byte operand, counted from the end of this instruction |
| 41, 42 | `jump_if_zero`, `jump_if_not_zero` | The same, if `b` is 0, or isn't |

Opcodes are in hexadecimal. Numbers are signed, have 32 bits and wrap. Variables start at 0, and an empty stack gives zeros. The turtle starts at (0, 0) with its pen down, facing the way that y grows. A program finishes at the end of its bytes, and a branch may land there.

## How it works
The plain tidier, in src/slider.stet, says what the answer is. It slides a window of three instructions over a decoded program, and applies the rules in src/rules.stet. After each rewrite it steps back to the windows that have changed. It threads jumps by merging labels, so an endless loop of jumps just shrinks to one jump.

Callers get the fast tidier, in src/fast.stet, which returns the same bytes. It works on a copy of the program, mostly 64 bytes at a time:
1. src/tape.stet finds where instructions start, and labels those that a branch lands on.
2. src/sweeper.stet makes the common rewrites whose order can't change the result.
3. src/rewriter.stet slides the window and steps back as the plain one does, but skips to the few spots where src/stops.stet says that a rule may still apply.
4. src/packer.stet repairs the offsets, and closes the holes that the rewrites have left.

A program of over 32 KiB is first cut where no branch crosses, by src/pieces.stet, and the pieces are tidied on all the cores. To change a rule, change it in both tidiers. The tests compare them.

It's only a peephole optimiser, so it doesn't track variables, and it keeps an unreachable loop, whose own branch still lands on it.

## Speed
These times are for an editor's random blocks, on four cores with AVX-512. With only AVX2 they're about a fifth longer. To measure them, run `stet build bench/main.stet -o tmp/bench && tmp/bench`.

| Load | Fast | Plain |
|-|-|-|
| One program of a million instructions | 1.5 ms | 68 ms |
| A thousand programs of 50 to 2,000 | 4.6 ms | 63 ms |
| A program of one block | 0.24 µs | 0.7 µs |

A caller that reads the million instructions from a file peaks at about 7 MB. If one loop surrounds them all, they can't be cut, and take 7 ms and 17 MB. A million take about half a second in the worst shape that we've found, a ring of jumps in random order. test/scale.stet times eight shapes.

## What's proved, and what's tested
Proved, for every input:
- Each rule in src/rules.stet leaves the interpreter with the same stack and variables, and goes on to the same place, as the instructions that it replaces. No rule removes a move, a turn, a pen change or a division by zero that they would have reached.
- None of those rules takes or makes a label, and each saves bytes or instructions without adding either.
- The fast tidier's arithmetic folds an operator on given numbers just when those rules do, and to the same number. Finding and reading the numbers is only tested.
- The decoder that `run` and `disassemble` use always ends, and no bytes can make it panic, short of running out of memory.
- An instruction that `assemble` writes is read back the same by that decoder's reader, and takes the number of bytes that its offsets are worked out from.

Only tested:
- That `tidy` returns the plain tidier's bytes, or its refusal. It has its own decoder, encoder and copy of the rules, so apart from its arithmetic, the proofs above reach it only through this comparison. That's made on thousands of random, crowded and damaged programs, and on one of a million instructions.
- That whole programs draw the same lines and get no longer or slower, and that a second call changes nothing. This covers the sliding, the threading of jumps and the repair of offsets. Thousands of random programs are run in the interpreter, and compared with a tidier that starts again from the top after each rewrite.
- That exactly the broken programs are refused, by comparing damaged programs with a separate checker.
- That tidying ends without a panic, in about linear time.

In `tidy`, indexes and counts are checked at run time, wherever the compiler can't show that they're safe.
