# Reviews

## 2027-01-07, after the ticket on unused answers
There's one minor bug, which leaves a program less tidy than promised. I found no wrong drawing, ending or origin, no panic and no slow shape.

### Bug: a dropped division by a push that isn't zero can stay
It stays if the divisor is pushed first, and is swapped into place over a calculation. The demo's flower divides with a swap too.

- **Input:** `push 4, load 0, load 1, add, swap, divide, drop`, or `01 04 04 00 04 01 20 12 23 11`.
- **Right answer:** the empty program. The ticket takes out a dropped calculation "wherever it can", however deeply it's nested. README.md and NOTES.md only except a division that might be by zero or whose divisor doesn't fold to a push, and this divisor is `push 4`.
- **What happened:** `tidy` and `tidy_with_origins` both return the input unchanged. Yet `load 0, load 1, add, push 4, divide, drop` goes, and so does `push 4, load 0, swap, divide, drop`.
- **In an empty `if`:** `push 2, load 0, push 1, add, swap, remainder, push 0, equal, jump_if_zero 17, push 10, forward` should become `push 10, forward`. It keeps its first six instructions and a drop.

### For the owner to decide
1. **Should a pause at a marked jump always happen?** In `0 pen_up, 1 load 0, 3 jump_if_zero 11, 8 push 5, 10 forward, 11 jump 0`, the original runs the jump at 11 on every lap. `position_of(11)` gives 11, but the branch is threaded past it, so the tidied program never gets there. The editor would never pause, and has no way to tell. No rule forbids this.
2. **Should a division that stays also keep unrelated arithmetic?** `load 0, load 1, multiply, load 2, load 3, divide, add, drop` only has its `add` turned into a drop. The product doesn't feed the division, and is still worked out. README.md counts it as already on the stack, but the ticket would take it out. This goes with the open question in NOTES.md.

### What I tried
- 43 million random programs, crowded with branches and dropped calculations. `tidy`, `tidy_with_origins` and the plain tidier gave the same bytes, a second call changed nothing, and no short run got slower. One in 200 was also cut into small pieces.
- From another project, against an interpreter and a decoder of my own in Python, which checked lines, endings, stacks, variables, origins and refusals:
  - 40,000 nested block programs, each with and without empty `if`s and loose sums. Both forms tidied to the same bytes.
  - 40,000 calculations that use up to four numbers from the stack. Their drops and origins were the ticket's.
  - 40,000 damaged programs, and lookups at the largest and smallest Ints.
- Eleven more shapes of about a million instructions. Both tidiers together took at most 0.13 s, and gave the same bytes and origins on one core as on four.
- An unused sum of 2 GiB less a byte, which `tidy` got right in 72 s and 6.4 GB. Running or refusing 256 MiB takes 1.6 GB, twice what tidying it does.
- README.md's two examples, the demo, the benchmark and test/scale.stet.
- The other gaps that README.md and NOTES.md name. A division by a variable or by `push -32768, negate` stays. So does an unreachable loop, and `position_of` finds its instructions. None of those changes a drawing.
