# Reviews
Both bugs below have since been fixed, and the owner has settled all four questions. README.md says what holds today.

## 2027-01-07, after the ticket on unused answers
There's one minor bug, which leaves a program less tidy than promised. I found no wrong drawing, ending or origin, no panic and no slow shape.

### Bug: a dropped division by a push that isn't zero can stay
It stays if the divisor is pushed first, and is swapped into place over a calculation. The demo's flower divides with a swap too.

- **Input:** `push 4, load 0, load 1, add, swap, divide, drop`, or `01 04 04 00 04 01 20 12 23 11`.
- **Right answer:** the empty program. The ticket takes out a dropped calculation "wherever it can", however deeply it's nested. README.md and NOTES.md only except a division that might be by zero or whose divisor doesn't fold to a push, and this divisor is `push 4`.
- **What happened:** `tidy` and `tidy_with_origins` both return the input unchanged. Yet `load 0, load 1, add, push 4, divide, drop` goes, and so does `push 4, load 0, swap, divide, drop`.
- **In an empty `if`:** `push 2, load 0, push 1, add, swap, remainder, push 0, equal, jump_if_zero 17, push 10, forward` should become `push 10, forward`. It keeps its first six instructions and a drop.

### For the owner to decide
1. **Should a pause at a marked jump always happen?** In `0 pen_up, 1 load 0, 3 jump_if_zero 11, 8 push 5, 10 forward, 11 jump 0`, the original runs the jump at 11 on every lap. `position_of(11)` gives 11, but the branch is threaded past it, so the tidied program never gets there. The editor would never pause, and has no way to tell. No rule forbids this.
2. **Should a division that stays also keep unrelated arithmetic?** `load 0, load 1, multiply, load 2, load 3, divide, add, drop` only has its `add` turned into a drop. The product doesn't feed the division, and is still worked out. README.md counts it as already on the stack, but the ticket would take it out. This goes with the open question in NOTES.md.

### What I tried
- 43 million random programs, crowded with branches and dropped calculations. `tidy`, `tidy_with_origins` and the plain tidier gave the same bytes, a second call changed nothing, and no short run got slower. One in 200 was also cut into small pieces.
- From another project, against an interpreter and a decoder of my own in Python, which checked lines, endings, stacks, variables, origins and refusals:
  - 40,000 nested block programs, each with and without empty `if`s and loose sums. Both forms tidied to the same bytes.
  - 40,000 calculations that use up to four numbers from the stack. Their drops and origins were the ticket's.
  - 40,000 damaged programs, and lookups at the largest and smallest Ints.
- Eleven more shapes of about a million instructions. Both tidiers together took at most 0.13 s, and gave the same bytes and origins on one core as on four.
- An unused sum of 2 GiB less a byte, which `tidy` got right in 72 s and 6.4 GB. Running or refusing 256 MiB takes 1.6 GB, twice what tidying it does.
- README.md's two examples, the demo, the benchmark and test/scale.stet.
- The other gaps that README.md and NOTES.md name. A division by a variable or by `push -32768, negate` stays. So does an unreachable loop, and `position_of` finds its instructions. None of those changes a drawing.

## 2027-01-07, a second look at the same code
There's one new bug, which stops an importer from shipping. I found no wrong drawing, ending or origin, and no panic. The bug and the questions above are still open.

### Bug: a program that calls either tidier can't be released
- **Input:** make a project with `stet new app tool`, and in it run `stet add PATH/TO/THIS/FOLDER turtle/tidier`. Make README.md's first example its src/main.stet, remove the starter's other sources and tests, commit, and run `stet release`.
- **Right answer:** a release in out/main. SPEC.md asks for a package that other programs import, and this is README.md's own example, which has no claims.
- **What happened:** after about 80 s, `release: FAILED: the claim at deps/turtle.tidier/src/bit_tree.stet:74 isn't proved`, and nothing is built. It says that the search reached its limit at src/proofs/progress.stet:175 and 204, and that about 100 more claims are held up.
- **It also fails** for README.md's second example, for a program that only calls `tidy`, with `--thorough --fresh`, and with this package's proofs/found/ copied in. So does the importer's `stet prove`.
- **These pass,** so they don't show it: `stet release` in this package, and the importer's `stet prove deps` and `stet build`, whose program prints the right answers. A program that only calls `run` can be released.
- **Since when:** the first example can be released against 3f393a7, just before the ticket on origins, and can't against d1fdaa9, just after it.

### For the owner to decide
1. **Should an empty `if` lose a condition that has branches in it?** The bytecode has no `and` or `or`, so an editor may write them with branches. In `0 load 0, 2 jump_if_zero 17, 7 load 1, 9 push 5, 11 less, 12 jump 19, 17 push 0, 19 jump_if_zero 24`, only the last branch becomes a drop, and the whole condition is still worked out. README.md allows that, since a branch lands between them. If each test branches straight past the `if`, they all go.
2. **Does the second for a million instructions apply in JavaScript?** Built with `--js`, an editor's million take 0.3 to 0.7 s, or about 1.5 s with origins. The other shapes of test/scale.stet take 1 to 7 s. The time is still linear, and Wasm takes 0.6 s on the ring, which is the worst of them. README.md only gives native times.

### What I tried
- Every short program over a few alphabets, 694 million in all, and half of them placed near the end of a 64-byte block. They had up to six instructions of straight code, with wide pushes and -32768, up to five with any branches, and up to seven or eight of just branches and moves. All three tidiers gave the same bytes, and a second call changed nothing.
- From another project, against my own interpreter in Python: 60,300 block programs with `and`, `or`, `break`, `continue` and needlessly wide pushes. 276 were over 32 KiB, so `tidy` would try to cut them. Each tidied to the same bytes with its idle blocks as without. Apart from jumps, each kept instruction ran just as often as its origin, so no other pause was missed.
- 9,000 of those, a third of them damaged, built for AVX-512, for AVX2, for JavaScript and for Wasm. All four gave the same bytes, origins, runs and refusals.
- 400 long programs tidied from four threads at once, twenty times over.
- A million instructions whose operands look like opcodes, moves or branches, which took under 0.1 s, and `assemble` with a million labels that are spaced to collide, which took 0.2 s at most.
- Runs of 0 to 3 and of 2^56 allowed steps, the empty program, and the demo saving to odd names, a link and a missing folder.
