# A guide to the code
Callers import tidier.stet, which hands the work to these folders.

| Folder | What it holds | When it runs |
|-|-|-|
| bytecode/ | The instructions, the assembler, the disassembler and the reference interpreter | For callers |
| fast/ | The tidier that callers get, with origins or without | For callers |
| plain/ | The rules, and the plain tidier, which says what the answer has to be | Only in tests |
| definitions/ | The three definitions that a reviewer has to trust | Never |
| lemmas/ | The terms and lemmas that carry the proof, which the prover checks | Never |

A proofs/ folder holds the lemmas of the files beside it, and never runs. `stet doc FILE --code` prints a file without its claims and proof steps.

The definitions, the interpreter, the plain tidier and the slow one in tests/helpers/ repeat some of what the fast tidier does. Keep them apart, since a slip in shared code would change both sides of a check.

## How it works
The plain tidier, in plain/slider.stet, slides a window of four instructions over a decoded program, and applies the rules. After each rewrite it steps back to the windows that have changed. It threads jumps by merging labels, so an endless loop of jumps just shrinks to one jump.

The fast tidier, in fast/fast.stet, returns the same bytes. It works on a *tape*, which is a padded copy of the program where a removed instruction leaves a *hole*. It mostly takes 64 bytes at a time:
1. fast/tape.stet finds where instructions start, and labels those that a branch lands on.
2. fast/rules/sweeper.stet makes the common rewrites whose order can't change the result.
3. fast/rewriter.stet slides the window and steps back as the plain one does, but skips to the *stops*, which are the few spots where a rule may still apply.
4. fast/packer.stet repairs the offsets, and closes the holes.

A program of over 32 KiB is first cut where no branch crosses, by fast/pieces.stet, and the pieces are tidied on all the cores.

`tidy_with_origins`, in fast/origins.stet, leaves out the cutting and the sweep, and keeps an origin for each spot of its one tape. It uses one core, so a program always gets the same origins.

## Changing a rule
Start in plain/rules.stet, and go down this table.

| File | Its part in a rule |
|-|-|
| plain/rules.stet | The rule itself |
| fast/rules/matching.stet | The same rule in opcodes, which edits the tape through fast/rewriter/editing.stet |
| fast/rules/constants.stet | The arithmetic of a fold |
| fast/rules/stops.stet | A shortcut that finds where a rule may end |
| fast/rules/roles.stet | A shortcut that says which windows are worth another look after a rewrite |
| fast/rules/sweeper.stet | A shortcut that makes the commonest rewrites early. A new rule needn't be here |
| lemmas/rules/tape_rules.stet | The lemmas that a rule in opcodes is the plain one |
| lemmas/rules/windows.stet | Where the plain rules match on a tape, which the stops and roles are proved against |

`stet prove` refuses a rule if it's unfaithful or looks past a cut, if the stops or the roles would skip it, or if the fast tidier still applies the old one. The tests find a rule that the fast tidier lacks.

## Checking a change
Run `stet prove --thorough`, and then `stet test --thorough --scripts`. The tests of whole calls are in tests/ and tidier.tests, and what they share is in tests/helpers/. The scripts in test/ time the worst shapes, use all the cores, try the largest program and add the package to a new project.

The rest are too slow or too large for that, so run them by hand.

| Command | When to run it |
|-|-|
| `slow/release.sh` | After changing a proof, or an example in README.md. It takes about ten minutes |
| `stet build slow/longest_branch.stet -o tmp/longest && tmp/longest` | After changing how branches are read or repaired. It needs 7 GB |
| `stet build slow/largest_origins.stet -o tmp/largest && tmp/largest` | After changing origins or traces. It takes a minute and 15 GB |
| `stet build bench/main.stet -o tmp/bench && tmp/bench` | To time `tidy`. The plain tidier takes about 68 ms for its million instructions |

An importer's release proves this package's claims again, without the saved proofs in the top folder's proofs/found/. A lemma that `stet prove -v` only calls proved "for values that code can hold" passes here, but fails there.
