# Notes

## Rules that must always hold
1. My tidied program draws exactly the same lines, in the same order, and ends the same way. Whatever comes after a calculation that was taken out finds the same stack and variables as it did before.
2. Every branch still reaches the equivalent place, and no rewrite swallows a spot that a branch lands on.
3. Broken bytes are refused and never crash the editor: a truncated or unknown instruction, or a branch into the middle of an instruction or out of the program. Nothing else is refused, short of the format's 2 GiB.
4. The tidier always finishes, with origins or without, even on an endless loop of jumps, and its work grows about in line with the program's length.
5. Tidying never makes my program longer or slower.
6. One call is enough: tidying the result again changes nothing.
7. Both ways of tidying return the same bytes.
8. The editor never blames the wrong block. Whatever the tidied program runs has an origin that the original runs too. For a move, a turn, a pen change or a division by zero, that's the very instruction that does it at that point of the original run, even where another looks just the same.
9. A pause at anything but an unconditional jump is never missed: in a run that ends, the tidied program runs that instruction just as often as the original runs its origin.
10. My editor can be released with this package in it, whichever calls it makes, with no extra step or setting.

## Other rules
- If a program has several faults, the refusal names the first. But a branch into the middle of an instruction gives way to a later fault of any other kind. Both ways of tidying name the same one.
- Where different rewrites give the same bytes, as with three swaps in a row, the origins from any of them will do. But one program always gets the same origins, however many cores there are.
- Looking up every position of a million instructions, both ways and in any order, takes a second or so at most.
- `push -32768, negate` isn't folded, since that would take more bytes. So a dropped division by it stays.
