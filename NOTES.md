# Notes

## Rules that must always hold
1. My tidied program draws exactly the same lines, in the same order, and ends the same way. Whatever comes after a calculation that was taken out finds the same stack and variables as it did before.
2. Every branch still reaches the equivalent place, and no rewrite swallows a spot that a branch lands on.
3. Broken bytes are refused and never crash the editor: a truncated or unknown instruction, or a branch into the middle of an instruction or out of the program. Nothing else is refused, short of the format's 2 GiB.
4. The tidier always finishes, with origins or without, even on an endless loop of jumps, and its work grows about in line with the program's length.
5. Tidying never makes my program longer or slower.
6. One call is enough: tidying the result again changes nothing.
7. Both ways of tidying return the same bytes.
8. The editor never blames the wrong block. Whatever the tidied program runs has an origin that the original runs too. For a move, a turn, a pen change or a division by zero, that's the very instruction that does it at that point of the original run, even where another looks just the same.
9. A pause at anything but an unconditional jump is never missed: in a run that ends, the tidied program runs that instruction just as often as the original runs its origin.
10. My editor can be released with this package in it, whichever calls it makes, with no extra step or setting.

## Other rules
- If a program has several faults, the refusal names the first. But a branch into the middle of an instruction gives way to a later fault of any other kind. Both ways of tidying name the same one.
- A calculation whose answer is dropped straight away is taken out, however deeply it's nested, along with the pushes and loads that only fed it. So is the condition of an empty `if`.
- That leaves one drop for each number that was already on the stack. Those are the numbers from before something that stays, such as a move, a store, a division that stays or a spot that a branch lands on. So a value that's also stored is still worked out, and an empty `if` keeps the part of its condition that comes before such a spot.
- A swapped division that stays may still lose its dividend's arithmetic. Any other division that stays keeps all that feeds it.
- `push -32768, negate` isn't folded, since that would take more bytes. So a dropped division by it stays.
- An instruction that's kept, moved, threaded or written in fewer bytes has its own old position as its origin.
- A folded number's origin is the last operator that worked it out, and a test for zero that was `push 0, equal` has the `equal`.
- A conditional branch that's turned round, has taken a jump's target, or has become a jump or a drop has that branch as its origin.
- The last drop that an unused calculation leaves has as its origin the drop or branch that threw the answer away. Any other drop that it leaves has an operator that went.
- Where different rewrites give the same bytes, as with three swaps in a row, the origins from any of them will do. But one program always gets the same origins, however many cores there are.
- Looking up every position of a million instructions, both ways and in any order, takes a second or so at most.
