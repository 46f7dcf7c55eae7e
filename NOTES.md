# Notes

## Open questions
- SPEC.md doesn't say what makes a program valid beyond its bytes. Here every program that isn't refused is valid: an empty stack gives zeros, so there's no underflow for a rewrite to hide. If the editor's own turtle stops on an empty stack, the tidier would have to refuse programs that can underflow.

## Rules that must always hold
1. My tidied program draws exactly the same lines, in the same order, and ends the same way.
2. Every branch still reaches the equivalent place, and no rewrite swallows a spot that a branch lands on.
3. Broken bytes are refused and never crash the editor: a truncated or unknown instruction, or a branch into the middle of an instruction or out of the program. Nothing else is refused, short of the format's 2 GiB.
4. The tidier always finishes, even on an endless loop of jumps, and its work grows about in line with the program's length.
5. Tidying never makes my program longer or slower.
6. One call is enough: tidying the result again changes nothing.
