# Notes

## What must always hold
1. No two loaded sounds share a byte, and none reaches outside the memory. Rather than take another allocator's block, `free`, `resize`, `reach` and `swap` panic, as long as the two drew different numbers from `Random`. A plain counter serves as well as chance for that. A constant only serves a single allocator.
2. Loading, resizing, swapping or dropping a sound never moves or changes another, and resizing never moves the sound itself.
3. A sound gets all the room it asked for. A load is refused only when no free block is large enough, a swap only when none would be once the old block was dropped, and growth only when a byte that it needs is in use or outside the memory. Trimming is never refused.
4. A refusal changes nothing, and the caller still holds the block that couldn't grow or be swapped.
5. Once every sound is dropped, the memory is one whole block again, however they were resized.
6. The music never pauses: a call takes at most a few steps for each size level, however many bytes change hands. It never uses the heap, and is never the first to touch a page of the table.
7. The music never stops: no call panics, as long as sizes aren't negative and each block is only given to its own allocator.
8. A block is one value that can't be copied or made up. Only resizing or swapping changes it, and nobody is left holding the one that it was.
9. A swap that succeeds gives the same block as a drop and then a load, and every later call gets the same answer as it would have after those two.
10. A take recorded in README.md's way or the demo's keeps every byte played, up to its reach, and changes no other sound. It's turned away only if the memory is full.
11. A pad changed in either way keeps its old sound, intact, exactly when neither a swap nor a resize can hold the new one.

## Other rules
- A request is cut from the smallest free block that holds it. Among blocks of that size, the one that became free last is used.
- Whatever a trim, a growth or a drop leaves as a new free block became free in that call. If one call leaves two of one size, the lower is used first.
- When a block is halved, the request keeps the lower half.
- A resized block's size is what was asked for, rounded up to a multiple of 256, and at least 256. Free blocks are always aligned powers of two, fully merged.
- A block's reach runs from its offset to the next live block, or else to the end of the memory. Refused growth reports it, with the size that was asked for, before rounding.
- A refused swap reports the size that was asked for, before rounding, and the largest free block that there would have been once the old block was dropped.
- A take says that it stopped only if a byte was lost. One with no bytes is kept too, in a block of 256.
