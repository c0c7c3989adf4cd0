# Notes

## What must always hold
1. No two loaded sounds share a byte, and none reaches outside the memory.
2. Loading, resizing, swapping or dropping a sound never moves or changes another, and resizing never moves the sound itself.
3. A sound gets all the room it asked for. A load is refused only when no free block is large enough, a swap only when none would be once the old block was dropped, and growth only when a byte that it needs is in use or outside the memory. Trimming is never refused.
4. A block is one value that can't be copied or made up. Only a resize or a swap that succeeds changes it, and nobody is left holding the one that it was. A refusal changes nothing, so the caller still holds its block.
5. Free blocks are aligned powers of two, fully merged. So once every sound is dropped, the memory is one whole block again, however they were resized.
6. The music never pauses: a call takes at most a few steps for each size level, however many bytes change hands. It never uses the heap, and is never the first to touch a page of the table.
7. The music never stops: a call panics only for a negative size or another allocator's block. `free`, `resize`, `reach` and `swap` always panic rather than take such a block, as long as the two allocators drew different numbers from `Random`. A plain counter serves as well as chance for that. A constant only serves a single allocator.
8. A swap that succeeds gives the same block as a drop and then a load, and every later call gets the same answer as it would have after those two.
9. A take recorded in README.md's way or the demo's keeps every byte played, up to its reach, and changes no other sound. It's turned away only if the memory is full.
10. A pad changed in either way keeps its old sound, intact, exactly when neither a swap nor a resize can hold the new one.

## Other rules
- A take says that it stopped only if a byte was lost. One with no bytes is kept too, in a block of 256.
