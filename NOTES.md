# Notes

## Open questions
- **Should a block go back as two plain numbers?** SPEC.md says that callers give each block back once, along with its size. One bit per pair can't tell a second return, or a wrong size, from a good one, and either would corrupt the memory. So the offset and the size travel together in a `Block`, which can't be copied, changed or made up.
- **May the package use `Random`?** A block that went back to the wrong allocator would put two sounds in the same bytes, so each allocator draws a number to mark its blocks with, and `free` panics on any other. Importers have to grant that, and the check adds about 6% to a call. Without `Random`, callers would have to number their allocators themselves.
- **Should forgetting a block be a compile error?** Storing a new block over an old one loses that room for good, with no warning. Declaring `Block` as `must finish` would rule that out. But callers would then have to free each block on every way out, even at the program's end, and couldn't use `List.filled_by` for their slots. So it's allowed.
- **Are there keyboards whose memory isn't a power of two, such as 48 MiB?** It could never be "one whole block", so it's refused.
- **Does the keyboard's system swap, or run short of heap?** The table's pages aren't locked, so swapping could pause a call. And if the table doesn't fit, `Allocator.new` stops the program, with no failure to catch. Both are left to the program that imports this.

## What must always hold
1. No two loaded sounds share a byte, and none reaches outside the memory. Rather than take another allocator's block, `free` panics.
2. Loading or dropping a sound never moves or changes another.
3. A sound gets all the room it asked for, and is refused only when no free block is large enough.
4. A refusal changes nothing.
5. Once every sound is dropped, the memory is one whole block again.
6. The music never pauses: a call takes at most a few steps for each size level, never uses the heap, and is never the first to touch a page of the table.
7. The music never stops: no call panics, as long as sizes aren't negative and each block goes back to its own allocator.

## Other rules
- A request is cut from the smallest free block that holds it. Among blocks of that size, the one that became free last is used.
- When a block is halved, the request keeps the lower half.
