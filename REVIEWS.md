# Reviews

## 2027-01-06, at 44d4cb9
**No bug found.**

### What was tried
All of it ran from a separate project that added the package as README.md says, apart from the demo and the bench.
- 1.2 million random loads, drops, resizes and swaps, in memories from 256 bytes to 512 GiB, against a model written from NOTES.md that works out the free blocks from the live ones. Sizes included 0, the largest Int, and a byte either side of a power of two, a reach and the largest free block. Every offset, size, reach, refusal and free total agreed, ties between free blocks too.
- Copying or reusing a block by `..`, `List.filled`, a repeated element, `Frozen`, a loop, a closure, or a borrow held across a swap. None compiles.
- Negative sizes, another allocator's block (resized or not), and a replaced allocator's. Each panics. Bad capacities fail with their message.
- A million rounds of growing over nearly all of the memory, a refused swap and one that succeeds. The time follows the levels and not the bytes: 0.16 s in 4 KiB, 0.6 s in 64 MiB and 1.1 s in 4 GiB.
- README.md's three examples print what it says. The demo and the bench run, and an importer's `stet prove` and `stet release` pass.

### For the owner to decide
README.md names each of these, so none counts as a bug, but each could hurt a user.
1. **Allocators that draw the same number take each other's blocks, with no warning.** Under a `Random` that always gives 7, make two memories of 1024 bytes and load 256 in each. The first accepts the second's block in `free`, and its next load gets offset 0, where a sound is still playing. It takes both a caller's mistake and a repeating `Random`, such as a stub on a keyboard that has no source of randomness. Should telling allocators apart depend on `Random`?
2. **A trimmed sound can be refused a swap for a smaller one.** In 1 MiB, load 441,000 and 352,800, trim the first to 441,000, and load a hit of 12,000, which lands in its tail. Swapping the first for 300,000 is refused ("at most 262144"), though its block has 441,088 bytes. Once it's dropped, the same sound can't be loaded again either. That follows from the ticket. Here `resize` would have held the smaller sound: should README.md suggest that, or `swap` fall back on it?
3. **A forgotten block loses its room for good, with no warning.** In 1024 bytes, `pad = allocator.allocate(512)` twice and then `free(pad)` compiles, and leaves 512 free. That's an easy slip when changing a pad's sound. Should it be refused by the compiler, at the cost of callers having to free every block on every path?

## 2027-01-06, at 66a3c5b
**No bug found.** This one looked where the review above didn't. That review's three questions are still open.

### What was tried
- Every pattern of used and free bytes in 4 KiB, with each run of used bytes as one block: 278,528 blocks in all. Each had the right reach, was refused a growth and a swap one byte too large, and was then swapped while a twin dropped and loaded. The twins gave the same offsets until they were full.
- 131,072 free blocks of one size, with a quarter of them then merged out of the list. Loads got the rest, and the merged ones, in the order that NOTES.md gives.
- Those two, and the ticket's seven cases, ran from Python through a wrapper that exports the calls. From there a block can't be copied, pickled or dropped twice.
- Four cores making 4 million calls on one allocator behind a lock. No blocks overlapped, and the memory was whole afterward.
- 34 more ways to copy, change or make up a block or an allocator, among them JSON, bytes, generics, list and map methods, tasks, `shared_state`, a failure that holds one, and the private modules. None compiles.
- Allocators that drew 0, 1, 2^56 and the largest number. Each takes its own blocks and no other's, resized or not.
- The slowest single call among 2 million, in memories from 256 bytes to 16 GiB: at most 2 microseconds, taking each call's best of three runs. A trace of the page faults showed the table being mapped only in `Allocator.new`.
- The bench, before swapping was added and now. The other calls have the same sum of offsets, and the same times to within the noise.
- 6,000 random actions on the demo's keyboard, with repeated names and empty sounds. No sound was damaged.

Not tried: running on another processor, or as JavaScript. The demo does build for 64-bit ARM.

### For the owner to decide
The allocator answers as NOTES.md says in both of these, and reports its refusal, so neither counts as a bug. But callers will copy README.md's "Recording a take", and it can lose most of a take.
1. **A take can be cut short in a nearly empty memory.** In 64 MiB, load 12,000 and 100,000, and then run that example's loop. The take lands in the 64 KiB gap between them, and stops after 61,740 of its 441,000 bytes, with a free block of 32 MiB elsewhere. In an empty memory, it's first told of "room for 67108864 bytes", but one hit of 12,000 loaded during the take stops it at the same length. The text below the example warns of this, and says to ask for a large block and trim it. Should the example and the demo do that themselves?
2. **A take stops before its reach is used up.** In 512 KiB, load 1 and grow it to 450,560, load 8192, drop the first, load 65,536, and run the same loop. It's told of room for 188,416 bytes, and stops at 127,890, since a whole step of 64 KiB no longer fits. The demo grows the same way, by 32 KiB. Should they take what's left, which the refusal's `reach` gives?
