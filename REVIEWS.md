# Reviews

## 2027-01-06, at 44d4cb9
**No bug found.**

### What was tried
All of it ran from a separate project that added the package as README.md says, apart from the demo and the bench.
- 1.2 million random loads, drops, resizes and swaps, in memories from 256 bytes to 512 GiB, against a model written from NOTES.md that works out the free blocks from the live ones. Sizes included 0, the largest Int, and a byte either side of a power of two, a reach and the largest free block. Every offset, size, reach, refusal and free total agreed, ties between free blocks too.
- Copying or reusing a block by `..`, `List.filled`, a repeated element, `Frozen`, a loop, a closure, or a borrow held across a swap. None compiles.
- Negative sizes, another allocator's block (resized or not), and a replaced allocator's. Each panics. Bad capacities fail with their message.
- A million rounds of growing over nearly all of the memory, a refused swap and one that succeeds. The time follows the levels and not the bytes: 0.16 s in 4 KiB, 0.6 s in 64 MiB and 1.1 s in 4 GiB.
- README.md's three examples print what it says. The demo and the bench run, and an importer's `stet prove` and `stet release` pass.

## 2027-01-06, at 66a3c5b
**No bug found.** This one looked where the review above didn't.

### What was tried
- Every pattern of used and free bytes in 4 KiB, with each run of used bytes as one block: 278,528 blocks in all. Each had the right reach, was refused a growth and a swap one byte too large, and was then swapped while a twin dropped and loaded. The twins gave the same offsets until they were full.
- 131,072 free blocks of one size, with a quarter of them then merged out of the list. Loads got the rest, and the merged ones, in the order that NOTES.md gives.
- Those two, and the ticket's seven cases, ran from Python through a wrapper that exports the calls. From there a block can't be copied, pickled or dropped twice.
- Four cores making 4 million calls on one allocator behind a lock. No blocks overlapped, and the memory was whole afterward.
- 34 more ways to copy, change or make up a block or an allocator, among them JSON, bytes, generics, list and map methods, tasks, `shared_state`, a failure that holds one, and the private modules. None compiles.
- Allocators that drew 0, 1, 2^56 and the largest number. Each takes its own blocks and no other's, resized or not.
- The slowest single call among 2 million, in memories from 256 bytes to 16 GiB: at most 2 microseconds, taking each call's best of three runs. A trace of the page faults showed the table being mapped only in `Allocator.new`.
- The bench, before swapping was added and now. The other calls have the same sum of offsets, and the same times to within the noise.
- 6,000 random actions on the demo's keyboard, with repeated names and empty sounds. No sound was damaged.

Not tried: running on another processor, or as JavaScript. The demo does build for 64-bit ARM.
