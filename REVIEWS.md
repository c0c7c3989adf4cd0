# Reviews

## 2027-01-06, at 44d4cb9
**No bug found.**

### What was tried
All of it ran from a separate project that added the package as README.md says, apart from the demo and the bench.
- 1.2 million random loads, drops, resizes and swaps, in memories from 256 bytes to 512 GiB, against a model written from NOTES.md that works out the free blocks from the live ones. Sizes included 0, the largest Int, and a byte either side of a power of two, a reach and the largest free block. Every offset, size, reach, refusal and free total agreed, ties between free blocks too.
- Copying or reusing a block by `..`, `List.filled`, a repeated element, `Frozen`, a loop, a closure, or a borrow held across a swap. None compiles.
- Negative sizes, another allocator's block (resized or not), and a replaced allocator's. Each panics. Bad capacities fail with their message.
- A million rounds of growing over nearly all of the memory, a refused swap and one that succeeds. The time follows the levels and not the bytes: 0.16 s in 4 KiB, 0.6 s in 64 MiB and 1.1 s in 4 GiB.
- README.md's three examples print what it says. The demo and the bench run, and an importer's `stet prove` and `stet release` pass.

### For the owner to decide
README.md names each of these, so none counts as a bug, but each could hurt a user.
1. **Allocators that draw the same number take each other's blocks, with no warning.** Under a `Random` that always gives 7, make two memories of 1024 bytes and load 256 in each. The first accepts the second's block in `free`, and its next load gets offset 0, where a sound is still playing. It takes both a caller's mistake and a repeating `Random`, such as a stub on a keyboard that has no source of randomness. Should telling allocators apart depend on `Random`?
2. **A trimmed sound can be refused a swap for a smaller one.** In 1 MiB, load 441,000 and 352,800, trim the first to 441,000, and load a hit of 12,000, which lands in its tail. Swapping the first for 300,000 is refused ("at most 262144"), though its block has 441,088 bytes. Once it's dropped, the same sound can't be loaded again either. That follows from the ticket. Here `resize` would have held the smaller sound: should README.md suggest that, or `swap` fall back on it?
3. **A forgotten block loses its room for good, with no warning.** In 1024 bytes, `pad = allocator.allocate(512)` twice and then `free(pad)` compiles, and leaves 512 free. That's an easy slip when changing a pad's sound. Should it be refused by the compiler, at the cost of callers having to free every block on every path?
