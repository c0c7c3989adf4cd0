# buddy
A binary buddy allocator that shares a sampling keyboard's fixed sound memory among short hits and long loops. It hands out offsets to blocks whose sizes are powers of two, can trim or grow them where they lie, and never moves one. You keep the memory itself: the allocator never sees it, so it can't disturb a sound.

Add it to your project with `stet add PATH_TO_THIS_FOLDER keyboard/buddy`. Then put the line `  may use Random` below its entry in your package.stet, since each allocator draws a number to know its own blocks by. **Don't supply a constant if you ever make more than one allocator.** They could then take each other's blocks, and give two sounds the same bytes. If your keyboard has no source of randomness, [use a counter](#without-a-source-of-randomness).

```stet
import keyboard/buddy { Allocator }

fn main() {
  var allocator = Allocator.new(64 << 20), memory = List.filled(64 << 20, u8(0))
  kick = List.filled(12_000, u8(127))

  block = allocator.allocate(kick.size) catch refusal {
    Console.print("{refusal}")
    return
  }

  memory[block.offset..block.offset + kick.size].copy_from(kick)
  Console.print("{block.size} bytes at {block.offset}")  // 16384 bytes at 0

  allocator.free(block)
  Console.print("{allocator.largest_free()} bytes in one block")  // 67108864 bytes in one block
}
```

| Call | What it does |
|-|-|
| `Allocator.new(capacity)` | Starts with all of the memory free. Fails with `BadCapacity` unless that's a power of two from 256 bytes to 512 GiB. |
| `allocate(size)` | Returns a `Block`, with its `offset` and `size`, or fails with `NoRoom`. The size is rounded up to a power of two, and to at least 256. A negative size panics. |
| `resize(edit block, size)` | Trims or grows the block in place, or fails with `OutOfReach`, which has the size asked for and the block's reach. The size is rounded up to a multiple of 256, and to at least 256. A negative size panics. |
| `reach(block)` | The largest size that the block could have now: from its offset to the next live block, or else to the end of the memory. |
| `swap(edit block, size)` | Frees the block and replaces it with what `allocate(size)` then returns. Or it fails with `NoRoomToSwap`, which has the size asked for and the `largest` that it could have had, and you keep the old block. A negative size panics. |
| `free(block)` | Takes all of the block back, and merges it with its free buddies. |
| `largest_free()` | The size of the largest free block, or 0 if there's none. |
| `free_bytes`, `capacity` | The total size of the free blocks, and of the memory. |

A `Block` can't be copied or made up, and only `resize` and `swap` change it, so returning one twice or with the wrong size doesn't compile. Two things are up to you. A block that you never free stays in use. And `free`, `resize`, `reach` and `swap` panic on the block of an allocator that drew another number, so if you replace an allocator, don't give its blocks to the new one. Blocks aren't cleared between sounds, and nor are the bytes that one grows into.

## Without a source of randomness
Allocators that drew different numbers never take each other's blocks, so a plain counter serves as well as chance. Make all of your allocators from the same counter, even one that replaces another. You still need `may use Random`. A constant is only safe for a single allocator.

```stet
import keyboard/buddy { Allocator }

// Keep just one, since a second would give the same numbers again.
pub unique type Counter { draws: u64 }

pub fn Counter.new() -> Counter { Counter { draws: 0 } }

Counter is Random {
  // Gives the numbers below `n` in turn. For an allocator, there are about 2^63 before one repeats.
  fn below(edit self, n: Int) -> Int {
    @draws = @draws +% 1
    Int(@draws % u64(max(n, 1)))
  }

  fn bytes(self, _n: Int) -> List<u8> { panic("a counter has no random bytes") }
}

// Only the allocator draws from the counter, since other code may need real randomness.
pub fn Counter.new_allocator(edit self, capacity: Int) -> Allocator {
  with Random = edit self { Allocator.new(capacity) }
}

fn main() {
  var counter = Counter.new()
  var hits = counter.new_allocator(1024), loops = counter.new_allocator(1024)
  (kick, drums) = (hits.allocate(256), loops.allocate(256))

  hits.free(kick)
  loops.free(drums)  // Giving this to `hits` would panic.
  Console.print("{hits.free_bytes} and {loops.free_bytes} bytes free")  // 1024 and 1024 bytes free
}
```

## Swapping a pad's sound
A swap is a drop and then a load, so the old sound's room counts for the new one. But the new block is an aligned power of two, so a resized block may be refused even the size that it has. When a swap is refused, try resizing the old block to hold the new sound.

```stet
import keyboard/buddy { Allocator, Block }

// Returns false if there's no room. The old block is then still yours, so its sound can play on.
pub fn change_pad(
  edit allocator: Allocator,
  edit memory: [u8],
  edit pad: Block,
  sound: [u8],
  name: Str = "pad",
) -> Bool {
  allocator.swap(edit pad, sound.size) catch no_swap {
    allocator.resize(edit pad, sound.size) catch no_resize {
      most = max(no_swap.largest, no_resize.reach)
      Console.print("keep {name}: no room for {sound.size} bytes, but {most} would have fit")
      return false
    }
  }

  memory[pad.offset..pad.offset + sound.size].copy_from(sound)
  true
}

fn main() {
  var allocator = Allocator.new(1 << 20), memory = List.filled(1 << 20, u8(0))
  var pad = allocator.allocate(441_000)
  drums = allocator.allocate(352_800)
  allocator.resize(edit pad, 441_000)
  hit = allocator.allocate(12_000)  // It lands in the pad's tail, so a swap can get only 262,144.

  if change_pad(edit allocator, edit memory, edit pad, List.filled(300_000, u8(127))) {
    Console.print("{pad.size} bytes at {pad.offset}")  // 300032 bytes at 0
  }

  allocator.free(pad)
  allocator.free(drums)
  allocator.free(hit)
}
```

The new block may lie where the old one did, or somewhere else, so read its offset again. Nothing is copied or cleared. A swap is refused just when the load would be, but then it drops nothing and changes nothing. If the resize is refused too, the most that would have fit is the larger of the two refusals' limits.

## Recording a take
Begin by holding the largest free block, grow it to its whole reach if the player outlasts it, and trim it when they stop. A take is then turned away only if the memory is full, and stops early only at the last byte of its reach.

```stet
import keyboard/buddy { Allocator, Block }

pub data Take { block: Block, length: Size = 0 }

// Holds the largest free block, so that no load can have it. Returns none if the memory is full.
pub fn Take.begin(edit allocator: Allocator) -> Take? {
  block = allocator.allocate(allocator.largest_free()) catch _ { return none }
  Take { block }
}

// Keeps as much of the buffer as there's room for. Returns false if that isn't all of it, and then
// the take has to stop.
pub fn Take.add(edit self, edit allocator: Allocator, edit memory: [u8], buffer: [u8]) -> Bool {
  if @length + buffer.size > @block.size {
    allocator.resize(edit @block, allocator.reach(@block)) catch _ { panic("it's within reach") }
  }

  (start, kept) = (@block.offset + @length, min(buffer.size, @block.size - @length))
  memory[start..start + kept].copy_from(buffer[..kept])
  @length += kept
  kept == buffer.size
}

pub fn Take.end(edit self, edit allocator: Allocator) {
  allocator.resize(edit @block, @length) catch _ { panic("trimming always succeeds") }
}

pub fn record(edit allocator: Allocator, edit memory: [u8], played: [u8]) -> Take? {
  var recording = Take.begin(edit allocator) else {
    Console.print("skip take: the memory is full")
    return none
  }

  for buffer in played.chunks(4410) {  // A real keyboard gets these one at a time.
    if not recording.add(edit allocator, edit memory, buffer) {
      Console.print("stop take: the room ran out after {recording.length} bytes")
      break
    }
  }

  recording.end(edit allocator)
  recording
}

fn main() {
  var allocator = Allocator.new(64 << 20), memory = List.filled(64 << 20, u8(0))
  voice = record(edit allocator, edit memory, List.filled(441_000, u8(127))) else return
  Console.print("{voice.block.size} bytes at {voice.block.offset}")  // 441088 bytes at 0
  allocator.free(take voice.block)
}
```

A load during the take gets another block or is refused, since a load can be tried again and a take can't. In an empty memory the take holds all of it, so every load is refused until it ends. If you must load meanwhile, ask for just the longest take that you allow, with `min(longest, allocator.largest_free())`, and end the take at that length.

Trimming always succeeds, and the bytes past the new end are free at once. Growing succeeds exactly when every byte up to the new end is free and inside the memory. A block's reach isn't reserved, so the next load may land in it.

**The catch:** hits that settle in a loop's trimmed tail keep its large block from forming again until they go too. So trimming every sound can make a long run of swaps worse.

demo/main.stet is a small keyboard that loads, drops and swaps sounds, and records, grows and trims a take, while a loop plays. To run it: `stet build demo/main.stet -o tmp/demo && tmp/demo`.

## How it works
- **A free list for each size** (free_lists.stet), linked both ways, so a block can leave from the middle when its buddy comes back.
- **One bit for each pair of buddies,** flipped as either half is taken or returned. If a block comes back and finds it set, both halves are free and they merge.
- **The links and bits are in a table of their own,** and not in the free blocks, so the sound memory can be on another chip. It has 8 bytes for each pair, which is 1/32 of the memory's size: 2 MiB for 64 MiB. `Allocator.new` sets it up. A table of half that size is possible, but calls took about 20% longer with one.
- **Resizing flips the same bits** (stretches.stet). However many bytes change hands, only the pair at each end of them needs any work at each level. Free blocks stay aligned powers of two, so a resized block may go back as several.
- **A swap reads those bits first,** to see how far the old block would merge. It only drops the block once it knows that the load will succeed.

Most loads and drops neither halve nor merge, and those run no loop. All other calls do a fixed amount of work at each level that they pass. These times are for 64 MiB, which has 19 levels, on one core of a server. To get yours: `stet build bench/main.stet -o tmp/bench && tmp/bench`.

| Load | Calls | Total | Mean for a call |
|-|-:|-:|-:|
| A made-up performance of 4,700 songs, in nearly full memory | 504 million | 2.5 s | 4.9 ns |
| Filling it with the smallest blocks, and dropping them at random | 10 million | 0.18 s | 17 ns |
| Halving or merging at every level, in every call | 10 million | 0.5 s | 50 ns |
| Growing a block over nearly all of the memory, and trimming it again | 10 million | 0.9 s | 90 ns |

The bench also times a swap that halves or merges at every level. It takes about twice as long as a load or a drop that does.

## What's proved
These hold for every capacity up to 512 GiB, and any order of calls. An *aligned* block is one whose size is a power of two, and whose offset is a multiple of that size.
- `Allocator.new` accepts exactly the capacities above, and `largest_free()` and `free_bytes` start as the whole capacity.
- A block from `allocate` or `swap` is aligned, and inside the memory. Its size is the smallest power of two, from 256 up, that holds the request.
- `allocate` is refused exactly when `largest_free()` is 0 or less than the size asked for.
- `resize` never moves a block, and never refuses to trim. The new size is the smallest multiple of 256, from 256 up, that holds the request. Asking for the size that the block has changes nothing.
- A refused `allocate`, `resize` or `swap` changes neither the allocator nor your block.
- `free_bytes` falls and rises by exactly each block's size, or by how much that changed. After freeing an aligned block, `largest_free()` is at least its size.
- Nothing panics, but for a negative size and the checks for another allocator's block.
- `allocate`, `resize`, `reach`, `swap`, `free` and `largest_free()` always end, and the first five never use the heap.
- Each of those calls searches, halves and merges in a few steps for each size level. The proofs count only those steps. That each is short, and that a call does no other slow work, is only tested.
- An allocator keeps all 63 bits of the number that it drew, for life. If two drew different numbers, then `free`, `resize`, `reach` and `swap` on one never take a block from the other.
- The allocator's table always holds proper lists, and bits that agree with them.

These hold as long as each block is only given to the allocator that it came from. `free`, `resize`, `reach` and `swap` check that on every call, by the number that each block carries.
- Live blocks never overlap or reach outside the memory, and resizing or swapping one changes no other.
- Growth is refused exactly when a byte that it needs is in a live block or outside the memory.
- `reach` is the distance from a block's offset to the next live block, or else to the end of the memory.
- A swap that succeeds gives the same block as `free` and then `allocate`, and leaves the allocator exactly as they would.
- A swap is refused exactly when that `allocate` would be. The refusal has the size asked for, and the size of the largest aligned block that would fit once the old one was dropped.
- `free_bytes` is the capacity less the live blocks, and `largest_free()` is the size of the largest aligned block that would fit between them. So a load is refused only if no aligned block that holds it would fit, though there may be a longer gap that isn't aligned.
- Free buddies always merge, so the memory is one whole block again once everything is dropped, however it was resized.
- `free` and `reach` never panic, and `resize` and `swap` only do for a negative size.

The proofs say nothing about the sound memory, which the allocator never sees, so keeping each sound inside its block is up to you. Nor do they cover the heap running out in `Allocator.new`, which stops the program.

To read the claims, start with proved.stet, which plays any performance through the public calls. buddy.stet has the claims of each call, regions.stet says what a free block is, and proofs/ has the lemmas. Your own `stet prove` repeats some of these proofs, which takes up to a minute the first time.

## What's only tested
- Which free block a request gets: the lower part of the smallest that holds it, and of those the one that became free last. What a trim, a growth or a drop leaves became free in that call, and of two of one size, the lower is used first.
- No call walks a list, or does work for each byte of a block. test/long_lists.stet makes each kind of call beside a list of millions of blocks, and gives up if that's slow. test/long_stretches.stet does the same for a block of nearly 64 MiB, which it grows, trims, swaps and drops a million times.
- The whole table is mapped in `Allocator.new`. test/mapped_table.stet counts page faults, on Linux. The pages aren't locked, so a system that swaps could still take them away.
- Different allocators draw different numbers, so that a stranger's block panics (strangers.tests). That's tested with the counter above, and with random numbers, where it's a matter of chance. If two did draw the same, a block that's out of range would still panic, but any other could lead to two sounds getting the same bytes.
- A block can't be copied, made up or changed except by `resize` or `swap`, and an allocator can't be copied. The proofs rely on that, and test/misuse.sh has the compiler refuse each of them.
- The examples above and the demo. In both, a take keeps every byte up to its reach, a pad keeps its old sound just when neither a swap nor a resize can hold the new one, and no other sound changes. Their tests try that in generated memories, and in every pattern of eight used or free parts. test/readme.sh checks that each example here is a file in examples/, and prints what it says.
- What `NoRoom`, `OutOfReach` and `BadCapacity` hold, and the message of each failure.

The tests compare the lists and bits with a model (model.tests) after every call, on generated runs and in every reachable state of a memory of eight smallest blocks, with resizing and without. There, through a whole song and in a memory of 512 GiB, each answer also has to be exactly that of a plain allocator (plain.tests). The tests of that memory reserve 16 GiB for its table, but touch only a few pages. test/full_performance.stet checks each load, drop and refusal of 100 songs against a map of which sound is where. Times are measured, and not proved.
