# buddy
This package shares a sampling keyboard's fixed sound memory among short hits and long loops, so that sounds can come and go in the middle of a song. It's a binary buddy allocator. It tells you where each sound can go, in a few steps, and never moves one. You keep the memory itself, and the allocator never sees it.

## Loading and dropping a sound
Add the package to your project with `stet add PATH_TO_THIS_FOLDER keyboard/buddy`. Then put the line `  may use Random` below its entry in your package.stet, since each allocator draws a number to know its own blocks by.

To *load* a sound, call `allocate`, and copy the sound into the block that you get. To *drop* it, give that block to `free`. In between, the block is *live*.

```stet
import keyboard/buddy { Allocator }

fn main() {
  var allocator = Allocator.new(64 << 20), memory = List.filled(64 << 20, u8(0))
  kick = List.filled(12_000, u8(127))

  block = allocator.allocate(kick.size) catch refusal {
    Console.print("{refusal}")
    return
  }

  memory[block.offset..block.offset + kick.size].copy_from(kick)
  Console.print("{block.size} bytes at {block.offset}")  // 16384 bytes at 0

  allocator.free(block)
  Console.print("{allocator.largest_free()} bytes in one block")  // 67108864 bytes in one block
}
```

**If you ever make more than one allocator, don't supply a constant for `Random`.** They could then take each other's blocks, and give two sounds the same bytes. If your keyboard has no source of randomness, [use a counter](#without-a-source-of-randomness).

## The calls
| Call | What it does |
|-|-|
| `Allocator.new(capacity)` | Starts with all of the memory free. It fails with `BadCapacity` unless the capacity is a power of two from 256 bytes to 512 GiB. |
| `allocate(size)` | Returns a `Block`, with its `offset` and `size`, or fails with `NoRoom`. The size is rounded up to a power of two, and to at least 256. |
| `free(block)` | Takes all of the block back, and merges it with its free buddies. |
| `resize(edit block, size)` | Trims or grows the block in place, or fails with `OutOfReach`, which has the size asked for and the block's `reach`. The size is rounded up to a multiple of 256, and to at least 256. |
| `reach(block)` | Returns the largest size that the block could have now, which runs from its offset to the next live block, or else to the end of the memory. |
| `swap(edit block, size)` | Frees the block and replaces it with what `allocate(size)` then returns. If there'd be no room, you keep the old block, and it fails with `NoRoomToSwap`, which has the size asked for and the `largest` that it could have had. |
| `largest_free()` | Returns the size of the largest free block, or 0 if there's none. |
| `free_bytes`, `capacity` | These are the total size of the free blocks, and the size of the memory. |

A `Block` can't be copied or made up, so freeing one twice or with the wrong size doesn't compile. The rest is up to you:
- Keep each sound inside its block, and free the block when you're done, or it stays in use.
- A negative size panics, and so does another allocator's block. So if you replace an allocator, don't give its blocks to the new one.
- No call copies or clears any bytes, so a new or grown block holds whatever was there before.
- A block's reach isn't reserved, so the next load may land in it.
- A trimmed block's tail is free at once, but hits that settle there keep the large block from forming again until they go too. So trimming every sound can leave less room for long ones as a performance goes on.

## Changing a pad's sound
A *pad* is a key or a button that plays one sound. To change that sound, call `swap`, so that the old sound's room counts for the new one. The new block may lie somewhere else, so read its offset again.

A swap always gives an *aligned* block, whose size is a power of two and whose offset is a multiple of that size. So a resized block may be refused even the size that it has. When a swap is refused, try resizing the old block to hold the new sound.

```stet
import keyboard/buddy { Allocator, Block }

// Returns false if there's no room. The old block is then still yours, so its sound can play on.
pub fn change_pad(
  edit allocator: Allocator,
  edit memory: [u8],
  edit pad: Block,
  sound: [u8],
  name: Str = "pad",
) -> Bool {
  allocator.swap(edit pad, sound.size) catch no_swap {
    allocator.resize(edit pad, sound.size) catch no_resize {
      most = max(no_swap.largest, no_resize.reach)
      Console.print("keep {name}: no room for {sound.size} bytes, but {most} would have fit")
      return false
    }
  }

  memory[pad.offset..pad.offset + sound.size].copy_from(sound)
  true
}

fn main() {
  var allocator = Allocator.new(1 << 20), memory = List.filled(1 << 20, u8(0))
  var pad = allocator.allocate(441_000)
  drums = allocator.allocate(352_800)
  allocator.resize(edit pad, 441_000)
  hit = allocator.allocate(12_000)  // It lands in the pad's tail, so a swap can get only 262,144.

  if change_pad(edit allocator, edit memory, edit pad, List.filled(300_000, u8(127))) {
    Console.print("{pad.size} bytes at {pad.offset}")  // 300032 bytes at 0
  }

  allocator.free(pad)
  allocator.free(drums)
  allocator.free(hit)
}
```

## Recording a take
A *take* is a sound that's recorded as it's played, so nobody knows its length at the start. Begin by holding the largest free block, grow it to its whole reach if the player outlasts it, and trim it when they stop. A take is then turned away only if the memory is full, and stops early only at the last byte of its reach.

```stet
import keyboard/buddy { Allocator, Block }

pub data Take { block: Block, length: Size = 0 }

// Holds the largest free block, so that no load can have it. Returns none if the memory is full.
pub fn Take.begin(edit allocator: Allocator) -> Take? {
  block = allocator.allocate(allocator.largest_free()) catch _ { return none }
  Take { block }
}

// Keeps as much of the buffer as there's room for. Returns false if that isn't all of it, and then
// the take has to stop.
pub fn Take.add(edit self, edit allocator: Allocator, edit memory: [u8], buffer: [u8]) -> Bool {
  if @length + buffer.size > @block.size {
    allocator.resize(edit @block, allocator.reach(@block)) catch _ { panic("it's within reach") }
  }

  (start, kept) = (@block.offset + @length, min(buffer.size, @block.size - @length))
  memory[start..start + kept].copy_from(buffer[..kept])
  @length += kept
  kept == buffer.size
}

pub fn Take.end(edit self, edit allocator: Allocator) {
  allocator.resize(edit @block, @length) catch _ { panic("trimming always succeeds") }
}

pub fn record(edit allocator: Allocator, edit memory: [u8], played: [u8]) -> Take? {
  var recording = Take.begin(edit allocator) else {
    Console.print("skip take: the memory is full")
    return none
  }

  for buffer in played.chunks(4410) {  // A real keyboard gets these one at a time.
    if not recording.add(edit allocator, edit memory, buffer) {
      Console.print("stop take: the room ran out after {recording.length} bytes")
      break
    }
  }

  recording.end(edit allocator)
  recording
}

fn main() {
  var allocator = Allocator.new(64 << 20), memory = List.filled(64 << 20, u8(0))
  voice = record(edit allocator, edit memory, List.filled(441_000, u8(127))) else return
  Console.print("{voice.block.size} bytes at {voice.block.offset}")  // 441088 bytes at 0
  allocator.free(take voice.block)
}
```

A load during the take gets another block or is refused, since a load can be tried again and a take can't. In an empty memory the take holds all of it, so every load is refused until it ends. If you must load meanwhile, ask for just the longest take that you allow, with `min(longest, allocator.largest_free())`, and end the take at that length.

The demo is a small keyboard that uses both of these examples while a loop plays. Run it with `stet build demo/main.stet -o tmp/demo && tmp/demo`.

## Without a source of randomness
Allocators that drew different numbers never take each other's blocks, so a plain counter serves as well as chance. **A constant is only safe for a single allocator.** Make all of your allocators from the same counter, even one that replaces another. You still need `may use Random`.

```stet
import keyboard/buddy { Allocator }

// Keep just one, since a second would give the same numbers again.
pub unique type Counter { draws: u64 }

pub fn Counter.new() -> Counter { Counter { draws: 0 } }

Counter is Random {
  // Gives the numbers below `n` in turn. For an allocator, there are about 2^63 before one repeats.
  fn below(edit self, n: Int) -> Int {
    @draws = @draws +% 1
    Int(@draws % u64(max(n, 1)))
  }

  fn bytes(self, _n: Int) -> List<u8> { panic("a counter has no random bytes") }
}

// Only the allocator draws from the counter, since other code may need real randomness.
pub fn Counter.new_allocator(edit self, capacity: Int) -> Allocator {
  with Random = edit self { Allocator.new(capacity) }
}

fn main() {
  var counter = Counter.new()
  var hits = counter.new_allocator(1024), loops = counter.new_allocator(1024)
  (kick, drums) = (hits.allocate(256), loops.allocate(256))

  hits.free(kick)
  loops.free(drums)  // Giving this to `hits` would panic.
  Console.print("{hits.free_bytes} and {loops.free_bytes} bytes free")  // 1024 and 1024 bytes free
}
```

## What's proved
The proofs cover every capacity and any order of calls, as long as each block is only given to the allocator that it came from. These promises matter most:
1. **No two sounds get the same bytes.** Live blocks never overlap or reach outside the memory. A call on one block changes no other, and `resize` never moves a block.
2. **A request is refused only when there's no room.** A load is refused exactly when no aligned block that holds it would fit, though there may be a longer gap that isn't aligned. A swap is refused exactly when a load would be after the drop, and growth exactly when a byte that it needs is in a live block or outside the memory. Trimming is never refused.
3. **A refusal changes nothing,** in the allocator or in your block.
4. **No memory is lost.** Once everything is dropped, the memory is one whole block again, however the blocks were resized.
5. **No call panics,** unless you give it a negative size.
6. **After `Allocator.new`, each call takes a few steps for each size of block,** and always ends. The proofs count only the steps that search, halve and merge. `allocate`, `free`, `resize`, `reach` and `swap` never use the heap.

These details are proved too:
- `Allocator.new` accepts just the capacities in the table, and starts with one free block. Sizes are rounded just as the table says, and `reach` returns what it says.
- A block from `allocate` or `swap` is aligned. Resizing a block to the size that it has changes nothing.
- A swap that succeeds gives the same block as `free` and then `allocate`, and leaves the allocator exactly as they would. A refused one reports the size asked for, and the largest aligned block that would fit once the old one was dropped.
- `free_bytes` is the capacity less the live blocks, and `largest_free()` is the size of the largest aligned block that would fit between them.
- An allocator keeps all 63 bits of its number for life. If two drew different numbers, then `free`, `resize`, `reach` and `swap` on one never take a block from the other, because they check that on every call.
- Even if it's given another's block, an allocator's table keeps proper lists, and bits that agree with them.

The proofs say nothing about the sound memory itself, or about the heap running out in `Allocator.new`, which stops the program. To read the claims, start with proved.stet, which plays any performance through the public calls, and then buddy.stet. Your own `stet prove` repeats some of these proofs, which takes about a minute the first time.

## What's only tested
- **A request gets the lower part of the smallest free block that holds it,** and of those the one that became free last. What a trim, a growth or a drop leaves became free in that call, and of two of one size, the lower is used first.
- **Each step is short, and a call does no other slow work.** No call walks a list (test/long_lists.stet), or does work for each byte of a block (test/long_stretches.stet). The times below are measured.
- **`Allocator.new` maps the whole table,** so no later call waits for a page. test/mapped_table.stet checks that on Linux. The pages aren't locked, so the operating system could still page them out.
- **Different allocators draw different numbers,** with the counter above, and with random numbers, where it's a matter of chance (strangers.tests). If two did draw the same, a block that's out of range would still panic, but any other could lead to two sounds getting the same bytes.
- **A caller can't copy an allocator, or copy, make up or change a block,** except by `resize` or `swap`. The proofs rely on that, and test/misuse.sh has the compiler refuse each misuse.
- **The examples and the demo work as described.** A take keeps every byte up to its reach, a pad keeps its old sound just when neither a swap nor a resize can hold the new one, and no other sound changes. test/readme.sh checks that each example prints what it says.
- **Each failure has the right message,** and `NoRoom`, `OutOfReach` and `BadCapacity` hold the right sizes.

The tests compare the allocator with a model (model.tests) and a plain allocator (plain.tests) after every call, in generated runs and in every reachable state of a memory of 2 KiB. They also compare it with the plain allocator through a whole song, and in a memory of 512 GiB, for which they reserve 16 GiB but touch only a few pages. test/full_performance.stet checks 100 songs against a map of which sound is where.

## How it works
- **Each size of block, or *level*, has a free list** (free_lists.stet). A load halves a larger block if it has to, and the two halves are *buddies*. The lists are linked both ways, so a block can leave from the middle when its buddy comes back.
- **Each pair of buddies has one bit,** which flips as either half is taken or returned. If a block comes back and finds it set, both halves are free and they merge (levels.stet).
- **The links and bits are in a table of their own,** so the sound memory can be on another chip. The table is 1/32 of the memory's size, or 2 MiB for 64 MiB. One of half that size is possible, but calls took about 20% longer with it.
- **Resizing flips the same bits** (stretches.stet). However many bytes change hands, only the pair at each end of them needs any work at each level. Free blocks stay aligned, so a resized block may go back as several.
- **A swap reads those bits first,** and only drops the old block once it knows that the load will succeed.

Most loads and drops neither halve nor merge, and those run no loop. These times are for 64 MiB, which has 19 levels, on one core of a server. To get yours, run `stet build bench/main.stet -o tmp/bench && tmp/bench`.

| Work | Calls | Total | Mean for a call |
|-|-:|-:|-:|
| A made-up performance of 4,700 songs, in nearly full memory | 504 million | 2.5 s | 4.9 ns |
| Filling it with the smallest blocks, and dropping them at random | 10 million | 0.18 s | 17 ns |
| Halving or merging at every level, in every call | 10 million | 0.5 s | 50 ns |
| Growing a block over nearly all of the memory, and trimming it again | 10 million | 0.9 s | 90 ns |

A swap that halves or merges at every level takes about twice as long as a load or a drop that does.
