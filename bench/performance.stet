// A made-up performance on a keyboard with 64 MiB of sound memory.
//
// The keyboard has 2,000 pads for hits and 16 tracks for loops, which together keep the memory
// nearly full. Each cue drops the sound in one of those slots and loads another, and each song ends
// by dropping everything.

import buddy { Allocator, Block, smallest_block }
import random

pub const capacity = 64 << 20

const track_count = 16
const slot_count = track_count + 2000

pub data Cue { slot: u16, length: u32 }
pub data Tally { loads: Int = 0, drops: Int = 0, refusals: Int = 0 }

// Returns a song's cues. One in 20 is a loop of 256 KiB to 4 MiB, and the rest are hits of 128
// bytes to 64 KiB.
pub fn compose(seed: Int, cue_count: Size) -> List<Cue> {
  var rng = random.new(seed)
  List.filled_by(cue_count, _ => {
    (slot, octave) = if rng.below(20) == 0 {
      (rng.below(track_count), 18 + rng.below(4))
    } else {
      (track_count + rng.below(slot_count - track_count), 7 + rng.below(9))
    }

    Cue { slot: u16(slot), length: u32((1 << octave) + rng.below(1 << octave)) }
  })
}

// Follows a performance. It hears of a block just after it's loaded, and just before it's dropped.
pub trait Listener {
  loaded(edit self, cue: Cue, block: Block)
  refused(edit self, cue: Cue)
  dropped(edit self, slot: u16, block: Block)
}

pub fn play<L: Listener>(songs: [List<Cue>], edit listener: L) -> Tally {
  var allocator = Allocator.new(capacity), tally = Tally {}
  var slots = List<Block?>.filled_by(slot_count, _ => none)
  for song in songs {
    for cue in song {
      if slots[cue.slot].take() is some(block) {
        listener.dropped(cue.slot, block)
        allocator.free(block)
        tally.drops += 1
      }

      block = allocator.allocate(cue.length) catch _ {
        listener.refused(cue)
        tally.refusals += 1
        continue
      }

      listener.loaded(cue, block)
      slots[cue.slot] = block
      tally.loads += 1
    }

    for slot in 0..slot_count {
      block = slots[slot].take() else continue
      listener.dropped(u16(slot), block)
      allocator.free(block)
      tally.drops += 1
    }

    if allocator.largest_free() != capacity { panic("the memory isn't whole after a song") }
  }

  tally
}

// A listener that panics if a rule is broken. It stands in for the sound memory, with one cell for
// each smallest block, which says whose sound is there.
pub type Critic { cells: List<u16> = List.filled(capacity / smallest_block, silence) }

const silence: u16 = 0xffff

pub fn Critic.new() -> Critic { Critic {} }

pub Critic is Listener {
  fn loaded(edit self, cue: Cue, block: Block) {
    if block.size < cue.length { panic("a block is too small for its sound") }
    if block.offset % block.size != 0 { panic("a block isn't aligned") }
    if not @is_all(block.offset, block.size, silence) { panic("two sounds overlap") }
    @write(block, cue.slot)
  }

  fn refused(edit self, cue: Cue) {
    var size = smallest_block
    while size < cue.length { size *= 2 }
    if (capacity / size).any_below(index => @is_all(index * size, size, silence)) {
      panic("a sound was refused though a free block would hold it")
    }
  }

  fn dropped(edit self, slot: u16, block: Block) {
    if not @is_all(block.offset, block.size, slot) { panic("a sound was damaged") }
    @write(block, silence)
  }
}

fn Critic.is_all(self, offset: Int, size: Int, owner: u16) -> Bool {
  @cells[offset / smallest_block..(offset + size) / smallest_block].all(cell => cell == owner)
}

fn Critic.write(edit self, block: Block, owner: u16) {
  @cells[block.offset / smallest_block..(block.offset + block.size) / smallest_block].fill(owner)
}
