// A made-up performance on a keyboard with 64 MiB of sound memory.
//
// The keyboard has 2,000 pads for hits and 16 tracks for loops, which together keep the memory
// nearly full. A song starts by loading all of those slots. Then each cue drops the sound in one
// and loads another, and now and then a whole kit is swapped. It ends by dropping everything.

import buddy { Allocator, Block, smallest_block }
import random

pub const capacity = 64 << 20

const track_count = 16
const pad_count = 2000
const slot_count = track_count + pad_count

pub data Cue { slot: u16, length: u32 }

// A part of a song. All of the kit's slots are dropped and then loaded, and the cues follow.
pub data Section { kit: List<Cue>, cues: List<Cue> }

pub type Song = List<Section>

// Returns a song in which the kit changes every 1,000 to 3,000 cues.
pub fn compose(seed: Int, cue_count: Size) -> Song {
  var rng = random.new(seed), song = Song(), cues_left = cue_count
  while cues_left > 0 {
    (first_slot, kit_size) = if song.is_empty() {
      (0, slot_count)
    } else {
      (track_count + rng.below(pad_count - 100), 50 + rng.below(51))
    }

    kit = List.filled_by(kit_size, index => new_sound(first_slot + index, edit rng))
    cues = List.filled_by(min(cues_left, 1000 + rng.below(2001)), _ => any_cue(edit rng))
    cues_left -= cues.size
    song.push(Section { kit, cues })
  }

  song
}

// One cue in 20 is a loop.
fn any_cue(edit rng: random.Rng) -> Cue {
  is_loop = rng.below(20) == 0
  slot = if is_loop { rng.below(track_count) } else { track_count + rng.below(pad_count) }
  new_sound(slot, edit rng)
}

// A loop has 256 KiB to 4 MiB, and a hit has 200 bytes to 128 KiB. The longest hits are the rarest,
// or 2,000 of them wouldn't fit beside the loops.
fn new_sound(slot: Int, edit rng: random.Rng) -> Cue {
  shortest = if slot < track_count { 1 << (18 + rng.below(4)) } else { 128 << (rng.below(37) / 4) }
  Cue { slot: u16(slot), length: u32(max(shortest + rng.below(shortest), 200)) }
}

// Follows a performance. It hears of a block just after it's loaded, and just before it's dropped.
pub trait Listener {
  loaded(edit self, cue: Cue, block: Block)
  refused(edit self, cue: Cue)
  dropped(edit self, slot: u16, block: Block)
}

// Plays all of the songs, `repeats` times over.
pub fn play<L: Listener>(songs: [Song], repeats: Size, edit listener: L) {
  var allocator = Allocator.new(capacity)
  var slots = List<Block?>.filled_by(slot_count, _ => none)
  for _ in 0..repeats {
    for song in songs {
      for section in song {
        for cue in section.kit { drop(cue.slot, edit slots, edit allocator, edit listener) }
        for cue in section.kit { load(cue, edit slots, edit allocator, edit listener) }
        for cue in section.cues {
          drop(cue.slot, edit slots, edit allocator, edit listener)
          load(cue, edit slots, edit allocator, edit listener)
        }
      }

      for slot in 0..slot_count { drop(u16(slot), edit slots, edit allocator, edit listener) }
      if allocator.largest_free() != capacity { panic("the memory isn't whole after a song") }
    }
  }
}

fn load<L: Listener>(cue: Cue, edit slots: [Block?], edit allocator: Allocator, edit listener: L) {
  block = allocator.allocate(cue.length) catch _ {
    listener.refused(cue)
    return
  }

  listener.loaded(cue, block)
  slots[cue.slot] = block
}

fn drop<L: Listener>(slot: u16, edit slots: [Block?], edit allocator: Allocator, edit listener: L) {
  block = slots[slot].take() else return
  listener.dropped(slot, block)
  allocator.free(block)
}

// A listener that only counts. The sum of the offsets shows whether two builds chose the same
// blocks.
pub data Tally { loads: Int = 0, drops: Int = 0, refusals: Int = 0, offset_sum: Int = 0 }

pub Tally is Listener {
  fn loaded(edit self, _cue: Cue, block: Block) {
    @loads += 1
    @offset_sum += block.offset
  }

  fn refused(edit self, _cue: Cue) { @refusals += 1 }
  fn dropped(edit self, _slot: u16, _block: Block) { @drops += 1 }
}

// A listener that panics if a rule is broken. It stands in for the sound memory, with one cell for
// each smallest block, which says whose sound is there.
pub type Critic {
  pub readonly tally: Tally = Tally {},
  cells: List<u16> = List.filled(capacity / smallest_block, silence),
}

const silence: u16 = 0xffff

pub fn Critic.new() -> Critic { Critic {} }

pub Critic is Listener {
  fn loaded(edit self, cue: Cue, block: Block) {
    if block.size < cue.length { panic("a block is too small for its sound") }
    if block.offset % block.size != 0 { panic("a block isn't aligned") }
    if not @is_all(block.offset, block.size, silence) { panic("two sounds overlap") }
    @write(block, cue.slot)
    @tally.loaded(cue, block)
  }

  fn refused(edit self, cue: Cue) {
    var size = smallest_block
    while size < cue.length { size *= 2 }
    if (capacity / size).any_below(index => @is_all(index * size, size, silence)) {
      panic("a sound was refused though a free block would hold it")
    }

    @tally.refused(cue)
  }

  fn dropped(edit self, slot: u16, block: Block) {
    if not @is_all(block.offset, block.size, slot) { panic("a sound was damaged") }
    @write(block, silence)
    @tally.dropped(slot, block)
  }
}

fn Critic.is_all(self, offset: Int, size: Int, owner: u16) -> Bool {
  @cells[offset / smallest_block..(offset + size) / smallest_block].all(cell => cell == owner)
}

fn Critic.write(edit self, block: Block, owner: u16) {
  @cells[block.offset / smallest_block..(block.offset + block.size) / smallest_block].fill(owner)
}
