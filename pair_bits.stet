// One bit for each pair of buddies, which is set when exactly one of the two is on a free list.
//
// The pairs are numbered as in a binary heap: pair 1 is the halves of the memory, and pairs 2n and
// 2n + 1 are inside the halves of pair n. That leaves bit 0 for the whole memory, which acts as a
// block whose buddy is never free. So merging stops at the top as it would anywhere else.

import ./free_lists { Level, Position }

pub type PairBits { top: Level, words: List<u64> }

// Returns clear bits for a memory that's one block at the level `top`.
pub fn PairBits.new(top: Level) -> PairBits {
  // Writing each word maps its page now. `List.filled` with zeros would leave that for mid-song.
  PairBits { top, words: List.filled_by((1 << top).ceil_div(64), _ => u64(0)) }
}

// Records that a block was taken or returned. Returns true if exactly one of its pair is now free.
pub fn PairBits.flip(edit self, level: Level, position: Position) -> Bool {
  pair = ((1 << @top) + position) >> (level + 1)
  bit = u64(1) << (pair % 64)
  edit word = @words[pair / 64]
  word ^= bit
  (word & bit) != 0
}
