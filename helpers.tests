// Helpers that several files of tests share. They use only what a caller can.

import sim
import tasks
import ./buddy { Allocator, Block }
import ./model { Span }

pub fn span_of(block: Block) -> Span { Span { offset: block.offset, size: block.size } }

// Returns the free total, and the largest free block.
pub fn room(allocator: Allocator) -> (Int, Int) { (allocator.free_bytes, allocator.largest_free()) }

// Says whether the work panics. If it fails instead, so does this. A panic loses whatever the work
// changed, so it has to make its own allocators.
pub fn panics<E: Copy>(work: concurrent fn() fails E) -> Bool {
  sim.allow_panics(1)
  tasks.isolated(work) catch tasks.StopReport(_) { return true }
  false
}
