// The record of which blocks are live, which an allocator keeps only for its proofs.

part of buddy

// Records that a block now has `new_size`, or has come back if that's none. If the block wasn't
// live, it records that instead. It compiles to nothing. It takes the two fields, and not their
// allocator, since that's partway through a call.
inline fn update_live(
  edit live: ProofOnly<List<Region>>,
  edit is_used_properly: ProofOnly<Bool>,
  block: Block,
  new_size: Size?,
) {
  proved require new_size != 0

  spec found = live.find(block.region())
  is_used_properly = proof_only(is_used_properly and found is not none)
  live = proof_only(
    match (found, new_size) {
      (none, _) => live
      (some(index), none) => live.without(index)
      (some(index), some(size)) => live.with_item_at(index, Region { offset: block.offset, size })
    }
  )
}

// A live block's bytes don't count as free, so giving them back can't take the free total past the
// capacity. `free` and `resize` would take a block that did for a stranger's.
internal proof fn live_bytes_can_return(allocator: Allocator, block: Block) {
  claim if allocator.holds(block) { allocator.free_bytes + block.size <= allocator.capacity }

  // The live total is this block's size plus the others', and theirs isn't negative.
  if allocator.live.find(block.region()) is some(index) {
    sum_without(allocator.live, index, region => region.size)
    sum_le(allocator.live.without(index), _ => 0, region => region.size)
  }
}
