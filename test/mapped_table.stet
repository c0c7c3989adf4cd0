// The whole table has to be mapped in `Allocator.new`. If a page were first touched in the middle
// of a song, that call would wait for the system. This reads Linux's count of page faults.

import buddy { Allocator, Block, smallest_block }
import io

// The table has 32 MiB, which is too much for the heap to find among pages that it has used before.
const capacity = 1 << 30
const block_count = capacity / smallest_block

const stat_path: Path = "/proc/self/stat"

// The count is the eighth field after the program's name.
fn page_faults() -> Int {
  stat = io.read_text(stat_path)
  (_, fields) = stat.cut_last(')')
  fields?.words().get(7)?.to_int() else panic("there's no count of page faults in {stat}")
}

// Fills the memory with the smallest blocks and drops them all, which uses every entry.
fn fill_and_empty(edit allocator: Allocator, edit slots: [Block?]) {
  for edit slot in slots { slot = allocator.allocate(1) }
  for edit slot in slots { allocator.free(slot.take() else panic("a slot is empty")) }
}

fn main() {
  if not io.exists(stat_path) {
    io.save("{Env.get("SKIP_FILE") else return}", "this system doesn't count page faults in /proc")
    return
  }

  // A rehearsal maps the code and the slots, so any later fault is the table's.
  var slots = List<Block?>.filled_by(block_count, _ => none)
  var rehearsal = Allocator.new(capacity), allocator = Allocator.new(capacity)
  fill_and_empty(edit rehearsal, edit slots)
  _ = page_faults()

  before = page_faults()
  fill_and_empty(edit allocator, edit slots)
  faults = page_faults() - before
  if faults != 0 { panic("{faults} pages were mapped after Allocator.new") }
}
