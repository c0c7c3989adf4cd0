// strangers.tests only gets simulated numbers. This checks that two allocators draw different ones
// from the machine's own Random too, so that one panics on the other's block.

import buddy { Allocator }
import tasks

fn main() {
  tasks.isolated(() => {
    var first = Allocator.new(1024), second = Allocator.new(1024)
    _ = first.allocate(256)
    first.free(second.allocate(256))
  }) catch tasks.StopReport(_) {
    return
  }

  panic("a stranger's block was taken")
}
