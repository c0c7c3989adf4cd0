// With several allocators about, each has to accept its own blocks and no other's. That goes for
// any sizes and offsets, resized or not, and for an allocator that has replaced the one that a
// block came from.

import clock { FakeRandom }
import sim
import tasks
import ./buddy { Allocator, Block }
import ./examples/counter { Counter }

type Slot = Int where 0 <= it <= 2

// Sizes are from 256 bytes to 4 KiB, so different allocators often hand out the same offsets.
type Doublings = Int where 0 <= it <= 4
type Length = Int where 0 <= it <= 16

type Step =
  | load(Slot, Doublings)
  | drop(u8)
  | resize(u8, Length)
  | swap(u8, Length)
  | replace(Slot, Doublings)

// `maker` is the position in `Rack.allocators` of the one that the block came from.
data Sound { block: Block, maker: Size }

// Three slots, each with a memory. A replaced allocator is dropped, but its blocks are kept.
data Rack { allocators: List<Allocator?>, in_slot: [Size; 3], sounds: List<Sound> = [] }

// Where the allocators draw their numbers from.
type Source = chance | counter

fn new_allocator(source: Source, edit numbers: Counter, capacity: Int) -> Allocator {
  match source {
    :chance => Allocator.new(capacity)
    :counter => numbers.new_allocator(capacity)
  }
}

fn Rack.after(source: Source, steps: [Step]) -> Rack {
  var rack = Rack { allocators: [], in_slot: [0, 1, 2] }, numbers = Counter.new()
  for _ in rack.in_slot {
    rack.allocators.push(new_allocator(source, edit numbers, 4096))
  }

  for step in steps {
    match step {
      :load(slot, doublings) => {
        maker = rack.in_slot[slot]
        block = rack.allocator(maker).allocate(256 << doublings) catch _ { continue }
        rack.sounds.push(Sound { block, maker })
      }
      :drop(pick) => if rack.sounds.size > 0 {
        index = Int(pick) % rack.sounds.size
        maker = rack.sounds[index].maker
        if rack.in_slot.has(maker) { rack.give_back(index, maker) }
      }
      :resize(pick, length) => if rack.sounds.size > 0 {
        index = Int(pick) % rack.sounds.size
        maker = rack.sounds[index].maker
        if rack.in_slot.has(maker) { rack.resize(index, maker, 256 * length) }
      }
      :swap(pick, length) => if rack.sounds.size > 0 {
        index = Int(pick) % rack.sounds.size
        maker = rack.sounds[index].maker
        if rack.in_slot.has(maker) { rack.swap(index, maker, 256 * length) }
      }
      :replace(slot, doublings) => {
        rack.allocators[rack.in_slot[slot]] = none
        rack.in_slot[slot] = rack.allocators.size
        rack.allocators.push(new_allocator(source, edit numbers, 256 << doublings))
      }
    }
  }

  rack
}

fn Rack.allocator(self, number: Size) -> edit Allocator {
  @allocators[number] else panic("that allocator was replaced")
}

fn Rack.give_back(edit self, index: Size, taker: Size) {
  sound = @sounds.remove(index)
  @allocator(taker).free(take sound.block)
}

// A refusal is an answer too, unlike a panic.
fn Rack.resize(edit self, index: Size, taker: Size, size: Size) {
  var sound = @sounds.remove(index)
  @allocator(taker).resize(edit sound.block, size) catch _ {}
  @sounds.insert(index, sound)
}

fn Rack.swap(edit self, index: Size, taker: Size, size: Size) {
  var sound = @sounds.remove(index)
  @allocator(taker).swap(edit sound.block, size) catch _ {}
  @sounds.insert(index, sound)
}

type Call = free | trim | grow | reach | swap

// A panic would lose the rack, so each try sets up its own.
fn is_taken(source: Source, steps: [Step], index: Size, taker: Size, call: Call) -> Bool {
  tasks.isolated(() => {
    var rack = Rack.after(source, steps)
    match call {
      :free => rack.give_back(index, taker)
      :trim => rack.resize(index, taker, 0)
      :grow => rack.resize(index, taker, 4096)
      :reach => _ = rack.allocator(taker).reach(rack.sounds[index].block)
      :swap => rack.swap(index, taker, 1024)
    }
  }) catch tasks.StopReport(_) {
    return false
  }

  true
}

fn check_owners(source: Source, steps: [Step]) {
  sim.allow_panics(1000)
  call = each(Call.all)
  rack = Rack.after(source, steps)
  for index, sound in rack.sounds {
    for taker in rack.in_slot {
      expect is_taken(source, steps, index, taker, call) == (taker == sound.maker)
    }
  }
}

test "an allocator takes back just the blocks that it handed out" (steps: List<Step>, seed: u64) {
  // Generated answers would repeat, which test/stranger_block.stet covers.
  with Random = FakeRandom { seed } { check_owners(:chance, steps) }
}

test "allocators that draw from one counter take back just their own blocks" (steps: List<Step>) {
  check_owners(:counter, steps)
}

// Makes a call on the first of two memories from README.md's counter, with the block of either.
fn call_first_of_two(call: Call, is_own: Bool) {
  var numbers = Counter.new()
  var first = numbers.new_allocator(1024), second = numbers.new_allocator(1024)
  (own, stranger) = (first.allocate(256), second.allocate(256))
  var block = if is_own { own } else { stranger }
  match call {
    :free => first.free(block)
    :trim => first.resize(edit block, 0)
    :grow => first.resize(edit block, 512)
    :reach => _ = first.reach(block)
    :swap => first.swap(edit block, 512)
  }
}

test "README.md's counter tells apart two memories that are just alike" {
  sim.allow_panics(1)
  call = each(Call.all)
  call_first_of_two(call, true)
  expect tasks.isolated(() => call_first_of_two(call, false)) fails tasks.StopReport(_)
}

test "a constant serves a single allocator" {
  Random.below.answer_next(0)
  var allocator = Allocator.new(1024), block = allocator.allocate(256)
  allocator.resize(edit block, 768)
  expect allocator.reach(block) == 1024
  allocator.swap(edit block, 512)
  allocator.free(block)
  expect allocator.largest_free() == 1024
}
