// With several allocators about, each has to accept its own blocks and no other's. That goes for
// any sizes and offsets, resized or not, and for an allocator that has replaced the one that a
// block came from.

import clock { FakeRandom }
import ./buddy { Allocator, Block }
import ./examples/counter { Counter }
import ./helpers { panics }

// Each call that's given a block, with the size that it asks for.
type Call = free | reach | resize(Int) | swap(Int)

// The examples below have room for each modest call. A greedy one may be refused, but a stranger's
// block has to panic even then.
const modest_calls: List<Call> = [
  :free,
  :reach,
  :resize(0),
  :resize(256),
  :resize(512),
  :swap(256),
  :swap(512),
]

const greedy_calls: List<Call> = [
  :resize(4096),
  :resize(Int.max_value()),
  :swap(1024),
  :swap(Int.max_value()),
]

const all_calls = modest_calls + greedy_calls

// How a call ends unless it panics, with the block that the caller is left with.
type Answer = freed | granted(Block) | refused(Block)

fn Call.make(self, edit allocator: Allocator, take block: Block) -> Answer {
  match self {
    :free => {
      allocator.free(block)
      return :freed
    }
    :reach => _ = allocator.reach(block)
    :resize(size) => allocator.resize(edit block, size) catch _ { return :refused(block) }
    :swap(size) => allocator.swap(edit block, size) catch _ { return :refused(block) }
  }

  :granted(block)
}

// Where the allocators draw their numbers from.
type Source = chance | counter

fn new_allocator(source: Source, edit numbers: Counter, capacity: Int) -> Allocator {
  match source {
    :chance => Allocator.new(capacity)
    :counter => numbers.new_allocator(capacity)
  }
}

type Whose = own | stranger

// Makes a call on the first of two memories that are just alike, with the block of either.
fn call_first_of_two(source: Source, call: Call, whose: Whose) -> Answer {
  var numbers = Counter.new()
  var first = new_allocator(source, edit numbers, 1024)
  var second = new_allocator(source, edit numbers, 1024)
  (own, stranger) = (first.allocate(256), second.allocate(256))
  call.make(edit first, if whose == :own { own } else { stranger })
}

test "chance and README.md's counter each tell apart two memories that are just alike" {
  source = each(Source.all)
  for call in modest_calls {
    expect call_first_of_two(source, call, :own) is not :refused(_)
  }

  for call in all_calls {
    expect panics(() => _ = call_first_of_two(source, call, :stranger))
  }
}

test "a block from the last song's allocator can't free a sound of this song's" {
  expect panics(() => {
    var allocator = Allocator.new(1024)
    last_hit = allocator.allocate(256)

    allocator = Allocator.new(1024)
    _ = allocator.allocate(256)
    allocator.free(last_hit)
  })
}

type ConstantRandom {}

ConstantRandom is Random {
  fn below(self, _n: Int) -> Int { 0 }
  fn bytes(self, n: Int) -> List<u8> { List.filled(n, u8(0)) }
}

test "a constant serves a single allocator" with Random = ConstantRandom {} {
  var allocator = Allocator.new(1024), block = allocator.allocate(256)
  allocator.resize(edit block, 768)
  expect allocator.reach(block) == 1024
  allocator.swap(edit block, 512)
  allocator.free(block)
  expect allocator.largest_free() == 1024
}

// Makes a call on a full memory of 1 KiB, with a block from a larger one that drew the same number.
fn call_with_same_number(call: Call, offset: Int, size: Int) -> Answer {
  with Random = ConstantRandom {} {
    var large = Allocator.new(1 << 20), small = Allocator.new(1024)
    _ = small.allocate(1024)
    for _ in 0..offset / 256 { _ = large.allocate(256) }
    var block = large.allocate(256)
    large.resize(edit block, size)
    expect (block.offset, block.size) == (offset, size)
    call.make(edit small, block)
  }
}

test "a block that starts or ends past the memory panics, even if it has the same number" {
  (offset, size) = each((1024, 1024), (0, 2048), (512, 768))
  for call in all_calls {
    expect panics(() => _ = call_with_same_number(call, offset, size))
  }
}

test "a block that's in range and has the same number is taken for the allocator's own" {
  for call in modest_calls {
    expect call_with_same_number(call, 512, 512) is not :refused(_)
  }

  for call in greedy_calls { expect call_with_same_number(call, 512, 512) is :refused(_) }
}

type Slot = Int where 0 <= it <= 2

// Sizes are from 256 bytes to 4 KiB, so different allocators often hand out the same offsets.
type Doublings = Int where 0 <= it <= 4
type Length = Int where 0 <= it <= 16

type Step =
  | load(Slot, Doublings)
  | drop(u8)
  | resize(u8, Length)
  | swap(u8, Length)
  | replace(Slot, Doublings)

// `maker` is the position in `Rack.allocators` of the one that the block came from.
data Sound { block: Block, maker: Size }

// Three slots, each with a memory. A replaced allocator is dropped, but its blocks are kept.
data Rack { allocators: List<Allocator?>, in_slot: [Size; 3], sounds: List<Sound> = [] }

fn Rack.after(source: Source, steps: [Step]) -> Rack {
  var rack = Rack { allocators: [], in_slot: [0, 1, 2] }, numbers = Counter.new()
  for _ in rack.in_slot {
    rack.allocators.push(new_allocator(source, edit numbers, 4096))
  }

  for step in steps {
    match step {
      :load(slot, doublings) => {
        maker = rack.in_slot[slot]
        block = rack.allocator(maker).allocate(256 << doublings) catch _ { continue }
        rack.sounds.push(Sound { block, maker })
      }
      :drop(pick) => rack.call_maker(:free, pick)
      :resize(pick, length) => rack.call_maker(:resize(256 * length), pick)
      :swap(pick, length) => rack.call_maker(:swap(256 * length), pick)
      :replace(slot, doublings) => {
        rack.allocators[rack.in_slot[slot]] = none
        rack.in_slot[slot] = rack.allocators.size
        rack.allocators.push(new_allocator(source, edit numbers, 256 << doublings))
      }
    }
  }

  rack
}

fn Rack.allocator(self, position: Size) -> edit Allocator {
  @allocators[position] else panic("that allocator was replaced")
}

// Picks a sound, and makes a call with it on the allocator that it came from, if that's still here.
fn Rack.call_maker(edit self, call: Call, pick: u8) {
  if @sounds.is_empty() { return }
  index = Int(pick) % @sounds.size
  maker = @sounds[index].maker
  if @in_slot.has(maker) { @call(call, index, maker) }
}

// Makes a call with a sound's block, on any of the allocators.
fn Rack.call(edit self, call: Call, index: Size, taker: Size) {
  Sound { block, maker } = @sounds.remove(index)
  match call.make(edit @allocator(taker), block) {
    :freed => {}
    :granted(kept) | :refused(kept) => @sounds.insert(index, Sound { block: kept, maker })
  }
}

fn check_owners(source: Source, steps: [Step]) {
  call = each(all_calls)
  rack = Rack.after(source, steps)
  for index, sound in rack.sounds {
    for taker in rack.in_slot {
      is_rejected = panics(() => {
        var twin = Rack.after(source, steps)
        twin.call(call, index, taker)
      })

      expect is_rejected == (taker != sound.maker)
    }
  }
}

test "an allocator takes back just the blocks that it handed out" (steps: List<Step>, seed: u64) {
  // Generated answers would repeat, as a constant does.
  with Random = FakeRandom { seed } { check_owners(:chance, steps) }
}

test "allocators that draw from one counter take back just their own blocks" (steps: List<Step>) {
  check_owners(:counter, steps)
}
