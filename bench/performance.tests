import ../helpers { span_of }
import ../plain { PlainAllocator }

test "a short performance fills the memory, and breaks no rule" {
  var critic = Critic.new()
  songs = [compose(1, 6000), compose(2, 6000)]
  play(songs, 1, edit critic)

  tally = critic.tally
  kit_sounds = songs.sum(song => song.sum(section => section.kit.size))
  expect tally.loads + tally.refusals == 12_000 + kit_sounds and tally.drops == tally.loads
  expect tally.refusals > 0
}

// Gives each call to the plain allocator too, and expects the same answer.
data Understudy { plain: PlainAllocator }

Understudy is Listener {
  fn loaded(edit self, cue: Cue, block: Block) {
    expect @plain.allocate(cue.length) == span_of(block)
  }

  fn refused(edit self, cue: Cue) { expect @plain.allocate(cue.length) is none }

  fn dropped(edit self, _slot: u16, block: Block) { @plain.free(span_of(block)) }
}

test "a whole song gets the same blocks as from the plain allocator" {
  var understudy = Understudy { plain: PlainAllocator.new(capacity) }
  play([compose(0, 50_000)], 1, edit understudy)
}
