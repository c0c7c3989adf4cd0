test "a short performance fills the memory, and breaks no rule" {
  var critic = Critic.new()
  songs = [compose(1, 6000), compose(2, 6000)]
  play(songs, 1, edit critic)

  tally = critic.tally
  kit_sounds = songs.sum(song => song.sum(section => section.kit.size))
  expect tally.loads + tally.refusals == 12_000 + kit_sounds and tally.drops == tally.loads
  expect tally.refusals > 0
}
