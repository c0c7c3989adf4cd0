test "a short performance fills the memory, and breaks no rule" {
  var critic = Critic.new()
  tally = play([compose(1, 6000), compose(2, 6000)], edit critic)
  expect tally.loads + tally.refusals == 12_000 and tally.drops == tally.loads
  expect tally.refusals > 0
}
