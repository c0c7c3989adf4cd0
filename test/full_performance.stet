// Plays five million cues in 64 MiB, and checks every load, drop and refusal.

import ../bench/performance { Critic, compose, play }

fn main() {
  songs = List.filled_by(100, seed => compose(seed, 50_000))
  var critic = Critic.new()
  start = Clock.monotonic()
  play(songs, 1, edit critic)
  elapsed = Clock.monotonic() - start
  tally = critic.tally
  Console.print("{tally} in {elapsed}")

  if tally.loads < 4_000_000 or tally.refusals == 0 { panic("the performance is too easy") }
}
