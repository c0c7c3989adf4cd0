// A keyboard with 1 MiB of sound memory, which swaps its sounds and records while a drum loop keeps
// playing.

import ./keyboard { Keyboard, sawtooth }

fn main() {
  var keyboard = Keyboard.new(1 << 20)
  drums = sawtooth(352_800, 400)
  strings = sawtooth(441_000, 100)

  keyboard.load("drums", drums)
  keyboard.load("kick", sawtooth(12_000, 800))
  keyboard.load("snare", sawtooth(7_000, 220))
  keyboard.load("strings", strings)

  // Dropping the two hits lets their half of the memory merge, and then the strings fit.
  keyboard.drop("kick")
  keyboard.drop("snare")
  keyboard.load("strings", strings)

  // The memory is full now, but the choir can have the strings' room. The organ needs more.
  keyboard.swap("strings", "choir", sawtooth(400_000, 150))
  keyboard.swap("choir", "organ", sawtooth(600_000, 50))

  // Trimming makes room for a clap, which lands in the choir's tail.
  keyboard.trim("drums")
  keyboard.trim("choir")
  keyboard.load("clap", sawtooth(12_000, 60))

  // So the choir leaves a gap that's longer than any one block, and a take has to grow to use it.
  keyboard.drop("choir")
  keyboard.record("voice", sawtooth(300_000, 300))
  keyboard.drop("voice")

  is_intact = keyboard.samples("drums") is some(playing) and playing == drums
  Console.print(if is_intact { "the drums never changed" } else { "the drums were damaged" })

  keyboard.drop("drums")
  keyboard.drop("clap")
}
