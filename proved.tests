test "a performance can load, be refused and drop" {
  cues: List<Cue> = [:load(300), :load(1), :load(512), :load(0), :drop(0), :load(512), :drop(9)]
  expect perform(1024, cues) succeeds
  expect perform(1000, cues) fails BadCapacity { .. }
}

test "a performance can trim, grow and be refused" {
  cues: List<Cue> = [:load(1024), :resize(0, 300), :load(1), :resize(1, 512), :resize(0, 513)]
  expect perform(1024, cues + [:drop(0), :resize(0, 513), :resize(9, 0)]) succeeds
}

test "a performance can swap, and be refused" {
  cues: List<Cue> = [:load(1024), :swap(0, 300), :load(1), :swap(1, 513), :resize(0, 1)]
  expect perform(1024, cues + [:swap(0, 512), :drop(0), :swap(0, 1024), :swap(9, 0)]) succeeds
}
