test "a performance can load, be refused and drop" {
  cues: List<Cue> = [:load(300), :load(1), :load(512), :load(0), :drop(0), :load(512), :drop(9)]
  expect perform(1024, cues) succeeds
  expect perform(1000, cues) fails BadCapacity { .. }
}
