import random
import trackgeo { RunEnds, Sample, read_run_ends, run_ends }
import ./examples { bumpy_run }
import ./files { FakeFile, Offline }
import ./flushing
import ./runs { encoded, lossless, track }

const bumpy_ends = RunEnds { first: 0, last: 2750 }

test "a run's ends are its first and last markers" {
  expect run_ends(encoded(bumpy_run, each(4096, 5, 1))) == bumpy_ends
}

test "a finished run with no samples has none" { expect run_ends(encoded([])) is none }

test "any run's ends are found in five reads" (samples: List<Sample>, seed: Int) {
  var rng = random.new(seed)
  run = samples.sorted_by(sample => sample.distance)
  stops = flushing.random_stops(edit rng, rng.below(4), run)
  bytes = flushing.record(lossless, run, stops, rng.between(1, 9))
  var file = FakeFile(bytes)
  found = read_run_ends(file.size, (offset, size) => file.read_at(offset, size))
  expect found?.first == run.first()?.distance and found?.last == run.last()?.distance
  expect file.reads.size <= 5 and run_ends(bytes) == found
}

test "an unfinished run has no ends" {
  bytes = encoded(bumpy_run, each(4096, 5, 1))
  for size in 0..bytes.size { expect run_ends(bytes[..size]) fails :unfinished }
  expect run_ends("distance,left,right") fails :not_a_run
}

test "damage gives a failure or the right ends" {
  bytes = encoded(bumpy_run, 5)
  for at in 0..bytes.size {
    var damaged = copy bytes
    damaged[at] ^= 1
    if 4 <= at < 36 { expect run_ends(damaged) fails :damaged(4) }
    found = run_ends(damaged) catch _ { continue }
    expect found == bumpy_ends
  }
}

test "a file that's replaced as it's read doesn't give a marker from the middle of a run" {
  // The newer run is longer. It has the same first block, and frames of the same sizes.
  var newer = track(List.filled(6, i32(0)))
  older = encoded(newer[..4], 1)
  for edit sample in newer[1..] { sample.distance += 1 }
  var file = FakeFile.replaced(older, encoded(newer, 1), reads_before: each(1..5))
  expect read_run_ends(file.size, (offset, size) => file.read_at(offset, size)) fails _
}

test "the caller's own failure comes through" {
  expect read_run_ends(99, (_, _) => fail Offline {}) fails Offline {}
}
