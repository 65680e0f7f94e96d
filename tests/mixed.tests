// A file can hold parts of two runs, as when one is written over another and the power fails.

import random
import trackgeo { Decoder, Sample }
import ./files { FakeFile, frame_bounds }
import ./runs { encoded, track }

// The left rail has these heights, with two in each block. Sample i has the marker i.
fn recorded(heights: [i32]) -> List<u8> { encoded(track(heights, stride: 1), 2) }

test "an unfinished run isn't completed by the older one that it was written over" {
  older = recorded([1, 1, 1, 1, 1, 1])
  newer = recorded([each(1, 9); 2] + [9, 9, 9, 9])
  cut = frame_bounds(newer)[2]
  mixed = newer[..cut] + older[cut..]
  expect trackgeo.decode(mixed) fails :damaged(_)
  expect trackgeo.decode_between(mixed, 0, 5) fails _
}

test "a lookup in an unfinished run isn't answered from the older one" {
  older = recorded(List.filled(14, i32(1)))
  newer = recorded(List.filled(14, i32(9000)))
  cut = frame_bounds(newer)[2]
  expect trackgeo.decode_between(newer[..cut] + older[cut..], 13, 13) fails :unfinished
}

test "a lookup isn't cut short when its file is replaced by a longer one that begins alike" {
  // The first two reads are of its ends.
  var file = FakeFile.replaced(recorded([1, 1, 2, 2]), recorded([1, 1, 9, 9, 9, 9]), 2)
  expect trackgeo.read_between(
    file.size,
    0,
    5,
    (offset, size) => file.read_at(offset, size),
    _ => {},
  ) fails :unfinished
}

// Two recordings of one track. A few heights and markers differ, by so little that most frames keep
// their sizes, and either run may be the shorter.
fn two_runs(edit rng: random.Rng) -> List<List<u8>> {
  block_size = rng.between(1, 3)
  List.filled_by(2, _ => {
    samples = List.filled_by(if rng.chance(0.7) { 10 } else { rng.below(10) }, i => Sample {
      distance: i + Int(rng.chance(0.1)),
      left: i32(2 * i + Int(rng.chance(0.1))),
      right: 0,
    })

    encoded(samples, block_size)
  })
}

// Any place in a run, but most often one at or near the start of a frame.
fn any_place(edit rng: random.Rng, run: [u8]) -> Size {
  place = rng.between(0, run.size)
  if rng.chance(0.2) { return place }
  frame = frame_bounds(run).last_where(bound => bound < place) else 4
  frame - if rng.chance(0.5) { 0 } else { rng.below(5) }
}

// The older run, with the start of the newer one, or some other part of it, written over it.
fn overwritten(edit rng: random.Rng, older: [u8], newer: [u8]) -> List<u8> {
  to = any_place(edit rng, newer)
  from = if rng.chance(0.5) { 0 } else { min(any_place(edit rng, older), to) }
  older[..from] + newer[from..to] + older[min(to, older.size)..]
}

fn given_before_a_fault(file: [u8]) -> List<Sample> {
  var decoder = Decoder.new(), given = List<Sample>()
  decoder.push(file, block => given.extend(block)) catch _ {}
  given
}

fn shared_start(file: [u8], run: [u8]) -> List<u8> {
  var size = 0
  while size < file.size and file.get(size) == run.get(size) { size += 1 }
  copy file[..size]
}

test "however two runs are mixed, decoding stops where the first of them does" (seed: Int) {
  var rng = random.new(seed)
  runs = two_runs(edit rng)
  for _ in 0..10 {
    file = overwritten(edit rng, runs[0], runs[1])
    if runs.has(file) { _ = trackgeo.decode(file) } else { expect trackgeo.decode(file) fails _ }

    starts = runs.map(run => shared_start(file, run)).sorted_by(start => start.size)
    expect given_before_a_fault(file) == given_before_a_fault(starts[1])
  }
}

// Whether this is the stretch in one of the runs that have the same first frame as the file.
fn is_from_its_run(found: [Sample], from: Int, to: Int, file: [u8], runs: [List<u8>]) -> Bool {
  // The first header ends with its checksum, which covers that of its block.
  runs.any(run => run[32..36] == file[32..36] and trackgeo.decode_between(run, from, to) == found)
}

test "a lookup only answers from the run that a mixed file begins with" (seed: Int) {
  var rng = random.new(seed)
  runs = two_runs(edit rng)
  for _ in 0..10 {
    file = overwritten(edit rng, runs[0], runs[1])
    from = rng.between(-1, 10)
    to = rng.between(from, 10)
    found = trackgeo.decode_between(file, from, to) catch _ {
      expect not runs.has(file)
      continue
    }

    expect is_from_its_run(found, from, to, file, runs)
  }
}

test "a file that's replaced during a lookup doesn't give a mixture" (seed: Int) {
  var rng = random.new(seed)
  runs = two_runs(edit rng)
  from = rng.between(-1, 10)
  to = rng.between(from, 10)
  for reads_before in 1..32 {
    var file = FakeFile.replaced(runs[0], runs[1], reads_before), found = List<Sample>()
    trackgeo.read_between(
      file.size,
      from,
      to,
      (offset, size) => file.read_at(offset, size),
      samples => found.extend(samples),
    ) catch _ {
      expect file.reads.size > reads_before and runs[0] != runs[1]
      continue
    }

    expect is_from_its_run(found, from, to, runs[0], runs)
  }
}
