import trackgeo { Decoder, Encoder, OutOfOrder, Profile, Sample, twist }
import ./examples { bumpy_run, level }
import ./judge
import ./runs { track }

const exact = Profile { height_tolerance: 0, formulas: [level] }

// The blocks that a Decoder gives from a run that stops here, which it has to call unfinished.
fn blocks_so_far(bytes: [u8]) -> List<List<Sample>> {
  var decoder = Decoder.new(), blocks = List<List<Sample>>()
  decoder.push(bytes, block => blocks.push(copy block))
  expect decoder.finish() fails :unfinished
  blocks
}

fn samples_so_far(bytes: [u8]) -> List<Sample> { blocks_so_far(bytes).flat_map(block => block) }

test "a flush gives the samples that were held back, and doesn't end the run" {
  var encoder = Encoder.new(exact)
  expect encoder.push(bumpy_run[..5]) == []
  bytes = encoder.flush()
  expect samples_so_far(bytes) == bumpy_run[..5]
  expect trackgeo.decode_between(bytes, 0, 1000) fails :unfinished
}

fn flushed_after_five(flushes: Int) -> List<u8> {
  var encoder = Encoder.new(exact)
  var bytes = encoder.push(bumpy_run[..5])
  bytes += encoder.flush()
  for _ in 1..flushes { expect encoder.flush() == [] }
  bytes += encoder.push(bumpy_run[5..])
  bytes + encoder.finish()
}

test "the run goes on after a flush, and a second flush changes nothing" {
  expect trackgeo.decode(flushed_after_five(2)) == bumpy_run
  expect flushed_after_five(2) == flushed_after_five(1)
}

test "a flush before the first sample changes nothing" {
  run = each(track([]), bumpy_run)
  var encoder = Encoder.new(exact)
  expect encoder.flush() == []
  var bytes = encoder.push(run)
  bytes += encoder.finish()
  expect bytes == trackgeo.encode(exact, run)
  expect (bytes.size == 36) == run.is_empty()
}

test "a marker may repeat across a flush, but not go back" {
  var encoder = Encoder.new(exact)
  var bytes = encoder.push(bumpy_run[..5])
  bytes += encoder.flush()
  expect encoder.push([Sample { distance: 999, left: 0, right: 0 }]) fails OutOfOrder {
    index: 0,
    distance: 999,
    previous: 1000,
  }

  expect encoder.flush() == []
  bytes += encoder.push([Sample { distance: 1000, left: 3, right: 0 }])
  bytes += encoder.finish()
  expect trackgeo.decode_between(bytes, 1000, 1000).map(sample => sample.left) == [5, 3]
}

test "a flush writes the span after a block too, in blocks that are no larger" {
  var encoder = Encoder.new(Profile { height_tolerance: 0, formulas: [twist(2, 0)] }, 4)
  var bytes = List<u8>()
  for (from, to) in [(0, 5), (5, 12)] {
    bytes += encoder.push(bumpy_run[from..to])
    bytes += encoder.flush()
    expect samples_so_far(bytes) == bumpy_run[..to]
    expect blocks_so_far(bytes).all(block => block.size <= 4)
  }

  expect trackgeo.decode(bytes + encoder.finish()) == bumpy_run
}

test "a run that's flushed after every sample can be looked up and reported on" {
  var encoder = Encoder.new(exact), bytes = List<u8>()
  for sample in bumpy_run {
    bytes += encoder.push([sample])
    bytes += encoder.flush()
  }

  bytes += encoder.finish()
  expect trackgeo.decode_between(bytes, 250, 750).map(sample => sample.left) == [6, 8, 8]
  expect trackgeo.report_between(examples.criteria([level]), bytes, 750, 750) == [examples.hump]
}

test "a flush still rounds" {
  (profile, run) = (Profile { height_tolerance: 250 }, examples.run_with_sag())
  var encoder = Encoder.new(profile), bytes = List<u8>()
  for end in 200..=800 by 200 {
    bytes += encoder.push(run[end - 200..end])
    bytes += encoder.flush()
    expect judge.first_fault(profile, run[..end], samples_so_far(bytes)) is none
  }

  bytes += encoder.finish()
  expect judge.first_fault(profile, run, trackgeo.decode(bytes)) is none
  expect bytes.size <= 500
}
