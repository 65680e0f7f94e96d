// Sends a long run and the largest formulas through optimized code, and judges every sample.

import trackgeo { Decoder, Encoder, Formula, Profile, Sample, Term, dip, twist }
import ../demo/line { Train, samples_per_km }
import ../tests/flushing
import ../tests/judge

// It's sent once as it is, and once with a flush after every `interval` samples.
fn check(name: Str, profile: Profile, km: Int, interval: Int) {
  var train = Train.new(2), encoder = Encoder.new(profile)
  var measured = List<Sample>(), bytes = List<u8>()
  for _ in 0..km {
    samples = train.measure(samples_per_km)
    bytes += encoder.push(samples)
    measured += samples
  }

  bytes += encoder.finish()
  check_file(name, profile, measured, bytes)

  flushed = flushing.record(profile, measured, flushing.regular_stops(interval, measured))
  check_file("{name}, flushed", profile, measured, flushed)
}

fn check_file(name: Str, profile: Profile, measured: [Sample], bytes: [u8]) {
  var decoder = Decoder.new(), decoded = List<Sample>()
  for piece in bytes.chunks(1000) { decoder.push(piece, block => decoded.extend(block)) }
  decoder.finish()
  if judge.first_fault(profile, measured, decoded) is some(fault) { panic("{name}: {fault}") }

  for start in 0..decoded.size by 9973 {
    stretch = decoded[start..].first_items(5000)
    found = trackgeo.decode_between(bytes, stretch[0].distance, stretch[stretch.size - 1].distance)
    if found != stretch { panic("{name}: the stretch at sample {start} differs") }
  }

  Console.print("{name}: {measured.size} samples in {bytes.size} bytes")
}

// It has as many terms as a formula may, with weights from the least to the greatest.
fn most_terms() -> Formula {
  terms = List.filled_by(65_535, i => Term {
    rail: if i % 3 == 0 { :left } else { :right },
    offset: i16(i % 3900 - 1950),
    weight: i16(i - 32_768),
  })

  Formula { name: "most terms", terms, divisor: 1 << 20, tolerance: 5, limits: [:above(0)] }
}

fn main() {
  check("the demo's line", line.profile(), 1000, interval: 4130)

  widest: List<Formula> = [dip(:left, 32_767, 100, [:above(0)]), twist(32_767, 100, [:below(0)])]
  check(
    "the widest formulas",
    Profile { height_tolerance: 250, formulas: widest },
    40,
    interval: 70_001,
  )
  check(
    "the most terms",
    Profile { height_tolerance: 250, formulas: [most_terms()] },
    2,
    interval: 5000,
  )
}
