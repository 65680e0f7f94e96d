// A search that always gave up would keep every promise, so these test that it does its job.

import trackgeo { Profile, Sample, twist }
import ../demo/line { Train }
import ./judge

fn bits_each(profile: Profile, run: [Sample]) -> F64 {
  bytes = trackgeo.encode(profile, run)
  expect judge.first_fault(profile, run, trackgeo.decode(bytes)) is none
  8.0 * F64(bytes.size) / F64(run.size)
}

fn measured(count: Size) -> List<Sample> {
  var train = Train.new(7)
  train.measure(count)
}

test "the demo's line takes under 2.6 bits a sample" {
  expect bits_each(line.profile(), measured(8192)) < 2.6
}

test "the search beats a tolerance so fine that errors can't add up" {
  // Twist adds four errors, so with no search each height could have only a quarter of its
  // tolerance.
  run = measured(4096)
  searched = bits_each(Profile { height_tolerance: 250, formulas: [twist(12, 40)] }, run)
  expect searched < 0.8 * bits_each(Profile { height_tolerance: 10 }, run)
}

test "a formula that allows no error costs little more than no rounding" {
  run = measured(4096)
  strict = bits_each(Profile { height_tolerance: 250, formulas: [twist(12, 0)] }, run)
  expect strict < 1.02 * bits_each(Profile { height_tolerance: 0 }, run)
}

test "a step that suited a standing train isn't kept once it moves" {
  moving = measured(4096)
  standing = List.filled(4096, moving[0])
  expect 2.0 * bits_each(line.profile(), standing + moving)
    < 1.2 * bits_each(line.profile(), moving)
}
