// A search that always gave up would keep every promise, so these test that it does its job.

import trackgeo { Formula, Profile, Sample, twist }
import ../demo/line { Train }
import ./flushing
import ./judge

fn bits_each(profile: Profile, run: [Sample]) -> F64 {
  bytes = trackgeo.encode(profile, run)
  expect judge.first_fault(profile, run, trackgeo.decode(bytes)) is none
  8.0 * F64(bytes.size) / F64(run.size)
}

fn measured(count: Size) -> List<Sample> {
  var train = Train.new(7)
  train.measure(count)
}

test "the demo's line takes under 2.6 bits a sample" {
  expect bits_each(line.profile(), measured(8192)) < 2.6
}

test "the search beats a tolerance so fine that errors can't add up" {
  // Twist adds four errors, so with no search each height could have only a quarter of its
  // tolerance.
  run = measured(4096)
  searched = bits_each(Profile { height_tolerance: 250, formulas: [twist(12, 40)] }, run)
  expect searched < 0.8 * bits_each(Profile { height_tolerance: 10 }, run)
}

test "a formula that allows no error costs little more than no rounding" {
  run = measured(4096)
  strict = bits_each(Profile { height_tolerance: 250, formulas: [twist(12, 0)] }, run)
  expect strict < 1.02 * bits_each(Profile { height_tolerance: 0 }, run)
}

test "a step that suited a standing train isn't kept once it moves" {
  moving = measured(4096)
  standing = List.filled(4096, moving[0])
  expect 2.0 * bits_each(line.profile(), standing + moving)
    < 1.2 * bits_each(line.profile(), moving)
}

fn flushed_size(profile: Profile, run: [Sample], stops: [Int], block_size: Int = 4096) -> Size {
  bytes = flushing.record(profile, run, stops, block_size)
  expect judge.first_fault(profile, run, trackgeo.decode(bytes)) is none
  bytes.size
}

test "a step that suited a flush's short block isn't kept for the track after it" {
  run = measured(8192)
  stop = each(1, 60, 4160)
  expect flushed_size(line.profile(), run, [stop]) < flushed_size(line.profile(), run, []) + 600
}

test "nor is one that suited a full block which a flush left mostly exact" {
  run = measured(4096)
  profile = Profile { height_tolerance: 250, formulas: [twist(250, 300, [:above(90_000)])] }
  expect flushed_size(profile, run, [256], 256) < flushed_size(profile, run, [], 256) + 800
}

test "a flush only leaves samples exact for the sake of a limit" {
  run = measured(4000)
  stops = flushing.regular_stops(400, run)
  expect flushed_size(line.profile(), run, stops) < 9 * run.size / 8

  unlimited = line.profile().formulas.map(formula => Formula { ..formula, limits: [] })
  expect flushed_size(Profile { ..line.profile(), formulas: unlimited }, run, stops)
    < 5 * run.size / 8
}

test "a step that suited a stop at a limit isn't kept for the track after it" {
  set_time_limit(120s)
  var train = Train.new(1)
  stop = List.filled_by(4096, i => Sample { distance: 0, left: i32(104_999 + i % 3), right: 0 })
  run = stop + train.measure(30 * line.samples_per_km)
  flushes: List<Int> = if each(false, true) { [stop.size] } else { [] }
  expect flushed_size(line.profile(), run, flushes) <= 45_000
}
