// What README.md cautions a user about, and some other odd cases, each on a few samples.

import trackgeo {
  Criteria, Decoder, Encoder, Exceedance, OutsideRun, Profile, RunEnds, Sample, either_way,
  exceedances, report, report_between, twist,
}
import ./examples { criteria, defect, gap, level }
import ./runs { track }

// The left rail rises over two samples, which makes one defect.
const rising_run = track([0, 0, 0, 4, 8, 8, 8])
const short_twist = twist(2, 0, either_way([5]))
const profile = Profile { height_tolerance: 0, formulas: [short_twist] }
const rise = defect(:above(5), (1000, 1000), places: 1, peak: (8, 1000))

test "a standing train that keeps sampling can hide a defect" {
  expect report(criteria([short_twist]), rising_run) == [rise]
  expect report(criteria([short_twist]), rising_run[..4] + rising_run[3..]) == []
}

test "a gap can hide a defect beside it, unless the longest step is longer" {
  var run = rising_run
  for edit sample in run[4..] { sample.distance += 1 }
  asked = criteria([short_twist])
  expect report(asked, run) == [gap(750, 1001)]
  expect report_between(asked, trackgeo.encode(profile, run), 1002, 1501) == []
  expect report(Criteria { ..asked, longest_step: 251 }, run)
    == [defect(:above(5), (1001, 1001), places: 1, peak: (8, 1001))]
}

test "a twist's place depends on the train's direction" {
  run = rising_run.reversed().map(sample => Sample { ..sample, distance: -sample.distance })
  expect report(criteria([short_twist]), run)
    == [defect(:below(-5), (-500, -500), places: 1, peak: (-8, -500))]
}

test "a stretch needs padding for its exceedances, but not for its report" {
  bytes = trackgeo.encode(profile, rising_run)
  expect exceedances(short_twist, trackgeo.decode_between(bytes, 750, 1500)) == []
  expect exceedances(short_twist, trackgeo.decode_between(bytes, 250, 1500))
    == [Exceedance { index: 3, distance: 1000, limit: :above(5) }]
  expect report_between(criteria([short_twist]), bytes, 750, 1500) == [rise]
}

test "a formula that's listed twice is reported twice" {
  expect report(criteria([short_twist, short_twist]), rising_run)
    == [rise, defect(:above(5), (1000, 1000), places: 1, peak: (8, 1000), formula: 1)]
}

test "a lost append puts all later track out of reach" {
  var encoder = Encoder.new(profile)
  var bytes = encoder.push(rising_run[..2])
  bytes += encoder.flush()
  fault = trackgeo.Unreadable.damaged(bytes.size)
  bytes += encoder.push(rising_run[2..4])
  _ = encoder.flush()
  bytes += encoder.push(rising_run[4..])
  bytes += encoder.finish()

  var decoder = Decoder.new(), given = List<Sample>()
  expect decoder.push(bytes, block => given.extend(block)) fails fault
  expect given == rising_run[..2]
  expect trackgeo.decode_between(bytes, 0, 250) fails :unfinished
  expect trackgeo.run_ends(bytes) fails :unfinished
}

test "a whole run may be at one marker" {
  run = List.filled(3, Sample { distance: -250, left: 6, right: 0 })
  bytes = trackgeo.encode(Profile { height_tolerance: 0, formulas: [level] }, run, each(1, 4096))
  expect trackgeo.run_ends(bytes) == RunEnds { first: -250, last: -250 }
  for (from, to) in [(-250, -250), (-1000, 1000)] {
    expect report_between(criteria([level]), bytes, from, to)
      == [defect(:above(5), (-250, -250), places: 3, peak: (6, -250))]
  }

  expect report_between(criteria([level]), bytes, -249, 0) fails OutsideRun(_)
}
