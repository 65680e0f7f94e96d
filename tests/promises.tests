import random
import trackgeo { BlockSize, Formula, Limit, Profile, Rail, Sample, Term, dip, either_way, twist }
import ./flushing
import ./judge

type Small = Int where 1 <= it <= 12

fn fault(profile: Profile, run: [Sample], block_size: BlockSize) -> Text? {
  judge.first_fault(profile, run, trackgeo.decode(trackgeo.encode(profile, run, block_size)))
}

fn wander(edit rng: random.Rng, count: Size, roughness: Int) -> List<Sample> {
  var sample = Sample { distance: -1000, left: 0, right: 0 }, run = List<Sample>()
  for _ in 0..count {
    sample.distance += rng.below(4)
    sample.left += i32(rng.between(-roughness, roughness))
    sample.right += i32(rng.between(-roughness, roughness))
    run.push(sample)
  }

  run
}

// Its limits are among the values that it takes, so many places are on one or just beside it.
fn random_formula(edit rng: random.Rng) -> Formula {
  terms = List.filled_by(rng.below(7), _ => Term {
    rail: Rail.all[rng.below(2)],
    offset: i16(rng.between(-13, 13)),
    weight: i16(rng.between(-3, 3)),
  })

  limits = List.filled_by(rng.below(5), _ => {
    level = i32(rng.between(-40, 40))
    if rng.chance(0.5) { Limit.above(level) } else { Limit.below(level) }
  })

  Formula {
    name: "random",
    terms,
    divisor: rng.between(1, 4),
    tolerance: u32(rng.below(30)),
    limits,
  }
}

test "random formulas hold along a run, where blocks are often shorter than they are" (seed: Int) {
  var rng = random.new(seed)
  profile = Profile {
    height_tolerance: u32(rng.below(20)),
    formulas: List.filled_by(rng.below(4), _ => random_formula(edit rng)),
  }

  run = wander(edit rng, rng.below(150), rng.between(1, 30))
  expect fault(profile, run, rng.between(1, 60)) is none
}

test "any profile holds for any samples" (profile: Profile, run: List<Sample>, block_size: Small) {
  expect fault(profile, run.sorted_by(sample => sample.distance), block_size) is none
}

test "track that hovers at a limit exceeds it at the same places" {
  var rng = random.new(3)
  run = List.filled_by(400, i => Sample { distance: i, left: i32(50 * i + rng.below(3)), right: 0 })
  formula = twist(12, 40, either_way([600]))
  profile = Profile { height_tolerance: 40, formulas: [formula] }
  decoded = trackgeo.decode(trackgeo.encode(profile, run, each(7, 64, 4096)))
  expect judge.first_fault(profile, run, decoded) is none
  expect 100 < trackgeo.exceedances(formula, run).size < 300
  expect trackgeo.exceedances(formula, decoded) == trackgeo.exceedances(formula, run)
}

// The worst change in a measure that's worked out by hand, so that no Formula is trusted.
fn worst_error(take formula: Formula, measure: fn([Sample], Int) -> Int) -> Int {
  var rng = random.new(6)
  run = wander(edit rng, 1500, 300)
  decoded = trackgeo.decode(
    trackgeo.encode(Profile { height_tolerance: 99, formulas: [formula] }, run, 500)
  )
  var worst = 0
  for place in 5..run.size - 5 {
    worst = max(worst, (measure(decoded, place) - measure(run, place)).abs())
  }

  worst
}

fn cant(sample: Sample) -> Int { Int(sample.left) - sample.right }

test "each ready-made formula uses all of the caller's tolerance, and no more" {
  expect worst_error(trackgeo.cross_level(24), (run, at) => cant(run[at])) == 24
  expect worst_error(twist(5, 24), (run, at) => cant(run[at]) - cant(run[at - 5])) == 24

  // This is twice the dip, which keeps it whole.
  expect worst_error(
    dip(:right, 5, 24),
    (run, at) => Int(run[at - 5].right) + run[at + 5].right - 2 * Int(run[at].right),
  ) == 48
}

test "a formula with no tolerance comes back exactly" {
  var rng = random.new(4)
  profile = Profile { height_tolerance: 50, formulas: [twist(2, 0), dip(:left, 3, 0)] }
  expect fault(profile, wander(edit rng, 200, 40), 32) is none
}

test "heights at the ends of their range aren't rounded past them" {
  run = List.filled_by(60, i => {
    Sample {
      distance: i,
      left: i32((1 << 31) - 1 - i * i % 97),
      right: i32(i * i % 89 - (1 << 31)),
    }
  })

  expect fault(Profile { height_tolerance: each(60, 0xffff_ffff) }, run, 16) is none
}

test "long chords hold, within a block and over several" {
  var rng = random.new(5)
  profile = Profile { height_tolerance: 20, formulas: [dip(:left, 140, 9), twist(301, 14)] }
  expect fault(profile, wander(edit rng, 1200, 25), each(100, 4096)) is none
}

fn flushed_fault(profile: Profile, run: [Sample], stops: [Int], block_size: BlockSize) -> Text? {
  judge.first_fault(profile, run, trackgeo.decode(flushing.record(profile, run, stops, block_size)))
}

test "random formulas hold across flushes, which are often closer than their length" (seed: Int) {
  var rng = random.new(seed)
  profile = Profile {
    height_tolerance: u32(rng.below(20)),
    formulas: List.filled_by(rng.below(4), _ => random_formula(edit rng)),
  }

  run = wander(edit rng, rng.below(150), rng.between(1, 30))
  stops = flushing.random_stops(edit rng, rng.below(20), run)
  expect flushed_fault(profile, run, stops, rng.between(1, 60)) is none
}

test "any profile holds for any samples, across flushes" (
  profile: Profile,
  samples: List<Sample>,
  interval: Small,
  block_size: Small,
) {
  run = samples.sorted_by(sample => sample.distance)
  expect flushed_fault(profile, run, flushing.regular_stops(interval, run), block_size) is none
}

test "track that lands on a limit after a flush, or just past it, is judged the same" {
  // Nothing before the flush is near a limit. After it, each twist is just `target`.
  var rng = random.new(8)
  target = each(-6001, -6000, 6000, 6001)
  var run = wander(edit rng, 112, 300)
  for i in 100..112 { run[i].left = i32(cant(run[i - 12]) + run[i].right + target) }
  profile = Profile { height_tolerance: 250, formulas: [twist(12, 200, either_way([6000]))] }
  expect flushed_fault(profile, run, [100], each(7, 95, 4096)) is none
}

test "errors don't add up over several flushes within one chord" {
  var rng = random.new(9)
  profile = Profile { height_tolerance: 50, formulas: [dip(:left, 9, 20), twist(5, 30)] }
  run = wander(edit rng, 200, 40)
  expect flushed_fault(profile, run, flushing.regular_stops(each(1, 4, 7), run), 4096) is none
}

test "the judge notices each kind of fault" {
  profile = Profile { height_tolerance: 3, formulas: [twist(1, 2, [:above(1)])] }
  first = Sample { distance: 0, left: 0, right: 0 }
  run = [first, first]
  expect judge.first_fault(profile, run, [first]) == "1 samples came back"
  expect judge.first_fault(profile, run, [first, Sample { ..first, distance: 1 }])
    == "marker 1 moved"
  expect judge.first_fault(profile, run, [first, Sample { ..first, right: 4 }])
    == "height 1 is off by 4"
  expect judge.first_fault(profile, run, [first, Sample { ..first, right: 3 }])
    == "twist over 1 is off at 1"
  expect judge.first_fault(profile, run, [first, Sample { ..first, left: 2 }])
    == "twist over 1 crossed a limit at 1"
}
