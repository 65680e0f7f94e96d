import random
import trackgeo {
  Criteria, Defect, Entry, OutOfOrder, Profile, Reporter, Sample, Value, cross_level, dip, report,
}
import ./examples { bumpy_run, criteria, defect, gap, hollow, hump, hump_and_spike, level, spike }
import ./plain_report as plain
import ./runs { track }

test "neighbouring exceedances are one defect, whose peak is the earliest of the worst" {
  expect report(criteria([level]), bumpy_run) == [hump, spike, hollow]
  expect report(criteria([level]), []) == []
}

test "a defect is given as soon as nothing more could join it" {
  var reporter = Reporter.new(criteria([level]))
  given = bumpy_run.map(sample => reporter.push([sample]))
  expect given == [[], [], [], [], [hump], [], [], [spike], [], [], [], [hollow]]
  expect reporter.finish() == []
}

test "a piece whose markers go back is refused, and changes nothing" {
  var reporter = Reporter.new(criteria([level]))
  expect reporter.push(bumpy_run[..3]) == []
  expect reporter.push([bumpy_run[3], bumpy_run[0]]) fails OutOfOrder {
    index: 1,
    distance: 0,
    previous: 750,
  }

  expect reporter.push([bumpy_run[1]]) fails OutOfOrder { index: 0, distance: 250, previous: 500 }
  expect reporter.push(bumpy_run[3..]) + reporter.finish() == [hump, spike, hollow]
}

test "places join if they're at most the joining distance apart" {
  expect report(criteria([level], 749), bumpy_run) == [hump, spike, hollow]
  expect report(criteria([level], 750), bumpy_run) == [hump_and_spike, hollow]
}

test "nothing is judged or joined across a gap" {
  run = examples.run_with_dropout()
  expect report(examples.dropout_criteria(each(250, 9249)), run) == examples.around_dropout
  expect report(examples.dropout_criteria(9250), run)
    == [defect(:above(5), (750, 10_500), places: 4, peak: (20, 10_000))]
  expect report(criteria([]), run) == [gap(750, 10_000)]
}

test "defects that end together go by formula and limit, and a repeated limit counts once" {
  left_dip = dip(:left, 1, 0, [:above(5), :above(3), :above(5)])
  low_rail = cross_level(0, [:below(0), :below(-1)])
  expect report(criteria([left_dip, low_rail]), track([0, -2, -7, -1, 0])) == [
    defect(:above(5), (500, 500), places: 1, peak: (11, 500), divisor: 2),
    defect(:above(3), (500, 500), places: 1, peak: (11, 500), divisor: 2),
    defect(:below(-1), (250, 500), places: 2, peak: (-7, 500), formula: 1),
    defect(:below(0), (250, 750), places: 3, peak: (-7, 500), formula: 1),
  ]
}

test "a sag in one rail is a dip and two twists" {
  expect report(criteria(examples.sag_formulas), examples.run_with_sag()) == [
    defect(:below(-6000), (100_000, 100_000), places: 1, peak: (-7028, 100_000)),
    defect(:above(5000), (100_000, 100_000), 1, peak: (2 * 6950, 100_000), formula: 1, divisor: 2),
    defect(:above(6000), (103_000, 103_000), places: 1, peak: (7060, 103_000)),
  ]
}

test "a peak prints exactly, in lowest terms" {
  printed = [11, -6, 8, 0].map(sum => "{Value { sum, divisor: 4 }}")
  expect printed == ["11/4", "-3/2", "2", "0"]
}

test "however a run is split, and whatever is refused, its report is the plain one" (seed: Int) {
  var rng = random.new(seed)
  asked = plain.random_criteria(edit rng)
  run = plain.random_run(edit rng, rng.below(60))
  var reporter = Reporter.new(asked), given = List<Entry>(), taken = 0
  while taken < run.size {
    piece = run[taken..].first_items(rng.below(7))
    if rng.chance(0.3) {
      back = Sample { distance: -10, left: 9, right: 0 }
      expect reporter.push(run[taken..] + [back]) fails OutOfOrder { distance: -10, .. }
    }

    given += reporter.push(piece)
    taken += piece.size
  }

  expect given + reporter.finish() == plain.report(asked, run)
}

test "the report is the plain one for numbers of any size" (
  asked: Criteria,
  samples: List<Sample>,
) {
  run = samples.sorted_by(sample => sample.distance)
  expect report(asked, run) == plain.report(asked, run)
}

test "the decoded run has the same entries, and each peak is within tolerance" (seed: Int) {
  var rng = random.new(seed)
  asked = plain.random_criteria(edit rng)
  run = plain.random_run(edit rng, rng.below(60))
  profile = Profile { height_tolerance: 3, formulas: asked.formulas }
  measured = report(asked, run)
  decoded = report(asked, trackgeo.decode(trackgeo.encode(profile, run, rng.between(1, 40))))
  expect decoded.size == measured.size
  for i, entry in measured {
    if entry is :defect(was) and decoded[i] is :defect(now) {
      formula = asked.formulas[was.formula]
      expect Defect { ..now, peak: was.peak, peak_at: was.peak_at } == was
      expect (now.peak.sum - was.peak.sum).abs() <= Int(formula.tolerance) * formula.divisor
      expect now.peak.divisor == formula.divisor and now.first <= now.peak_at <= now.last
    } else {
      expect decoded[i] == entry
    }
  }
}
