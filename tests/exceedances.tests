import random
import trackgeo { Exceedance }
import ./judge
import ./plain_report as plain

test "each exceedance is listed once, in the order of places and then of limits" (seed: Int) {
  var rng = random.new(seed)
  run = plain.random_run(edit rng, rng.below(20))
  for formula in plain.random_criteria(edit rng).formulas {
    var expected = List<Exceedance>()
    for index, sample in run {
      value = judge.scaled_value(formula, run, index) else continue
      for rank, limit in formula.limits {
        if judge.exceeded(formula, value)[rank] {
          expected.push_unique(Exceedance { index, distance: sample.distance, limit })
        }
      }
    }

    expect trackgeo.exceedances(formula, run) == expected
  }
}
