// Judges a decoded run by the words of the spec. It uses none of the package's own arithmetic.

import trackgeo { Formula, Profile, Sample }

// The formula's value times its divisor, or none if it reads past an end of the run.
pub fn scaled_value(formula: Formula, run: [Sample], place: Int) -> i128? {
  var total: i128 = 0
  for term in formula.terms {
    sample = try run.get(place + term.offset)
    total += i128(term.weight) * i128(if term.rail is :left { sample.left } else { sample.right })
  }

  total
}

pub fn exceeded(formula: Formula, scaled: i128) -> List<Bool> {
  formula.limits.map(limit => match limit {
    :above(level) => scaled > i128(level) * formula.divisor
    :below(level) => scaled < i128(level) * formula.divisor
  })
}

pub fn first_fault(profile: Profile, original: [Sample], decoded: [Sample]) -> Text? {
  if decoded.size != original.size { return "{decoded.size} samples came back" }
  for place, before in original {
    after = decoded[place]
    if after.distance != before.distance { return "marker {place} moved" }
    error = max((Int(after.left) - before.left).abs(), (Int(after.right) - before.right).abs())
    if error > profile.height_tolerance { return "height {place} is off by {error}" }

    for formula in profile.formulas {
      was = scaled_value(formula, original, place) else continue
      now = scaled_value(formula, decoded, place) else panic("the runs are the same size")
      if max(now - was, was - now) > i128(formula.tolerance) * formula.divisor {
        return "{formula.name} is off at {place}"
      }

      if exceeded(formula, now) != exceeded(formula, was) {
        return "{formula.name} crossed a limit at {place}"
      }
    }
  }

  none
}
