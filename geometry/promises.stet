// What rounding may do to a run, and the check that a rounded stretch has done no more than that.

import ./formulas { Formula, Heights, Sample, Sum }

// What a team needs from its decoded runs.
pub data Profile { height_tolerance: u32, formulas: List<Formula> = [] }

// The most samples that lie between the first and the last that any one formula reads.
pub fn span(profile: Profile) -> Size {
  var widest: Size = 0
  for formula in profile.formulas { widest = max(widest, formula.behind() + formula.ahead()) }
  widest
}

// The least and the most that rounding may add to a formula's sum at one place.
pub data Leeway { least: Int, most: Int }

// Returns the changes that keep a sum within its tolerance, and on the same side of every limit.
pub fn leeway(formula: Formula, sum: Sum) -> Leeway {
  // Leaving the samples exact is always allowed, which is what the search falls back on.
  claim result.least <= 0 <= result.most

  allowed = Int(formula.tolerance) * formula.divisor
  var least = -allowed, most = allowed
  for limit in formula.limits {
    // The limit is crossed between a change of `edge` and a change of `edge + 1`.
    edge = match limit {
      :above(level) => Int(level) * formula.divisor - sum
      :below(level) => Int(level) * formula.divisor - sum - 1
    }

    if edge >= 0 { most = min(most, edge) } else { least = max(least, edge + 1) }
  }

  Leeway { least, most }
}

// Says whether `decoded` may stand in for `measured`. It doesn't use `leeway`, so that a mistake
// there can't get past it.
pub fn are_kept(profile: Profile, measured: [Sample], decoded: [Sample]) -> Bool {
  if not are_close(measured, decoded, profile.height_tolerance) { return false }
  original = Heights.of(measured)
  rounded = Heights.of(decoded)
  profile.formulas.all(formula => is_kept(formula, original, rounded))
}

fn are_close(measured: [Sample], decoded: [Sample], tolerance: u32) -> Bool {
  if decoded.size != measured.size { return false }
  for i, was in measured {
    now = decoded[i]
    error = max((Int(now.left) - was.left).abs(), (Int(now.right) - was.right).abs())
    if now.distance != was.distance or error > tolerance { return false }
  }

  true
}

simd fn is_kept(formula: Formula, original: Heights, rounded: Heights) -> Bool {
  require original.count() == rounded.count()

  before = formulas.sums_along(formula, original)
  after = formulas.sums_along(formula, rounded)
  allowed = Int(formula.tolerance) * formula.divisor
  for i in 0..before.size {
    if (after[i] - before[i]).abs() > allowed { return false }
  }

  for limit in formula.limits {
    for i in 0..before.size {
      was_exceeded = limit.is_exceeded(before[i], formula.divisor)
      if limit.is_exceeded(after[i], formula.divisor) != was_exceeded { return false }
    }
  }

  true
}
