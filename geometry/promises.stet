// What rounding may do to a run, and the check that a rounded stretch has done no more than that.

import ./formulas { Formula, Heights, Sample, Sum }
import ./meaning

// What a team needs from its decoded runs.
pub data Profile { height_tolerance: u32, formulas: List<Formula> = [] }

// The most samples that lie between the first and the last that any one formula reads.
pub fn span(profile: Profile) -> Size {
  claim every formula in profile.formulas { formula.behind() + formula.ahead() <= result }
  claim result == 0
    or any formula in profile.formulas { formula.behind() + formula.ahead() == result }

  var widest: Size = 0
  for formula in profile.formulas { widest = max(widest, formula.behind() + formula.ahead()) }
  widest
}

// The least and the most that rounding may add to a formula's sum at one place.
pub data Leeway { least: Int, most: Int }

// Returns the changes that keep a sum within its tolerance, and on the same side of every limit.
pub fn leeway(formula: Formula, sum: Sum) -> Leeway {
  claim every change: Int {
    (result.least <= change <= result.most) == meaning.is_faithful(formula, sum, sum + change)
  }

  // Leaving the samples exact is always allowed, which is what the search falls back on.
  claim result.least <= 0 <= result.most

  allowed = Int(formula.tolerance) * formula.divisor
  var least = -allowed, most = allowed
  for limit in formula.limits {
    // The limit is crossed between a change of `edge` and a change of `edge + 1`.
    edge = match limit {
      :above(level) => Int(level) * formula.divisor - sum
      :below(level) => Int(level) * formula.divisor - sum - 1
    }

    if edge >= 0 { most = min(most, edge) } else { least = max(least, edge + 1) }
  }

  Leeway { least, most }
}

// The same for a sum that isn't known yet. It could turn out to be just on either side of a limit,
// so a formula that has one allows no change.
pub fn blind_leeway(formula: Formula) -> Leeway {
  claim every sum: Int, change: Int {
    if result.least <= change <= result.most { meaning.is_faithful(formula, sum, sum + change) }
  }

  claim result.least <= 0 <= result.most

  allowed = if formula.limits.is_empty() { Int(formula.tolerance) * formula.divisor } else { 0 }
  Leeway { least: -allowed, most: allowed }
}

// Says whether `decoded` may stand in for `measured`. It doesn't use `leeway`, so that a mistake
// there can't get past it.
pub fn are_kept(profile: Profile, measured: [Sample], decoded: [Sample]) -> Bool {
  claim result == meaning.stands_in(profile, measured, decoded)

  if not are_close(measured, decoded, profile.height_tolerance) { return false }
  original = Heights.of(measured)
  rounded = Heights.of(decoded)
  for done, formula in profile.formulas {
    invariant every earlier in profile.formulas[..done] {
      meaning.keeps_formula(earlier, measured, decoded)
    }

    before = formulas.sums_along(formula, original)
    after = formulas.sums_along(formula, rounded)
    if not are_faithful(formula, before, after) { return false }
  }

  true
}

fn are_close(measured: [Sample], decoded: [Sample], tolerance: u32) -> Bool {
  claim result == meaning.keeps_samples(tolerance, measured, decoded)

  if decoded.size != measured.size { return false }
  for i, was in measured {
    now = decoded[i]
    error = max((Int(now.left) - was.left).abs(), (Int(now.right) - was.right).abs())
    if now.distance != was.distance or error > tolerance { return false }
  }

  true
}

simd fn are_faithful(formula: Formula, before: [Int], after: [Int]) -> Bool {
  require before.size == after.size
  proved require formulas.are_within(before + after, (1 << 62) - 1)
  claim result == every i in 0..before.size { meaning.is_faithful(formula, before[i], after[i]) }

  allowed = Int(formula.tolerance) * formula.divisor
  for i in 0..before.size {
    if (after[i] - before[i]).abs() > allowed { return false }
  }

  for limit in formula.limits {
    for i in 0..before.size {
      was_exceeded = limit.is_exceeded(before[i], formula.divisor)
      if limit.is_exceeded(after[i], formula.divisor) != was_exceeded { return false }
    }
  }

  true
}
