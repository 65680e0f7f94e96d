// What the promises mean, in exact arithmetic. Only claims use this, and it calls none of the code.

import ./formulas { Formula, Limit, Rail, Sample, Term }
import ./promises { Profile }

// Whether no marker goes back.
pub spec fn is_in_order(samples: [Sample]) -> Bool {
  every i in 0..samples.size {
    every j in 0..i { samples[j].distance <= samples[i].distance }
  }
}

// Whether the place and all that the formula reads there are in a run of this size.
pub spec fn is_judged(formula: Formula, size: Int, place: Int) -> Bool {
  0 <= place < size and every term in formula.terms { 0 <= place + term.offset < size }
}

pub spec fn height(run: [Sample], rail: Rail, at: Int) -> Int {
  sample = run.get(at) else return 0
  if rail is :left { sample.left } else { sample.right }
}

pub spec fn cross_level(run: [Sample], at: Int) -> Int {
  height(run, :left, at) - height(run, :right, at)
}

// A formula's value at a place is this total over its divisor.
pub spec fn total(terms: [Term], run: [Sample], place: Int) -> Int {
  terms.sum(term => term.weight * height(run, term.rail, place + term.offset))
}

pub spec fn exceeds(formula: Formula, sum: Int, limit: Limit) -> Bool {
  match limit {
    :above(level) => sum > level * formula.divisor
    :below(level) => sum < level * formula.divisor
  }
}

// Whether a sum is within the formula's tolerance of what it was, and exceeds the same limits.
pub spec fn is_faithful(formula: Formula, was: Int, now: Int) -> Bool {
  -formula.tolerance * formula.divisor <= now - was <= formula.tolerance * formula.divisor
    and every limit in formula.limits {
      exceeds(formula, now, limit) == exceeds(formula, was, limit)
    }
}

pub spec fn keeps_formula(formula: Formula, measured: [Sample], decoded: [Sample]) -> Bool {
  every place in 0..measured.size {
    if is_judged(formula, measured.size, place) {
      is_faithful(
        formula,
        total(formula.terms, measured, place),
        total(formula.terms, decoded, place),
      )
    }
  }
}

pub spec fn keeps_samples(tolerance: Int, measured: [Sample], decoded: [Sample]) -> Bool {
  decoded.size == measured.size and every i in 0..measured.size {
    decoded[i].distance == measured[i].distance
      and -tolerance <= decoded[i].left - measured[i].left <= tolerance
      and -tolerance <= decoded[i].right - measured[i].right <= tolerance
  }
}

// Whether the decoded run keeps every promise.
pub spec fn stands_in(profile: Profile, measured: [Sample], decoded: [Sample]) -> Bool {
  keeps_samples(profile.height_tolerance, measured, decoded)
    and every formula in profile.formulas { keeps_formula(formula, measured, decoded) }
}
