// What a report means, in exact arithmetic. Only claims use this, and it calls none of the code.

import ../geometry/formulas { Formula, Limit, Sample }
import ../geometry/meaning as geometry { is_in_order }
import ./criteria { Criteria }
import ./entries { Entry, Gap }

part proofs/meaning

// Whether there's a gap between this sample and the one before it.
pub spec fn follows_gap(criteria: Criteria, run: [Sample], at: Int) -> Bool {
  0 < at < run.size and run[at].distance - run[at - 1].distance > criteria.longest_step
}

pub spec fn is_unbroken(criteria: Criteria, run: [Sample], one: Int, other: Int) -> Bool {
  every at in min(one, other) + 1..=max(one, other) { not follows_gap(criteria, run, at) }
}

// The gaps among the samples before `end`.
pub spec fn gaps(criteria: Criteria, run: [Sample], end: Int) -> List<Gap> {
  if end <= 0 { return [] }
  earlier = gaps(criteria, run, end - 1)
  if not follows_gap(criteria, run, end - 1) { return earlier }
  earlier + [Gap { first: run[end - 2].distance, last: run[end - 1].distance }]
}

pub spec fn is_judged(criteria: Criteria, formula: Formula, run: [Sample], place: Int) -> Bool {
  geometry.is_judged(formula, run.size, place)
    and every term in formula.terms { is_unbroken(criteria, run, place, place + term.offset) }
}

// A limit, and the position of a formula that may or may not have it.
pub data Check { formula: Size, limit: Limit }

// The formula's sum at this place, if it has the limit, is judged there, and exceeds it.
pub spec fn fault_at(criteria: Criteria, check: Check, run: [Sample], place: Int) -> Int? {
  opaque

  claim if result is not none {
    0 <= place < run.size and check.formula < criteria.formulas.size
  }

  formula = try criteria.formulas.get(check.formula)
  sum = geometry.total(formula.terms, run, place)
  is_fault = formula.limits.has(check.limit)
    and is_judged(criteria, formula, run, place)
    and geometry.exceeds(formula, sum, check.limit)
  if is_fault { sum } else { none }
}

// The last place before `end` that has a fault.
pub spec fn latest_fault(criteria: Criteria, check: Check, run: [Sample], end: Int) -> Int? {
  claim if result is some(place) { 0 <= place < min(end, run.size) }

  if end <= 0 { return none }
  if fault_at(criteria, check, run, end - 1) is not none { return end - 1 }
  latest_fault(criteria, check, run, end - 1)
}

pub spec fn joins(criteria: Criteria, run: [Sample], earlier: Int, later: Int) -> Bool {
  0 <= earlier < later < run.size
    and is_unbroken(criteria, run, earlier, later)
    and (later == earlier + 1
      or run[later].distance - run[earlier].distance <= criteria.joining_distance)
}

// What a defect's entry says, apart from its formula and limit. Its peak is `sum` over `divisor`.
pub spec data Extent { first: Int, last: Int, places: Int, sum: Int, divisor: Int, peak_at: Int }

pub spec fn Extent.followed_by(self, later: Extent, limit: Limit) -> Extent {
  is_worse = if limit is :above(_) { later.sum > @sum } else { later.sum < @sum }
  worst = if is_worse { later } else { self }
  Extent { ..worst, first: @first, last: later.last, places: @places + later.places }
}

// The defects that the places before `end` make up.
pub spec fn defects(criteria: Criteria, check: Check, run: [Sample], end: Int) -> List<Extent> {
  claim result.size <= max(end, 0)

  if end <= 0 { return [] }
  place = end - 1
  earlier = defects(criteria, check, run, place)
  sum = fault_at(criteria, check, run, place) else return earlier
  (marker, divisor) = (run[place].distance, criteria.formulas[check.formula].divisor)
  alone = Extent { first: marker, last: marker, places: 1, sum, divisor, peak_at: marker }
  if latest_fault(criteria, check, run, place) is some(before)
      and joins(criteria, run, before, place)
      and earlier.last() is some(latest) {
    return earlier[..earlier.size - 1] + [latest.followed_by(alone, check.limit)]
  }

  earlier + [alone]
}

pub spec fn listed_gaps(listed: [Entry]) -> List<Gap> { listed.flat_map(entry => as_gap(entry)) }

pub spec fn as_gap(entry: Entry) -> List<Gap> {
  if entry is :gap(gap) { [gap] } else { [] }
}

pub spec fn listed_defects(listed: [Entry], check: Check) -> List<Extent> {
  listed.flat_map(entry => as_defect(entry, check))
}

pub spec fn as_defect(entry: Entry, check: Check) -> List<Extent> {
  :defect(found) = entry else return []
  if found.formula != check.formula or found.limit != check.limit { return [] }
  [
    Extent {
      first: found.first,
      last: found.last,
      places: found.places,
      sum: found.peak.sum,
      divisor: found.peak.divisor,
      peak_at: found.peak_at,
    },
  ]
}

// Whether these are just the run's gaps and defects. The gaps have to be in order, and so do each
// limit's defects, but this doesn't say how they're interleaved.
pub spec fn is_report(listed: [Entry], criteria: Criteria, run: [Sample]) -> Bool {
  listed_gaps(listed) == gaps(criteria, run, run.size) and every check: Check {
    listed_defects(listed, check) == defects(criteria, check, run, run.size)
  }
}

// Whether two lists of defects differ only in their peaks, and by no more than the tolerance.
pub spec fn are_alike(measured: [Extent], decoded: [Extent], tolerance: Int) -> Bool {
  decoded.size == measured.size
    and every i in 0..measured.size { is_alike(measured[i], decoded[i], tolerance) }
}

pub spec fn is_alike(was: Extent, now: Extent, tolerance: Int) -> Bool {
  now == Extent { ..was, sum: now.sum, peak_at: now.peak_at }
    and -tolerance * was.divisor <= now.sum - was.sum <= tolerance * was.divisor
}
