// Shows that rounding changes nothing in a report but its peaks, and that a report hides no fault.

part of meaning

pub proof fn gaps_survive(criteria: Criteria, measured: [Sample], decoded: [Sample], end: Int) {
  require have_same_markers(measured, decoded)
  claim gaps(criteria, decoded, end) == gaps(criteria, measured, end)
}

pub proof fn defects_survive(
  criteria: Criteria,
  check: Check,
  measured: [Sample],
  decoded: [Sample],
  end: Int,
) {
  require check.formula < criteria.formulas.size

  spec formula = criteria.formulas[check.formula]
  spec was = defects(criteria, check, measured, end)

  require have_same_markers(measured, decoded), geometry.keeps_formula(formula, measured, decoded)

  claim latest_fault(criteria, check, decoded, end) == latest_fault(criteria, check, measured, end)
  claim every extent in was { extent.divisor == formula.divisor }
  claim are_alike(was, defects(criteria, check, decoded, end), formula.tolerance)

  if end > 0 {
    defects_survive(criteria, check, measured, decoded, end - 1)
    fault_survives(criteria, check, measured, decoded, end - 1)
    if latest_fault(criteria, check, measured, end - 1) is some(before) {
      prove joins(criteria, decoded, before, end - 1) == joins(criteria, measured, before, end - 1)
    }
  }
}

proof fn fault_survives(
  criteria: Criteria,
  check: Check,
  measured: [Sample],
  decoded: [Sample],
  place: Int,
) {
  require check.formula < criteria.formulas.size

  spec formula = criteria.formulas[check.formula]

  require have_same_markers(measured, decoded), geometry.keeps_formula(formula, measured, decoded)

  spec allowed = formula.tolerance * formula.divisor
  claim match fault_at(criteria, check, measured, place) {
    some(was) =>
      fault_at(criteria, check, decoded, place) is some(now) and -allowed <= now - was <= allowed
    none => fault_at(criteria, check, decoded, place) is none
  }
}

pub spec fn have_same_markers(one: [Sample], other: [Sample]) -> Bool {
  one.size == other.size and every i in 0..one.size { one[i].distance == other[i].distance }
}

// Whether one of these defects covers the marker, with a peak that's at least as bad as the sum.
pub spec fn is_covered(extents: [Extent], limit: Limit, marker: Int, sum: Int) -> Bool {
  any i in 0..extents.size { extents[i].covers(limit, marker, sum) }
}

pub spec fn Extent.covers(self, limit: Limit, marker: Int, sum: Int) -> Bool {
  @first <= marker <= @last and if limit is :above(_) { sum <= @sum } else { sum >= @sum }
}

// Bad track never passes for good, or for better than it is.
pub proof fn no_fault_is_hidden(
  criteria: Criteria,
  check: Check,
  run: [Sample],
  place: Int,
  end: Int,
) {
  require is_in_order(run), place < end
  claim if fault_at(criteria, check, run, place) is some(sum) {
    is_covered(defects(criteria, check, run, end), check.limit, run[place].distance, sum)
  }

  defects_lie_behind(criteria, check, run, end - 1)
  if 0 <= place < end - 1 { no_fault_is_hidden(criteria, check, run, place, end - 1) }
}

proof fn defects_lie_behind(criteria: Criteria, check: Check, run: [Sample], end: Int) {
  require is_in_order(run)
  claim every extent in defects(criteria, check, run, end) {
    extent.first <= extent.peak_at <= extent.last
      and if 0 <= end < run.size { extent.last <= run[end].distance }
  }

  if end > 0 { defects_lie_behind(criteria, check, run, end - 1) }
}
