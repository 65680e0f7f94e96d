// Shows that rounding changes nothing in a report but its peaks.

part of meaning

pub proof fn gaps_survive(criteria: Criteria, measured: [Sample], decoded: [Sample], end: Int) {
  require have_same_markers(measured, decoded)
  claim gaps(criteria, decoded, end) == gaps(criteria, measured, end)
}

pub proof fn defects_survive(
  criteria: Criteria,
  check: Check,
  measured: [Sample],
  decoded: [Sample],
  end: Int,
) {
  require check.formula < criteria.formulas.size

  spec formula = criteria.formulas[check.formula]
  spec was = defects(criteria, check, measured, end)

  require have_same_markers(measured, decoded), geometry.keeps_formula(formula, measured, decoded)

  claim latest_fault(criteria, check, decoded, end) == latest_fault(criteria, check, measured, end)
  claim every extent in was { extent.divisor == formula.divisor }
  claim are_alike(was, defects(criteria, check, decoded, end), formula.tolerance)

  if end > 0 {
    defects_survive(criteria, check, measured, decoded, end - 1)
    fault_survives(criteria, check, measured, decoded, end - 1)
    if latest_fault(criteria, check, measured, end - 1) is some(before) {
      prove joins(criteria, decoded, before, end - 1) == joins(criteria, measured, before, end - 1)
    }
  }
}

proof fn fault_survives(
  criteria: Criteria,
  check: Check,
  measured: [Sample],
  decoded: [Sample],
  place: Int,
) {
  require check.formula < criteria.formulas.size

  spec formula = criteria.formulas[check.formula]

  require have_same_markers(measured, decoded), geometry.keeps_formula(formula, measured, decoded)

  spec allowed = formula.tolerance * formula.divisor
  claim match fault_at(criteria, check, measured, place) {
    some(was) =>
      fault_at(criteria, check, decoded, place) is some(now) and -allowed <= now - was <= allowed
    none => fault_at(criteria, check, decoded, place) is none
  }

  prove every at: Int {
    follows_gap(criteria, decoded, at) == follows_gap(criteria, measured, at)
  }

  prove is_judged(criteria, formula, decoded, place)
    == is_judged(criteria, formula, measured, place)
}

pub spec fn have_same_markers(one: [Sample], other: [Sample]) -> Bool {
  one.size == other.size and every i in 0..one.size { one[i].distance == other[i].distance }
}
