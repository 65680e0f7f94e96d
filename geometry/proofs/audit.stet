// Shows that checking each block with the span before it is the same as checking the whole run.

part of audit

// Whether the formula can't read both a sample before `cut` and one from `end` on.
spec fn is_bridged(formula: Formula, cut: Int, end: Int) -> Bool {
  cut == 0 or cut + formula.behind() + formula.ahead() <= end
}

proof fn only_the_end_matters(
  profile: Profile,
  a: [Sample],
  b: [Sample],
  more_a: [Sample],
  more_b: [Sample],
  cut: Int,
) {
  require stands_in(profile, a, b), 0 <= cut <= a.size
  require every formula in profile.formulas { is_bridged(formula, cut, a.size) }
  claim stands_in(profile, a + more_a, b + more_b)
    == stands_in(profile, (a + more_a)[cut..], (b + more_b)[cut..])

  if more_a.size == more_b.size {
    prove every formula in profile.formulas {
      keeps_formula(formula, a + more_a, b + more_b)
        == keeps_formula(formula, (a + more_a)[cut..], (b + more_b)[cut..])
    } by {
      formula_splits(formula, a, b, more_a, more_b, cut)
    }
  }
}

proof fn formula_splits(
  formula: Formula,
  a: [Sample],
  b: [Sample],
  more_a: [Sample],
  more_b: [Sample],
  cut: Int,
) {
  require a.size == b.size, more_a.size == more_b.size, 0 <= cut <= a.size
  require keeps_formula(formula, a, b), is_bridged(formula, cut, a.size)
  claim keeps_formula(formula, a + more_a, b + more_b)
    == keeps_formula(formula, (a + more_a)[cut..], (b + more_b)[cut..])

  spec all_a = a + more_a
  spec all_b = b + more_b
  if keeps_formula(formula, all_a, all_b) { part_keeps(formula, all_a, all_b, cut) }
  if keeps_formula(formula, all_a[cut..], all_b[cut..]) {
    whole_keeps(formula, all_a, all_b, cut, a.size)
  }
}

proof fn part_keeps(formula: Formula, a: [Sample], b: [Sample], cut: Int) {
  require a.size == b.size, 0 <= cut <= a.size, keeps_formula(formula, a, b)
  claim keeps_formula(formula, a[cut..], b[cut..])

  prove every place in 0..a.size - cut {
    if is_judged(formula, a.size - cut, place) {
      is_judged(formula, a.size, place + cut)
        and meaning.is_faithful(
          formula,
          total(formula.terms, a[cut..], place),
          total(formula.terms, b[cut..], place),
        )
    }
  } by {
    same_total(formula, a, cut, a.size, place)
    same_total(formula, b, cut, a.size, place)
  }
}

proof fn whole_keeps(formula: Formula, a: [Sample], b: [Sample], cut: Int, end: Int) {
  require a.size == b.size, 0 <= cut <= end <= a.size, is_bridged(formula, cut, end)
  require keeps_formula(formula, a[0..end], b[0..end]), keeps_formula(formula, a[cut..], b[cut..])
  claim keeps_formula(formula, a, b)

  prove every place in 0..a.size {
    if is_judged(formula, a.size, place) {
      meaning.is_faithful(formula, total(formula.terms, a, place), total(formula.terms, b, place))
    }
  } by {
    // Each place was covered either by the earlier checks or by the latest one.
    prove if is_judged(formula, a.size, place) {
      is_judged(formula, end, place) or is_judged(formula, a.size - cut, place - cut)
    }

    same_total(formula, a, 0, end, place)
    same_total(formula, b, 0, end, place)
    same_total(formula, a, cut, a.size, place - cut)
    same_total(formula, b, cut, a.size, place - cut)
  }
}

// A formula has the same total in any stretch that holds all that it reads.
proof fn same_total(formula: Formula, run: [Sample], from: Int, to: Int, place: Int) {
  require 0 <= from <= to <= run.size
  claim if is_judged(formula, to - from, place) {
    total(formula.terms, run[from..to], place) == total(formula.terms, run, from + place)
  }
}
