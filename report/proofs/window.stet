// Ties a window that has only moved on to the run that it's in.

part of window

// The first sample after the latest gap, or else the run's first.
pub spec fn section_of(criteria: Criteria, run: [Sample], at: Int) -> Int {
  claim 0 <= result <= max(at, 0)
  claim result == 0 or meaning.follows_gap(criteria, run, result)
  claim every later in result + 1..=at { not meaning.follows_gap(criteria, run, later) }

  if at <= 0 { return 0 }
  if meaning.follows_gap(criteria, run, at) { at } else { section_of(criteria, run, at - 1) }
}

pub spec fn Place.is_at(self, criteria: Criteria, run: [Sample], at: Int) -> Bool {
  0 <= at < run.size
    and @index == at
    and @sample == run[at]
    and @section == section_of(criteria, run, at)
}

// Whether it holds the samples around the run's place `at`.
pub spec fn Window.is_at(self, criteria: Criteria, run: [Sample], at: Int) -> Bool {
  opaque

  @longest_step == criteria.longest_step
    and @at == min(at, @behind + 1)
    and criteria.formulas.all(formula => @covers(formula))
    and every i in 0..@places.size { @places[i].is_at(criteria, run, at - @at + i) }
}

spec fn Window.covers(self, formula: Formula) -> Bool {
  every term in formula.terms { -@behind <= term.offset <= @ahead }
}

// Whether it also holds all that can be read there.
pub spec fn Window.can_judge(self, criteria: Criteria, run: [Sample], at: Int) -> Bool {
  @is_at(criteria, run, at)
    and @count_left() > 0
    and (@count_left() > @ahead or at + @count_left() == run.size)
}

// Whether this is the formula's sum at a place, or is none because it isn't judged there.
pub spec fn is_verdict(
  judged: Sum?,
  criteria: Criteria,
  formula: Formula,
  run: [Sample],
  at: Int,
) -> Bool {
  opaque

  (judged is not none) == meaning.is_judged(criteria, formula, run, at)
    and if judged is some(sum) { sum == geometry.total(formula.terms, run, at) }
}

spec fn Window.can_read(self, term: Term) -> Bool {
  @at < @places.size
    and 0 <= @at + term.offset < @places.size
    and @places[@at + term.offset].section == @places[@at].section
}

spec fn Window.height(self, term: Term) -> Int {
  place = @places.get(@at + term.offset) else return 0
  if term.rail is :left { place.sample.left } else { place.sample.right }
}

spec fn Window.total(self, terms: [Term]) -> Int { terms.sum(term => term.weight * @height(term)) }

// The same as `is_verdict`, going by what the window holds.
pub spec fn Window.gives(self, formula: Formula, judged: Sum?) -> Bool {
  opaque

  (judged is not none) == (@at < @places.size and formula.terms.all(term => @can_read(term)))
    and if judged is some(sum) { sum == @total(formula.terms) }
}

pub proof fn judges_rightly(
  window: Window,
  criteria: Criteria,
  run: [Sample],
  at: Int,
  formula: Formula,
  judged: Sum?,
) {
  require window.can_judge(criteria, run, at), criteria.formulas.has(formula)
  require window.gives(formula, judged)
  claim is_verdict(judged, criteria, formula, run, at)
}

pub proof fn knows_its_place(window: Window, criteria: Criteria, run: [Sample], at: Int) {
  require window.can_judge(criteria, run, at)
  claim window.here() is some(place)
    and place.is_at(criteria, run, at)
    and match window.previous() {
      some(previous) => previous.is_at(criteria, run, at - 1)
        and (previous.section != place.section) == meaning.follows_gap(criteria, run, at)
      none => at == 0
    }
}
