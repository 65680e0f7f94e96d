// Moves along a run, and holds just the samples that the formulas read at one place.

import ../geometry/formulas { Formula, Sample, Sum, Term, max_product }
import ../geometry/meaning as geometry
import ./criteria { Criteria, Length, is_within }
import ./meaning

part proofs/window

// `index` counts from the first sample that the window was given. Two places have the same
// `section` just if no gap lies between them.
pub data Place { index: Int, section: Int, sample: Sample }

pub fn add_counts(one: Int, other: Int) -> Int {
  one.checked_add(other) else panic("a report has passed 2^63 samples")
}

pub type Window {
  longest_step: Length,

  // The most samples that any formula reads before its place, and after it.
  behind: Size,
  ahead: Size,
  places: Deque<Place> = Deque(),
  at: Size = 0,  // How many of those are before the current one.
} where at <= places.size
  // However far it goes in either direction, it holds no more than this.
  claim @at <= @behind + 1 and @places.size - @at <= @ahead + 1

pub fn Window.new(criteria: Criteria) -> Window {
  claim result.count_left() == 0 and every run: List<Sample> { result.is_at(criteria, run, 0) }
  claim result.behind == 0 or any formula in criteria.formulas { formula.behind() == result.behind }
  claim result.ahead == 0 or any formula in criteria.formulas { formula.ahead() == result.ahead }

  var behind: Size = 0, ahead: Size = 0
  for formula in criteria.formulas {
    behind = max(behind, formula.behind())
    ahead = max(ahead, formula.ahead())
  }

  Window { longest_step: criteria.longest_step, behind, ahead }
}

// The current place, or none if the window has moved past all that it was given.
pub fn Window.here(self) -> Place? { @places.get(@at) }

pub fn Window.previous(self) -> Place? { @places.get(@at - 1) }

// How many places it holds before the current one, and from that one on.
pub fn Window.count_before(self) -> Int { @at }
pub fn Window.count_left(self) -> Int { @places.size - @at }

// Whether the current place can't be judged yet, unless the run has ended.
pub fn Window.needs_later(self) -> Bool { @places.size - @at <= @ahead }

pub fn Window.add_later(edit self, sample: Sample) {
  proved require @needs_later()
  claim @count_left() == (old self).count_left() + 1
  claim every criteria: Criteria, run: List<Sample>, at: Int {
    if (old self).is_at(criteria, run, at) and run.get(at + (old self).count_left()) == sample {
      @is_at(criteria, run, at)
    }
  }

  var place = Place { index: 0, section: 0, sample }
  if @places.last() is some(last) {
    is_joined = is_within(@longest_step, last.sample.distance, sample.distance)
    place.index = add_counts(last.index, 1)
    place.section = if is_joined { last.section } else { place.index }
  }

  @places.push_back(place)
}

pub fn Window.move_on(edit self) {
  require @here() is not none
  claim @count_left() == (old self).count_left() - 1 and @needs_later()
  claim every criteria: Criteria, run: List<Sample>, at: Int {
    if (old self).is_at(criteria, run, at) { @is_at(criteria, run, at + 1) }
  }

  if @at > @behind { @places.pop_front() } else { @at += 1 }
}

// Whether the previous place couldn't be judged yet, unless the run has no earlier samples.
pub fn Window.needs_earlier(self) -> Bool { @at <= @behind }

pub fn Window.add_earlier(edit self, sample: Sample) {
  proved require @needs_earlier()
  claim @count_before() == (old self).count_before() + 1

  var place = Place { index: 0, section: 0, sample }
  if @places.first() is some(first) {
    is_joined = is_within(@longest_step, sample.distance, first.sample.distance)
    place.index = add_counts(first.index, -1)
    place.section = if is_joined { first.section } else { place.index }
  }

  @places.push_front(place)
  @at += 1
}

pub fn Window.move_back(edit self) {
  require @previous() is not none
  claim @count_before() == (old self).count_before() - 1

  @at -= 1
  if @places.size - @at > @ahead + 1 { @places.pop_back() }
}

// The sum of the formula's terms at the current place, or none if it isn't judged there.
pub fn Window.sum(self, formula: Formula) -> Sum? {
  claim @gives(formula, result)

  section = (try @here()).section
  var sum = 0
  for done, term in formula.terms {
    invariant -done * max_product <= sum <= done * max_product

    place = try @places.get(@at + term.offset)
    if place.section != section { return none }
    height = if term.rail is :left { place.sample.left } else { place.sample.right }
    sum += Int(term.weight) * Int(height)
  }

  sum
}
