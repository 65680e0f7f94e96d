// Turns a run's places into entries, one place at a time.
//
// Every limit has the same joining distance, so a defect never ends before one whose last place is
// earlier. That's why no entry has to be held back for the sake of their order.

import ../geometry/formulas { Divisor, Limit, Sum }
import ./criteria { Criteria, Length, is_within }
import ./entries { Defect, Entry, Gap, Value }
import ./window { Place, Window, add_counts }

// As much of a defect as has been seen.
data Group { first: Place, last: Place, places: Int, peak: Sum, peak_at: Int }

// Follows one limit of one formula.
data Tracker { formula: Size, divisor: Divisor, limit: Limit, open: Group? = none }

pub type Grouper { criteria: Criteria, trackers: List<Tracker> }
  claim every tracker in @trackers { tracker.formula < @criteria.formulas.size }

pub fn Grouper.new(take criteria: Criteria) -> Grouper {
  var trackers = List<Tracker>()
  for position, formula in criteria.formulas {
    for limit in Set.of(formula.limits) {
      trackers.push(Tracker { formula: position, divisor: formula.divisor, limit })
    }
  }

  Grouper { criteria, trackers }
}

// Judges the window's place, and adds the entries that are now known to be whole.
pub fn Grouper.add_later(edit self, window: Window, edit out: List<Entry>) {
  place = window.here() else return
  sums = @criteria.formulas.map(formula => window.sum(formula))
  var ended = List<Ended>()
  for edit tracker in @trackers {
    tracker.add_later(place, sums[tracker.formula], @criteria.joining_distance, edit ended)
  }

  add_in_order(ended, edit out)
  if window.previous() is some(previous) and previous.section != place.section {
    out.push(:gap(Gap { first: previous.sample.distance, last: place.sample.distance }))
  }
}

// Judges a place that's before all the others so far, for just the defects that are open. Returns
// whether one that's earlier still could join any of them.
pub fn Grouper.add_earlier(edit self, window: Window) -> Bool {
  place = window.here() else return false
  sums = @criteria.formulas.map(formula => window.sum(formula))
  var could_grow = false
  for edit tracker in @trackers {
    if tracker.add_earlier(place, sums[tracker.formula], @criteria.joining_distance) {
      could_grow = true
    }
  }

  could_grow
}

pub fn Grouper.has_open_defect(self, begun_by: Int = Int.max_value()) -> Bool {
  @trackers.any(tracker => tracker.open is some(open) and open.first.sample.distance <= begun_by)
}

// Adds the defects that are still open at the end of the run.
pub fn Grouper.finish(edit self, edit out: List<Entry>) {
  var ended = List<Ended>()
  for edit tracker in @trackers { tracker.close(edit ended) }
  add_in_order(ended, edit out)
}

data Ended { last_index: Int, defect: Defect }

fn add_in_order(take ended: List<Ended>, edit out: List<Entry>) {
  // The sort is stable, so ties stay in the order of the formulas and their limits.
  ended.sort_by(each => each.last_index)
  for each in ended { out.push(:defect(each.defect)) }
}

fn is_near(earlier: Place, later: Place, joining_distance: Length) -> Bool {
  earlier.section == later.section
    and is_within(joining_distance, earlier.sample.distance, later.sample.distance)
}

// Says whether two places that exceed a limit are in one defect.
pub fn joins(earlier: Place, later: Place, joining_distance: Length) -> Bool {
  is_near(earlier, later, joining_distance)
    or (earlier.section == later.section and is_within(1, earlier.index, later.index))
}

fn Tracker.add_later(
  edit self,
  place: Place,
  judged: Sum?,
  joining_distance: Length,
  edit ended: List<Ended>,
) {
  found = @group_at(place, judged)
  if @open is some(open) {
    if found is some(next) and joins(open.last, place, joining_distance) {
      @open = @joined(open, next)
      return
    }

    if is_near(open.last, place, joining_distance) { return }
    @close(edit ended)
  }

  @open = found
}

fn Tracker.add_earlier(edit self, place: Place, judged: Sum?, joining_distance: Length) -> Bool {
  open = @open else return false
  if @group_at(place, judged) is some(found) and joins(place, open.first, joining_distance) {
    @open = @joined(found, open)
    return true
  }

  is_near(place, open.first, joining_distance)
}

// A group of just this place, if the formula is judged there and exceeds the limit.
fn Tracker.group_at(self, place: Place, judged: Sum?) -> Group? {
  sum = try judged
  if not @limit.is_exceeded(sum, @divisor) { return none }
  Group { first: place, last: place, places: 1, peak: sum, peak_at: place.sample.distance }
}

fn Tracker.joined(self, earlier: Group, later: Group) -> Group {
  is_later_worse = match @limit {
    :above(_) => later.peak > earlier.peak
    :below(_) => later.peak < earlier.peak
  }

  worst = if is_later_worse { later } else { earlier }
  places = add_counts(earlier.places, later.places)
  Group { ..worst, first: earlier.first, last: later.last, places }
}

fn Tracker.close(edit self, edit ended: List<Ended>) {
  group = @open.take() else return
  defect = Defect {
    formula: @formula,
    limit: @limit,
    first: group.first.sample.distance,
    last: group.last.sample.distance,
    places: group.places,
    peak: Value { sum: group.peak, divisor: @divisor },
    peak_at: group.peak_at,
  }

  ended.push(Ended { last_index: group.last.index, defect })
}
