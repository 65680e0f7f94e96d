// Turns a run's places into entries, one place at a time.
//
// Every limit has the same joining distance, so a defect never ends before one whose last place is
// earlier. That's why no entry has to be held back for the sake of their order.

import ../geometry/formulas { Divisor, Formula, Limit, Sample, Sum }
import ../geometry/meaning as geometry { is_in_order }
import ./criteria { Criteria, Length, is_within }
import ./entries { Defect, Entry, Gap, Value }
import ./meaning { Check, Extent, listed_defects }
import ./window { Place, Window, add_counts, is_verdict, judges_rightly, knows_its_place }

part proofs/grouper

// As much of a defect as has been seen.
data Group { first: Place, last: Place, places: Int, peak: Sum, peak_at: Int }

// Follows one limit of one formula.
data Tracker { formula: Size, divisor: Divisor, limit: Limit, open: Group? = none }

pub type Grouper {
  pub readonly criteria: Criteria,
  trackers: List<Tracker>,

  // All the entries that it has returned.
  pub readonly given: ProofOnly<List<Entry>> = proof_only([]),
}
  claim every tracker in @trackers { tracker.formula < @criteria.formulas.size }

pub fn Grouper.new(take criteria: Criteria) -> Grouper {
  claim result.criteria == old criteria and result.given == []
  claim every run: List<Sample> { result.has_reached(run, 0) }

  var trackers = List<Tracker>()
  for position, formula in criteria.formulas {
    invariant trackers.all(
      tracker => tracker.is_for(criteria) and tracker.formula < position and tracker.open is none
    )
    invariant are_distinct(trackers)
    invariant every earlier in 0..position {
      every limit in criteria.formulas[earlier].limits { is_tracked(trackers, earlier, limit) }
    }

    trackers += trackers_for(position, formula)
  }

  Grouper { criteria, trackers }
}

fn trackers_for(position: Size, formula: Formula) -> List<Tracker> {
  claim are_distinct(result)
  claim every limit in formula.limits { is_tracked(result, position, limit) }
  claim every tracker in result {
    formula.limits.has(tracker.limit)
      and tracker == Tracker { formula: position, divisor: formula.divisor, limit: tracker.limit }
  }

  limits = formulas.distinct_limits(formula)
  limits.map(limit => Tracker { formula: position, divisor: formula.divisor, limit })
}

// Judges the window's place, and returns the entries that are now known to be whole.
pub fn Grouper.add_later(edit self, window: Window) -> List<Entry> {
  claim @criteria == old @criteria and @given == old @given + result
  claim every run: List<Sample>, at: Int {
    if is_in_order(run)
        and window.can_judge(@criteria, run, at)
        and (old self).has_reached(run, at) {
      @has_reached(run, at + 1)
    }
  }

  place = window.here() else return []
  sums = @criteria.formulas.map(formula => window.sum(formula))
  var ended = List<Ended>()
  spec before = @trackers
  spec var each: List<Ended?> = []
  for done in 0..@trackers.size {
    invariant are_their_own(before[..done], each) and ended == present(each)
    invariant have_stepped(before, @trackers, @criteria, place, sums, each)
    invariant every i in done..before.size { @trackers[i] == before[i] }

    edit tracker = @trackers[done]
    closed = tracker.add_later(place, sums[tracker.formula], @criteria)
    if closed is some(found) { ended.push(found) }
    spec each = each + [closed]
  }

  var ready = in_order(ended)
  proof gathers(before, each, ready)
  spec defects = ready
  if window.previous() is some(previous) and previous.section != place.section {
    ready.push(:gap(Gap { first: previous.sample.distance, last: place.sample.distance }))
  }

  // The rest is proof: a gap adds no defect, so each tracker's step carries over to the report.
  prove every check: Check {
    listed_defects(ready, check) == listed_defects(defects, check)
  }

  prove if are_distinct(before) { are_gathered(before, each, ready) }
  @given = proof_only(@given + ready)
  prove every run: List<Sample>, at: Int {
    if is_in_order(run)
        and window.can_judge(@criteria, run, at)
        and (old self).has_reached(run, at) {
      @has_reached(run, at + 1)
    }
  } by {
    if is_in_order(run)
        and window.can_judge(@criteria, run, at)
        and (old self).has_reached(run, at) {
      knows_its_place(window, @criteria, run, at)
      prove every i in 0..sums.size {
        is_verdict(sums[i], @criteria, @criteria.formulas[i], run, at)
      } by {
        judges_rightly(window, @criteria, run, at, @criteria.formulas[i], sums[i])
      }

      all_move_on(before, @trackers, @criteria, run, place, sums, each, old @given, ready)
      prove meaning.listed_gaps(@given) == meaning.gaps(@criteria, run, at + 1)
    }
  }

  ready
}

// Judges a place that's before all the others so far, for just the defects that are open. Returns
// whether one that's earlier still could join any of them.
pub fn Grouper.add_earlier(edit self, window: Window) -> Bool {
  place = window.here() else return false
  sums = @criteria.formulas.map(formula => window.sum(formula))
  var could_grow = false
  for edit tracker in @trackers {
    if tracker.add_earlier(place, sums[tracker.formula], @criteria.joining_distance) {
      could_grow = true
    }
  }

  could_grow
}

pub fn Grouper.has_open_defect(self, begun_by: Int = Int.max_value()) -> Bool {
  @trackers.any(tracker => tracker.open is some(open) and open.first.sample.distance <= begun_by)
}

// Returns the defects that are still open at the end of the run.
pub fn Grouper.last_entries(self) -> List<Entry> {
  claim every run: List<Sample> {
    if @has_reached(run, run.size) { meaning.is_report(@given + result, @criteria, run) }
  } by {
    spec each = @trackers.map(tracker => tracker.ended())
    prove present(each) == @trackers.filter_map(tracker => tracker.ended())
    if @has_reached(run, run.size) { all_end(@trackers, @criteria, run, each, @given, result) }
  }

  in_order(@trackers.filter_map(tracker => tracker.ended()))
}

data Ended { last_index: Int, defect: Defect }

fn in_order(take ended: List<Ended>) -> List<Entry> {
  claim meaning.listed_gaps(result) == []
  claim is_permutation(result, as_entries(old ended))

  // The sort is stable, so ties stay in the order of the formulas and their limits.
  ended.sort_by_int(each => each.last_index)
  ended.map(each => Entry.defect(each.defect))
}

fn is_near(earlier: Place, later: Place, joining_distance: Length) -> Bool {
  earlier.section == later.section
    and is_within(joining_distance, earlier.sample.distance, later.sample.distance)
}

// Says whether two places that exceed a limit are in one defect.
pub fn joins(earlier: Place, later: Place, joining_distance: Length) -> Bool {
  is_near(earlier, later, joining_distance)
    or (earlier.section == later.section and is_within(1, earlier.index, later.index))
}

// Returns the defect that was open, if nothing more can join it.
fn Tracker.add_later(edit self, place: Place, judged: Sum?, criteria: Criteria) -> Ended? {
  claim self == Tracker { ..old self, open: @open }
  claim result is none or result == (old self).ended()
  claim (old self).leads_to(self, criteria, place, judged, as_extents(result, @check())) by {
    prove every run: List<Sample>, given: List<Extent> {
      if (old self).is_ready(criteria, run, place, judged, given) {
        @has_reached(criteria, run, place.index + 1, given + as_extents(result, @check()))
      }
    } by {
      if (old self).is_ready(criteria, run, place, judged, given) {
        if old @open is some(was) { nearness_lasts(criteria, run, was.last, place) }
        prove meaning.fault_at(criteria, @check(), run, place.index)
          == @group_at(place, judged)?.peak
      }
    }
  }

  found = @group_at(place, judged)
  if @open is some(open) {
    if found is some(next) and joins(open.last, place, criteria.joining_distance) {
      @open = @joined(open, next)
      return none
    }

    if is_near(open.last, place, criteria.joining_distance) { return none }
  }

  ended = @ended()
  @open = found
  ended
}

fn Tracker.add_earlier(edit self, place: Place, judged: Sum?, joining_distance: Length) -> Bool {
  open = @open else return false
  if @group_at(place, judged) is some(found) and joins(place, open.first, joining_distance) {
    @open = @joined(found, open)
    return true
  }

  is_near(place, open.first, joining_distance)
}

// A group of just this place, if the formula is judged there and exceeds the limit.
fn Tracker.group_at(self, place: Place, judged: Sum?) -> Group? {
  sum = try judged
  if not @limit.is_exceeded(sum, @divisor) { return none }
  Group { first: place, last: place, places: 1, peak: sum, peak_at: place.sample.distance }
}

fn Tracker.joined(self, earlier: Group, later: Group) -> Group {
  is_later_worse = match @limit {
    :above(_) => later.peak > earlier.peak
    :below(_) => later.peak < earlier.peak
  }

  worst = if is_later_worse { later } else { earlier }
  places = add_counts(earlier.places, later.places)
  Group { ..worst, first: earlier.first, last: later.last, places }
}

// The open defect, if it were to end now.
fn Tracker.ended(self) -> Ended? {
  group = try @open
  defect = Defect {
    formula: @formula,
    limit: @limit,
    first: group.first.sample.distance,
    last: group.last.sample.distance,
    places: group.places,
    peak: Value { sum: group.peak, divisor: @divisor },
    peak_at: group.peak_at,
  }

  Ended { last_index: group.last.index, defect }
}
