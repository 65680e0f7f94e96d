// Ties a grouper that has only moved on to the report of its run.

part of grouper

spec fn Tracker.check(self) -> Check { Check { formula: @formula, limit: @limit } }

// Whether there's just one tracker for each limit of each formula.
spec fn are_trackers_for(criteria: Criteria, trackers: [Tracker]) -> Bool {
  opaque

  trackers.all(tracker => tracker.is_for(criteria))
    and are_distinct(trackers)
    and every position in 0..criteria.formulas.size {
      every limit in criteria.formulas[position].limits { is_tracked(trackers, position, limit) }
    }
}

spec fn are_distinct(trackers: [Tracker]) -> Bool {
  every i in 0..trackers.size {
    every j in 0..i { trackers[j].check() != trackers[i].check() }
  }
}

spec fn is_tracked(trackers: [Tracker], position: Int, limit: Limit) -> Bool {
  any tracker in trackers { tracker.formula == position and tracker.limit == limit }
}

spec fn Tracker.is_for(self, criteria: Criteria) -> Bool {
  @formula < criteria.formulas.size
    and @divisor == criteria.formulas[@formula].divisor
    and criteria.formulas[@formula].limits.has(@limit)
}

spec fn Tracker.open_defects(self) -> List<Extent> {
  group = @open else return []
  [
    Extent {
      first: group.first.sample.distance,
      last: group.last.sample.distance,
      places: group.places,
      sum: group.peak,
      divisor: @divisor,
      peak_at: group.peak_at,
    },
  ]
}

// Whether `given` and the open defect are all the defects before `end`, and only that one can grow.
spec fn Tracker.has_reached(
  self,
  criteria: Criteria,
  run: [Sample],
  end: Int,
  given: [Extent],
) -> Bool {
  opaque

  latest = meaning.latest_fault(criteria, @check(), run, end)
  given + @open_defects() == meaning.defects(criteria, @check(), run, end) and match @open {
    some(group) => latest is some(last) and group.last.is_at(criteria, run, last)
    none => if latest is some(last) { is_out_of_reach(criteria, run, last, end) }
  }
}

spec fn is_out_of_reach(criteria: Criteria, run: [Sample], last: Int, end: Int) -> Bool {
  every later in end..run.size { not meaning.joins(criteria, run, last, later) }
}

// Whether it has judged the run's places before `end`.
pub spec fn Grouper.has_reached(self, run: [Sample], end: Int) -> Bool {
  opaque

  meaning.listed_gaps(@given) == meaning.gaps(@criteria, run, end)
    and have_reached(@trackers, @criteria, run, end, @given)
}

spec fn have_reached(
  trackers: [Tracker],
  criteria: Criteria,
  run: [Sample],
  end: Int,
  given: [Entry],
) -> Bool {
  opaque

  are_trackers_for(criteria, trackers)
    and are_from(trackers, given)
    and every i in 0..trackers.size {
      trackers[i].has_reached(criteria, run, end, listed_defects(given, trackers[i].check()))
    }
}

// Whether each of these defects has a tracker.
spec fn are_from(trackers: [Tracker], listed: [Entry]) -> Bool {
  every check: Check {
    is_tracked(trackers, check.formula, check.limit) or listed_defects(listed, check) == []
  }
}

// Whether it's right to become `next` at this place, and to give these defects.
spec fn Tracker.leads_to(
  self,
  next: Tracker,
  criteria: Criteria,
  place: Place,
  judged: Sum?,
  ended: [Extent],
) -> Bool {
  opaque

  every run: List<Sample>, given: List<Extent> {
    if @is_ready(criteria, run, place, judged, given) {
      next.has_reached(criteria, run, place.index + 1, given + ended)
    }
  }
}

spec fn Tracker.is_ready(
  self,
  criteria: Criteria,
  run: [Sample],
  place: Place,
  judged: Sum?,
  given: [Extent],
) -> Bool {
  @is_for(criteria)
    and is_in_order(run)
    and place.is_at(criteria, run, place.index)
    and is_verdict(judged, criteria, criteria.formulas[@formula], run, place.index)
    and @has_reached(criteria, run, place.index, given)
}

spec fn as_entries(ended: [Ended]) -> List<Entry> { ended.map(each => Entry.defect(each.defect)) }

spec fn as_extents(ended: Ended?, check: Check) -> List<Extent> {
  if ended is some(found) { meaning.as_defect(:defect(found.defect), check) } else { [] }
}

proof fn nearness_lasts(criteria: Criteria, run: [Sample], last: Place, place: Place) {
  require is_in_order(run), last.index < place.index
  require last.is_at(criteria, run, last.index), place.is_at(criteria, run, place.index)
  claim joins(last, place, criteria.joining_distance)
    == meaning.joins(criteria, run, last.index, place.index)
  claim is_near(last, place, criteria.joining_distance)
    or is_out_of_reach(criteria, run, last.index, place.index + 1)
}

// Whether `after` is `before` with other groups open.
spec fn are_same_checks(before: [Tracker], after: [Tracker]) -> Bool {
  after.size == before.size
    and every i in 0..before.size { after[i] == Tracker { ..before[i], open: after[i].open } }
}

// Whether these entries are what the trackers gave, which is at most a defect each.
spec fn are_gathered(trackers: [Tracker], each: [Ended?], listed: [Entry]) -> Bool {
  opaque

  each.size == trackers.size and are_from(trackers, listed) and every i in 0..trackers.size {
    listed_defects(listed, trackers[i].check()) == as_extents(each[i], trackers[i].check())
  }
}

spec fn are_their_own(trackers: [Tracker], each: [Ended?]) -> Bool {
  each.size == trackers.size and every i in 0..each.size {
    if each[i] is some(found) {
      found.defect.formula == trackers[i].formula and found.defect.limit == trackers[i].limit
    }
  }
}

spec fn present(each: [Ended?]) -> List<Ended> { each.filter_map(ended => ended) }

proof fn gathers_one(trackers: [Tracker], each: [Ended?], check: Check) {
  require are_distinct(trackers), are_their_own(trackers, each)

  spec found = listed_defects(as_entries(present(each)), check)
  claim is_tracked(trackers, check.formula, check.limit) or found == []
  claim every i in 0..each.size {
    if trackers[i].check() == check { found == as_extents(each[i], check) }
  }

  if each.size > 0 {
    spec last = each.size - 1
    gathers_one(trackers[..last], each[..last], check)
    prove each == each[..last] + [each[last]]
  }
}

spec fn is_of(entry: Entry, check: Check) -> Bool { meaning.as_defect(entry, check).size > 0 }

proof fn only_its_own_count(listed: [Entry], check: Check) {
  spec own = listed.filter(entry => is_of(entry, check))
  claim listed_defects(listed, check) == listed_defects(own, check)
  claim listed_defects(listed, check).size == own.size
}

proof fn sorting_keeps_one(sorted: [Entry], unsorted: [Entry], check: Check) {
  require is_permutation(sorted, unsorted), listed_defects(unsorted, check).size <= 1
  claim listed_defects(sorted, check) == listed_defects(unsorted, check)

  only_its_own_count(sorted, check)
  only_its_own_count(unsorted, check)
  permutation_filter(sorted, unsorted, entry => is_of(entry, check))
}

proof fn gathers(trackers: [Tracker], each: [Ended?], listed: [Entry]) {
  require are_their_own(trackers, each), is_permutation(listed, as_entries(present(each)))
  claim if are_distinct(trackers) { are_gathered(trackers, each, listed) }

  if are_distinct(trackers) {
    prove every check: Check {
      (is_tracked(trackers, check.formula, check.limit) or listed_defects(listed, check) == [])
        and every i in 0..each.size {
          if trackers[i].check() == check {
            listed_defects(listed, check) == as_extents(each[i], check)
          }
        }
    } by {
      gathers_one(trackers, each, check)
      sorting_keeps_one(listed, as_entries(present(each)), check)
    }
  }
}

// Whether each tracker has dealt with the window's place, and given its item of `each`.
spec fn have_stepped(
  before: [Tracker],
  after: [Tracker],
  criteria: Criteria,
  place: Place,
  sums: [Sum?],
  each: [Ended?],
) -> Bool {
  are_same_checks(before, after) and each.size <= before.size and every i in 0..each.size {
    before[i].formula < sums.size
      and before[i].leads_to(
        after[i],
        criteria,
        place,
        sums[before[i].formula],
        as_extents(each[i], before[i].check()),
      )
  }
}

proof fn all_move_on(
  before: [Tracker],
  after: [Tracker],
  criteria: Criteria,
  run: [Sample],
  place: Place,
  sums: [Sum?],
  each: [Ended?],
  given: [Entry],
  ready: [Entry],
) {
  require is_in_order(run), run.size <= Size.max_items(), place.is_at(criteria, run, place.index)
  require sums.size == criteria.formulas.size
  require every i in 0..sums.size {
    is_verdict(sums[i], criteria, criteria.formulas[i], run, place.index)
  }

  require have_reached(before, criteria, run, place.index, given)
  require have_stepped(before, after, criteria, place, sums, each)
  require if are_distinct(before) { are_gathered(before, each, ready) }
  claim have_reached(after, criteria, run, place.index + 1, given + ready)
}

proof fn untracked_is_clean(
  criteria: Criteria,
  trackers: [Tracker],
  check: Check,
  run: [Sample],
  end: Int,
) {
  require are_trackers_for(criteria, trackers)
  claim is_tracked(trackers, check.formula, check.limit)
    or meaning.defects(criteria, check, run, end) == []
}

proof fn all_end(
  trackers: [Tracker],
  criteria: Criteria,
  run: [Sample],
  each: [Ended?],
  given: [Entry],
  last: [Entry],
) {
  require have_reached(trackers, criteria, run, run.size, given)
  require each.size == trackers.size, every i in 0..each.size { each[i] == trackers[i].ended() }
  require is_permutation(last, as_entries(present(each)))
  claim every check: Check {
    listed_defects(given + last, check) == meaning.defects(criteria, check, run, run.size)
  } by {
    untracked_is_clean(criteria, trackers, check, run, run.size)
    if trackers.find_where(tracker => tracker.check() == check) is some(i) {
      prove listed_defects(last, check) == trackers[i].open_defects()
    }
  }

  gathers(trackers, each, last)
}
