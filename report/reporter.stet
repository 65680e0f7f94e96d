// Reports on a whole run as its samples arrive.

import ../geometry/formulas { Sample }
import ../geometry/markers { OutOfOrder, check_order }
import ../geometry/meaning as geometry { is_in_order }
import ./criteria { Criteria }
import ./entries { Entry }
import ./grouper { Grouper }
import ./meaning
import ./window { Window }

pub unique type Reporter {
  window: Window,
  grouper: Grouper,
  last_distance: Int = Int.min_value(),

  // Every sample that it has taken.
  pub readonly taken: ProofOnly<List<Sample>> = proof_only([]),
}
  claim @window.needs_later() and are_in_step(@window, @grouper, @taken)
  claim is_in_order(@taken) and @last_distance == (@taken.last()?.distance else Int.min_value())

// Every entry that it has returned.
pub spec fn Reporter.given(self) -> [Entry] { @grouper.given }

pub spec fn Reporter.criteria(self) -> Criteria { @grouper.criteria }

// Whether both have come to the same place, in any run that begins with these samples.
spec fn are_in_step(window: Window, grouper: Grouper, taken: [Sample]) -> Bool {
  every run: List<Sample> {
    if taken.is_prefix_of(run) and is_in_order(run) { have_taken(window, grouper, run, taken.size) }
  }
}

spec fn have_taken(window: Window, grouper: Grouper, run: [Sample], count: Int) -> Bool {
  at = count - window.count_left()
  window.is_at(grouper.criteria, run, at) and grouper.has_reached(run, at)
}

pub fn Reporter.new(take criteria: Criteria) -> Reporter {
  claim result.criteria() == old criteria and result.taken == [] and result.given() == []

  Reporter { window: Window.new(criteria), grouper: Grouper.new(criteria) }
}

// Takes the next samples, and returns the next entries, which are often none. If it fails, it has
// taken none of them, and the run can go on.
pub fn Reporter.push(edit self, samples: [Sample]) -> List<Entry> fails OutOfOrder {
  claim succeeds == is_in_order(old @taken + samples)
  claim if succeeds { @taken == old @taken + samples } else { identical(self, old self) }
  claim if succeeds { @given() == (old self).given() + result }
  claim @criteria() == (old self).criteria()

  check_order(@last_distance, samples)
  prove is_in_order(@taken + samples)
  var out = List<Entry>()
  for done, sample in samples {
    invariant @taken == old @taken + samples[..done] and @given() == (old self).given() + out

    out += @add(sample)
  }

  out
}

fn Reporter.add(edit self, sample: Sample) -> List<Entry> {
  proved require is_in_order(@taken + [sample])
  claim @taken == old @taken + [sample] and @given() == (old self).given() + result
  claim @criteria() == (old self).criteria()

  @last_distance = sample.distance
  @taken = proof_only(@taken + [sample])
  @window.add_later(sample)
  if @window.needs_later() { return [] }

  ready = @grouper.add_later(@window)
  @window.move_on()
  ready
}

// Returns the last entries of the run.
pub fn Reporter.finish(take self) -> List<Entry> {
  // The proofs can only speak of a run that would fit in a list, which is 2^48 samples.
  claim if @taken.size <= Size.max_items() {
    meaning.is_report(@given() + result, @criteria(), @taken)
  }

  spec run = @taken
  var window = take @window, grouper = take @grouper, out = List<Entry>()
  waiting = window.count_left()
  for done in 0..waiting {
    invariant window.count_left() == waiting - done
    invariant if run.size <= Size.max_items() { have_taken(window, grouper, run, run.size) }
    invariant grouper.given == (old self).given() + out
      and grouper.criteria == (old self).criteria()

    out += grouper.add_later(window)
    window.move_on()
  }

  out + grouper.last_entries()
}
