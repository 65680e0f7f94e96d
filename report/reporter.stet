// Reports on a whole run as its samples arrive.

import ../codec/encoder { OutOfOrder, check_order }
import ../geometry/formulas { Sample }
import ./criteria { Criteria }
import ./entries { Entry }
import ./grouper { Grouper }
import ./window { Window }

pub unique type Reporter { window: Window, grouper: Grouper, last_distance: Int = Int.min_value() }

pub fn Reporter.new(take criteria: Criteria) -> Reporter {
  Reporter { window: Window.new(criteria), grouper: Grouper.new(criteria) }
}

// Takes the next samples, and returns the next entries, which are often none. If it fails, it has
// taken none of them, and the run can go on.
pub fn Reporter.push(edit self, samples: [Sample]) -> List<Entry> fails OutOfOrder {
  check_order(@last_distance, samples)
  var out = List<Entry>()
  for sample in samples {
    @last_distance = sample.distance
    @window.add_later(sample)
    if not @window.needs_later() { @judge_place(edit out) }
  }

  out
}

// Returns the last entries of the run.
pub fn Reporter.finish(take self) -> List<Entry> {
  var out = List<Entry>()
  while @window.here() is not none { @judge_place(edit out) }
  @grouper.finish(edit out)
  out
}

fn Reporter.judge_place(edit self, edit out: List<Entry>) {
  require @window.here() is not none

  @grouper.add_later(@window, edit out)
  @window.move_on()
}
