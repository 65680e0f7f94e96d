// What a report says.

import ../geometry/formulas { Divisor, Limit, Sum }

pub type Entry = gap(Gap) | defect(Defect)

// Says whether its span shares a point with the stretch. Both ends of each count.
pub fn Entry.touches(self, from: Int, to: Int) -> Bool {
  (first, last) = match self {
    :gap(gap) => (gap.first, gap.last)
    :defect(defect) => (defect.first, defect.last)
  }

  max(first, from) <= min(last, to)
}

// Unmeasured track, between the neighbouring samples that have these markers.
pub data Gap { first: Int, last: Int }

// A group of places where one formula exceeds one limit. `first`, `last` and `peak_at` are markers.
pub data Defect {
  formula: Size,  // Its position in the criteria's list, counting from 0.
  limit: Limit,
  first: Int,
  last: Int,
  places: Int,

  // The value that's furthest past the limit, and the earliest place that has it.
  peak: Value,
  peak_at: Int,
}

// A formula's exact value, which is the sum of its terms over its divisor.
pub data Value { sum: Sum, divisor: Divisor = 1 }

Value is Shown {
  fn text(self) -> Text {
    common = @sum.gcd(@divisor)
    if common == @divisor { "{@sum / common}" } else { "{@sum / common}/{@divisor / common}" }
  }
}
