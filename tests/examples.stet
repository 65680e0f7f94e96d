// Runs whose reports were worked out by hand, and short ways to write criteria and entries.

import trackgeo {
  Criteria, Defect, Entry, Formula, Gap, Length, Limit, Sample, Value, cross_level, dip, either_way,
  twist,
}
import ./runs { track }

pub fn criteria(take formulas: List<Formula>, joining_distance: Length = 0) -> Criteria {
  Criteria { formulas, longest_step: 250, joining_distance }
}

// `peak` is its sum and its marker.
pub fn defect(
  limit: Limit,
  span: (Int, Int),
  places: Int,
  peak: (Int, Int),
  formula: Size = 0,
  divisor: Int = 1,
) -> Entry {
  (first, last) = span
  (sum, peak_at) = peak
  :defect(Defect { formula, limit, first, last, places, peak: Value { sum, divisor }, peak_at })
}

pub fn gap(first: Int, last: Int) -> Entry { :gap(Gap { first, last }) }

// By `level`, it has three defects. A joining distance of 750 makes the first two into one.
pub const bumpy_run = track([0, 6, 8, 8, 5, 0, 7, 0, 0, -6, -9, 0])
pub const level = cross_level(0, either_way([5]))
pub const hump = defect(:above(5), (250, 750), places: 3, peak: (8, 500))
pub const spike = defect(:above(5), (1500, 1500), places: 1, peak: (7, 1500))
pub const hollow = defect(:below(-5), (2250, 2500), places: 2, peak: (-9, 2500))
pub const hump_and_spike = defect(:above(5), (250, 1500), places: 4, peak: (8, 500))

// It jumps from the marker 750 to 10,000.
pub fn run_with_dropout() -> List<Sample> {
  var run = track([0, 0, 0, 7, 20, 20, 27, 20])
  for edit sample in run[4..] { sample.distance += 9000 }
  run
}

pub fn dropout_criteria(longest_step: Length) -> Criteria {
  Criteria { formulas: [twist(2, 0, [:above(5)])], longest_step, joining_distance: 20_000 }
}

pub const around_dropout: List<Entry> = [
  defect(:above(5), (750, 750), places: 1, peak: (7, 750)),
  gap(750, 10_000),
  defect(:above(5), (10_500, 10_500), places: 1, peak: (7, 10_500)),
]

// The run and the formulas of README.md's example.
pub fn run_with_sag() -> List<Sample> {
  List.filled_by(800, i => {
    sag = if i == 400 { 7000 } else { 0 }
    Sample { distance: 250 * i, left: i32(i * i % 300 - sag), right: i32(i * 7 % 200) }
  })
}

pub const sag_formulas: List<Formula> = [
  twist(12, 200, either_way([6000])),
  dip(:left, 20, 200, [:above(5000)]),
]
