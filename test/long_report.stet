// Sends long runs, long defects and the largest formulas through the optimized report.

import trackgeo { Criteria, Defect, Entry, Formula, Profile, Sample, Term, Value, dip, twist }
import ../demo/line { Train, samples_per_km }
import ../tests/plain_report as plain

// Returns a stretch's entries, and how many bytes were read for them.
fn from_file(criteria: Criteria, file: [u8], from: Int, to: Int) -> (List<Entry>, Int) {
  var found = List<Entry>(), bytes_read = 0
  trackgeo.read_report_between(
    criteria,
    file.size,
    from,
    to,
    (offset, size) => {
      bytes_read += size
      copy file[offset..offset + size]
    },
    entry => found.push(entry),
  )
  (found, bytes_read)
}

fn above_five(first: Int, last: Int, places: Int, peak: Int, peak_at: Int) -> Entry {
  :defect(Defect {
    formula: 0,
    limit: :above(5),
    first,
    last,
    places,
    peak: Value { sum: peak },
    peak_at,
  })
}

table left_height(index: Int) -> i32 {
  1_000_001             => 9
  1_000_000..=2_999_999 => 6
  3_500_000             => 7
  else                  => 0
}

fn check_long_defect() {
  run = List.filled_by(4_000_000, i => Sample { distance: 250 * i, left: left_height(i), right: 0 })
  level = trackgeo.cross_level(0, trackgeo.either_way([5]))
  file = trackgeo.encode(Profile { height_tolerance: 0, formulas: [level] }, run)
  criteria = Criteria { formulas: [level], longest_step: 250, joining_distance: 0 }

  long = above_five(250_000_000, 749_999_750, places: 2_000_000, peak: 9, peak_at: 250_000_250)
  short = above_five(875_000_000, 875_000_000, places: 1, peak: 7, peak_at: 875_000_000)
  if trackgeo.report(criteria, run) != [long, short] { panic("the whole report differs") }

  // Each has a marker, its entries, and the most that may be read, as a percentage of the file.
  cases: List<(Int, List<Entry>, Int)> = [
    (500_000_000, [long], 75),
    (750_000_000, [], 5),
    (875_000_000, [short], 5),
  ]
  for (marker, expected, percent) in cases {
    (found, bytes_read) = from_file(criteria, file, marker, marker)
    Console.print("the stretch at {marker} read {bytes_read} of {file.size} bytes")
    if found != expected { panic("its entries differ") }
    if 100 * bytes_read > percent * file.size { panic("that's too many") }
  }
}

// Compares a run's report, and those of some stretches, with the plain one. It has a 75 m dropout.
fn check(name: Str, take formulas: List<Formula>, km: Int) {
  var train = Train.new(2)
  var run = train.measure(km * samples_per_km)
  run.remove_range(run.size / 4, run.size / 4 + 300)
  criteria = Criteria { formulas, longest_step: 250, joining_distance: 3000 }
  expected = plain.report(criteria, run)
  if expected.size < 2 { panic("{name}: there are no defects to compare") }
  if trackgeo.report(criteria, run) != expected { panic("{name}: the whole report differs") }

  file = trackgeo.encode(Profile { height_tolerance: 0 }, run)
  for from in 0..km * 1_000_000 by km * 125_000 {
    to = from + km * 20_000
    if from_file(criteria, file, from, to).0 != plain.touching(run, expected, from, to) {
      panic("{name}: the stretch at {from} differs")
    }
  }

  Console.print("{name}: {expected.size} entries in {run.size} samples")
}

fn main() {
  check_long_defect()
  check("the demo's line", line.profile().formulas, 500)

  furthest: List<Term> = [
    Term { rail: :left, offset: -32_768, weight: 1 },
    Term { rail: :right, offset: 32_767, weight: -1 },
  ]
  widest = Formula { name: "widest", terms: furthest, tolerance: 0, limits: [:above(100_000)] }
  check("the widest formula", [widest, twist(12, 0, [:above(6000)])], 26)

  terms = List.filled_by(65_535, i => {
    Term { rail: :left, offset: i16(i % 390 - 195), weight: i16(i - 32_768) }
  })

  check("the most terms", [Formula { name: "most", terms, tolerance: 0, limits: [:above(0)] }], 1)
}
