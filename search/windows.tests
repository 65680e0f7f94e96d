import ../geometry/formulas { Term }

fn term(rail: formulas.Rail, offset: i16, weight: i16) -> Term { Term { rail, offset, weight } }

fn left_rail(take left: List<i32>) -> Heights { Heights { right: List.filled(left.size, 0), left } }

test "terms at one offset become one tap, and those that cancel become none" {
  terms: List<Term> = [
    term(:left, 2, 1),
    term(:right, -1, 3),
    term(:left, 0, 5),
    term(:left, 2, 4),
    term(:right, 2, -1),
    term(:left, 0, -5),
  ]
  expect taps_of(Formula { name: "mixed", terms, tolerance: 0 })
    == [Tap { lead: 3, left: 0, right: 3 }, Tap { lead: 0, left: 5, right: -1 }]
}

test "bounds allow for the last block's errors, for limits, and for the end of the run" {
  terms: List<Term> = [term(:left, -1, -1), term(:left, 0, 1)]
  rise = Formula { name: "rise", terms, tolerance: 5, limits: [:above(21)] }
  profile = Profile { height_tolerance: 9, formulas: [rise] }
  block = problem(profile, left_rail([0, 0, 0, 20]), left_rail([0, 3, 0, 20]), 2, 2)
  expect block.heights.left == [0, 20] and block.reach == 9
  expect block.rules[0].windows == [
    Bounds { least: -2, most: 8 },
    Bounds { least: -5, most: 1 },
    Bounds { least: -max_total, most: max_total },
  ]
}

// The windows of the third sample, when the two after it haven't been measured.
fn last_windows(take limits: List<formulas.Limit>, second_error: i32) -> List<Bounds> {
  terms: List<Term> = [term(:left, -2, -1), term(:left, 0, 1)]
  rise = Formula { name: "rise", terms, tolerance: 5, limits }
  profile = Profile { height_tolerance: 9, formulas: [rise] }
  (original, current) = (left_rail([0, 0, 20, 0, 0]), left_rail([0, second_error, 20, 0, 0]))
  problem(profile, original, current, 2, 1, unmeasured: 2).rules[0].windows
}

test "a window that awaits a sample allows no error if it has a limit, however far off" {
  expect last_windows([:above(21)], second_error: 0)
    == [Bounds { least: -5, most: 1 }, Bounds { least: 0, most: 0 }, Bounds { least: 0, most: 0 }]
}

test "with no limit, it allows what's left of the tolerance" {
  expect last_windows([], second_error: 3)
    == [Bounds { least: -5, most: 5 }, Bounds { least: -2, most: 8 }, Bounds { least: -5, most: 5 }]
}

test "heights move less where a tolerance or a weight is too large for 32 bits" {
  flat = left_rail([0])
  expect problem(Profile { height_tolerance: 1 << 31 }, flat, flat, 0, 1).reach == max_error

  heavy = Formula { name: "heavy", terms: List.filled(64, term(:left, 0, 1 << 14)), tolerance: 9 }
  profile = Profile { height_tolerance: 9999, formulas: [heavy] }
  expect problem(profile, flat, flat, 0, 1).reach == 512
}
