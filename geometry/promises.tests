import ./formulas { Limit, Term }

fn rise(tolerance: u32, take limits: List<Limit>) -> Formula {
  terms: List<Term> = [
    Term { rail: :left, offset: -1, weight: -1 },
    Term { rail: :left, offset: 0, weight: 1 },
  ]
  Formula { name: "rise", terms, divisor: 2, tolerance, limits }
}

fn left_rail(heights: [i32]) -> List<Sample> {
  heights.map(left => Sample { distance: 0, left, right: 0 })
}

test "the leeway is exactly the changes that the check accepts" {
  formula = rise(3, [:above(2), :below(2), :below(-1), :above(5), :above(2)])
  profile = Profile { height_tolerance: 99, formulas: [formula] }
  for sum in -12..=20 {
    room = leeway(formula, sum)
    for change in -8..=8 {
      expect are_kept(profile, left_rail([0, i32(sum)]), left_rail([0, i32(sum + change)]))
        == (room.least <= change <= room.most)
    }
  }
}

test "the blind leeway is what the leeways of all sums share" {
  formula = rise(3, each([], [Limit.above(2)], [Limit.below(-1), Limit.above(5)]))
  var common = leeway(formula, -20)
  for sum in -20..=20 {
    room = leeway(formula, sum)
    common = Leeway { least: max(common.least, room.least), most: min(common.most, room.most) }
  }

  expect blind_leeway(formula) == common
}

test "a height that's off by too much is refused, on either rail" {
  profile = Profile { height_tolerance: 2 }
  original = [Sample { distance: 0, left: 10, right: 20 }]
  expect are_kept(profile, original, [Sample { distance: 0, left: 12, right: 18 }])
  expect not are_kept(profile, original, [Sample { distance: 0, left: 13, right: 20 }])
  expect not are_kept(profile, original, [Sample { distance: 0, left: 10, right: 17 }])
}

test "a marker that moved is refused, and so is a lost or added sample" {
  profile = Profile { height_tolerance: 2 }
  sample = Sample { distance: 0, left: 0, right: 0 }
  expect not are_kept(profile, [sample], [Sample { ..sample, distance: 1 }])
  expect not are_kept(profile, [sample], []) and not are_kept(profile, [sample], [sample, sample])
}

test "small errors that add up in a formula are refused" {
  profile = Profile { height_tolerance: 2, formulas: [rise(1, [])] }
  expect are_kept(profile, left_rail([0, 0]), left_rail([2, 2]))
  expect are_kept(profile, left_rail([0, 0]), left_rail([-1, 1]))
  expect not are_kept(profile, left_rail([0, 0]), left_rail([-1, 2]))
}

test "hiding a fault is refused, and so is inventing one" {
  profile = Profile { height_tolerance: 2, formulas: [rise(2, [:above(5)])] }
  expect are_kept(profile, left_rail([0, 11]), left_rail([0, 12]))
  expect not are_kept(profile, left_rail([0, 11]), left_rail([0, 10]))
  expect not are_kept(profile, left_rail([0, 10]), left_rail([0, 11]))
}
