import ./tests/runs { track }

test "twist is the change in cross level over its base" {
  samples = track([0, 5, 9, 8, 1], right: [0, 5, 2, 5, 1])
  expect exceedances(twist(2, 0, either_way([3])), samples) == [
    Exceedance { index: 2, distance: 500, limit: :above(3) },
    Exceedance { index: 4, distance: 1000, limit: :below(-3) },
  ]
  expect exceedances(cross_level(0, [:above(2)]), samples).map(found => found.index) == [2, 3]
}

test "a dip is positive, and is placed at the middle of its chord" {
  samples = track([0, 0, 0, 0, 0], right: [0, 1, -4, 0, 0])
  expect exceedances(dip(:right, 1, 0, [:above(4)]), samples)
    == [Exceedance { index: 2, distance: 500, limit: :above(4) }]
  expect exceedances(dip(:left, 1, 0, [:above(4)]), samples).is_empty()
  expect exceedances(dip(:right, 3, 0, [:above(0)]), samples).is_empty()
}

test "a formula counts samples, so it spans a gap in the markers" {
  var samples = track([0, 0, 9])
  samples[2].distance = 500_000
  expect exceedances(twist(1, 0, [:above(8), :above(9)]), samples)
    == [Exceedance { index: 2, distance: 500_000, limit: :above(8) }]
}

test "a limit that's listed twice counts once, in its first position" {
  formula = cross_level(0, [:above(5), :above(7), :above(5)])
  expect exceedances(formula, track([6, 8])) == [
    Exceedance { index: 0, distance: 0, limit: :above(5) },
    Exceedance { index: 1, distance: 250, limit: :above(5) },
    Exceedance { index: 1, distance: 250, limit: :above(7) },
  ]
}
