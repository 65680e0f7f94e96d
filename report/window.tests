import trackgeo { dip, twist }

// Sample i has the left height i * i.
fn sums(take formula: Formula, markers: [Int], longest_step: Length) -> List<Sum?> {
  var window = Window.new(Criteria { formulas: [formula], longest_step, joining_distance: 0 })
  var found = List<Sum?>(), given = 0
  for _ in markers {
    while window.needs_later() and given < markers.size {
      window.add_later(Sample { distance: markers[given], left: i32(given * given), right: 0 })
      given += 1
    }

    expect window.places.size <= formula.behind() + formula.ahead() + 2
    found.push(window.sum(formula))
    window.move_on()
  }

  found
}

test "a formula isn't judged where it would read past an end of the run" {
  expect sums(twist(2, 0), [0, 1, 2, 3, 4, 5], 1) == [none, none, 4, 8, 12, 16]
  expect sums(dip(:left, 1, 0), [0, 0, 0, 0], 0) == [none, 2, 2, none]
}

test "a formula isn't judged where it would read across a gap" {
  expect sums(twist(2, 0), [0, 1, 2, 4, 5, 6], 1) == [none, none, 4, none, none, 16]
  expect sums(dip(:left, 1, 0), [0, 1, 2, 4, 5, 6], 1) == [none, 2, none, none, 2, none]
}

test "markers can be further apart than any longest step" {
  (least, most) = (Int.min_value(), Int.max_value())
  expect sums(twist(1, 0), [least, -1, most], most) == [none, 1, none]
  expect sums(twist(1, 0), [least, most], most) == [none, none]
}
