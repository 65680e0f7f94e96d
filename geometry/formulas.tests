type NearOffset = i16 where -4 <= it <= 4

test "sums match the terms added up one place at a time" (
  parts: List<(Rail, NearOffset, i16)>,
  samples: List<Sample>,
) {
  terms = parts.map(((rail, offset, weight)) => Term { rail, offset, weight })
  var expected = List<Int>()
  for place in 0..samples.size {
    if terms.any(term => samples.get(place + term.offset) is none) { continue }
    expected.push(terms.sum(term => {
      sample = samples[place + term.offset]
      Int(term.weight) * Int(if term.rail is :left { sample.left } else { sample.right })
    }))
  }

  expect sums_along(Formula { name: "any", terms, tolerance: 0 }, Heights.of(samples)) == expected
}

test "the largest formula on the largest heights is exact" {
  terms = List.filled(65_535, Term { rail: :left, offset: 0, weight: -32_768 })
  heights = Heights { left: [-2_147_483_648], right: [0] }
  expect sums_along(Formula { name: "huge", terms, tolerance: 0 }, heights) == [65_535 << 46]
}

test "a limit is exceeded by any fraction past it, and not by reaching it" {
  expect not Limit.above(5).is_exceeded(10, 2) and Limit.above(5).is_exceeded(11, 2)
  expect not Limit.below(-5).is_exceeded(-10, 2) and Limit.below(-5).is_exceeded(-11, 2)
}
