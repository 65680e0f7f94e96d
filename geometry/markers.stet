// A run's markers may repeat, but never go back.

import ./formulas { Sample }

// A marker that's less than the one before it. `index` counts the samples of that one call.
pub data OutOfOrder { index: Size, distance: Int, previous: Int }

OutOfOrder is Shown {
  fn text(self) -> Text {
    "sample {@index} goes back from distance {@previous} to {@distance}"
  }
}

// Fails if a marker goes back from the one before it, which for the first is `last_distance`.
pub fn check_order(last_distance: Int, samples: [Sample]) fails OutOfOrder {
  var previous = last_distance
  for index, sample in samples {
    if sample.distance < previous {
      fail OutOfOrder { index, distance: sample.distance, previous }
    }

    previous = sample.distance
  }
}
