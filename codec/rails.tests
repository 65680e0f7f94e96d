fn written(grid: Grid, heights: [i32]) -> List<u8> {
  var out = List<u8>()
  write(grid, heights, edit out)
  out
}

fn read_all(bytes: [u8], count: Size) -> List<i32> {
  var input = cursor.new(bytes)
  read(edit input, count)
}

type SomeHeights = List<i32> where not it.is_empty()

test "any heights come back exactly, on any grid" (grid: Grid, heights: SomeHeights) {
  expect read_all(written(grid, heights), heights.size) == heights
}

test "any heights come back exactly, on the grid that's fitted" (step: Step, heights: SomeHeights) {
  expect read_all(written(fit_grid(heights, step), heights), heights.size) == heights
}

test "the widest swings come back under the largest weights" {
  heights = List.filled_by(40, i => i32(if i % 2 == 0 { -(1 << 31) } else { (1 << 31) - 1 }))
  grid = Grid {
    step: each(1, max_step),
    origin: 0,
    weights: [1024, -1024, 1024, -1024, 1024, -1024, 1024, -1024],
  }

  expect read_all(written(grid, heights), 40) == heights
}

type Miss = Int where -(1 << 40) < it < 1 << 40

// The prover can't see into a float's bits, so the encoder takes this on trust.
test "the nearest steps are within half a step, and exact if any are" (miss: Miss, step: Step) {
  on_grid = miss - miss % step
  for near in [miss, on_grid, on_grid + step / 2, on_grid - 1] {
    expect 2 * (nearest_steps(near, 1.0 / F64(step)) * step - near).abs() <= step
  }
}

test "a prediction is the last height plus the weighted rises, rounded" {
  grid = Grid { step: 1, origin: 100, weights: [128, 64, 0, 0, 0, 0, 0, 0] }
  predictions = scaled_predictions(grid, [104, 111, 0]).map(scaled => scaled >> weight_bits)
  expect predictions == [100, 106, 116]  // The last is 111 + 7/2 + 4/4.
}

test "heights on the grid are much cheaper than heights off it" {
  grid = Grid { step: 100, origin: 0, weights: [0; order] }
  on = List.filled_by(1000, i => i32(i / 2 * 100))
  off = List.filled_by(1000, i => i32(i / 2 * 100 + i * i % 47))
  expect written(grid, on).size * 3 < written(grid, off).size
}

test "fitted weights follow a wave" {
  wave = List.filled_by(2000, i => i32((5000.0 * (F64(i) / 9.0).sin()).to_int_clamped(-5000, 5000)))
  grid = fit_grid(wave, 1)
  expect written(grid, wave).size * 2 < written(Grid { ..grid, weights: [0; order] }, wave).size
}

test "a height that doesn't fit in 32 bits is refused" {
  var bytes: List<u8> = [2, 0, 0, 0, 0, 0, 0, 0, 0, 0], numbers = entropy.Writer.new()
  numbers.put(each(1 << 30, Int.max_value(), Int.min_value()), false)
  numbers.finish(edit bytes)
  expect read_all(bytes, 1) fails Malformed {}
}
