// Stores one rail's heights for one block, without loss. Each height is predicted from those before
// it. One that's a whole number of steps from its prediction is "on the grid", and is stored as
// that number, which is cheap. Any other is stored as its exact distance from the prediction, and
// marked.
//
//   varint          the step
//   zigzag varint   the origin, which is what the first height is predicted to be
//   zigzag varints  the 8 weights of the predictor
//   the rest        a number for each height (entropy.stet)

import cursor { Cursor }
import leb128
import ../geometry/formulas
import ./entropy { Malformed }

// A prediction is the last height, plus a weighted sum of the last `order` rises between heights.
pub const order = 8
pub const weight_bits = 8
const max_weight = 4 << weight_bits

pub const max_step = 65_535
pub type Step = Int where 1 <= it <= max_step
pub type Weight = Int where -max_weight <= it <= max_weight
pub data Grid { step: Step, origin: i32, weights: [Weight; order] }

// The same predictor as weights on the last `order + 1` heights, with the oldest first.
fn height_weights(grid: Grid) -> [i16; order + 1] {
  var weights = [i16(0); order + 1]
  weights[order] = 1 << weight_bits
  for lag, weight in grid.weights {
    weights[order - lag] += i16(weight)
    weights[order - lag - 1] -= i16(weight)
  }

  weights
}

const half = 1 << (weight_bits - 1)

// Returns each height's prediction in units of 2^-weight_bits, plus a half so that a shift rounds
// it. The heights before the first are taken to be the origin.
pub fn scaled_predictions(grid: Grid, heights: [i32]) -> List<Int> {
  claim result.size == heights.size and formulas.are_within(result, 1 << 50)

  var padded = List.filled(order + 1, grid.origin), scaled = List.filled(heights.size, half)
  padded.extend(heights)
  for start, weight in height_weights(grid) {
    invariant formulas.are_within(scaled, half + start * formulas.max_product)

    formulas.add_weighted(edit scaled, padded[start..start + heights.size], weight)
  }

  scaled
}

type Steps = Int where -(1 << 44) < it < 1 << 44

// Returns a whole number of steps that's within one step of `miss`, and is exact if any is. A miss
// is less than 2^40, and `per_step` is 1 / step. This is several times faster than a division.
pub inline fn nearest_steps(miss: Int, per_step: F64) -> Steps {
  // Adding 1.5 * 2^52 leaves a float with no fraction, and with the whole number in its low bits.
  bits = (F64(miss) * per_step + 6_755_399_441_055_744.0).bits()
  Steps.of(Int.wrap(bits -% 0x4338_0000_0000_0000)) else panic("the nearest steps are too many")
}

// Returns the grid whose weights best predict these heights once they've been rounded to `step`.
pub fn fit_grid(heights: [i32], step: Step) -> Grid {
  require not heights.is_empty()

  // Rounding acts as white noise, and each error shows up in two rises. Allowing for it keeps the
  // weights from amplifying it.
  var correlation = autocorrelation(heights)
  noise = F64(heights.size) * F64(step * step) / 12.0
  correlation[0] += 2.0 * noise
  correlation[1] -= noise

  // This is the Levinson-Durbin recursion.
  var weights = [0.0; order], unexplained = correlation[0]
  for size in 0..order {
    var excess = correlation[size + 1]
    for lag in 0..size { excess -= weights[lag] * correlation[size - lag] }
    reflection = excess / unexplained
    if not (reflection.abs() < 1.0) { break }
    before = weights
    for lag in 0..size { weights[lag] -= reflection * before[size - 1 - lag] }
    weights[size] = reflection
    unexplained *= 1.0 - reflection * reflection
  }

  // Any weights are correct, so one that's clamped can only cost bits.
  var grid = Grid { step, origin: heights[0], weights: [0; order] }
  for lag, weight in weights {
    scaled = (weight * F64(1 << weight_bits)).round()
    grid.weights[lag] = scaled.to_int_clamped(-max_weight, max_weight)
  }

  grid
}

simd fn autocorrelation(heights: [i32]) -> [F64; order + 1] {
  require not heights.is_empty()

  count = heights.size - 1
  var rises = List.filled(count + order, 0.0)
  for i in 0..count { rises[i] = F64(heights[i + 1]) - F64(heights[i]) }

  var squares = 0.0, lagged = [0.0; order]
  for i in 0..count {
    rise = rises[i]
    later = rises[i + 1..i + 1 + order]
    squares += rise * rise
    for lag in 0..order { lagged[lag] += rise * later[lag] }
  }

  var correlation = [squares; order + 1]
  correlation[1..].copy_from(lagged)
  correlation
}

pub fn write(grid: Grid, heights: [i32], edit out: List<u8>) {
  require not heights.is_empty()
  claim old out.size <= out.size <= old out.size + 100 + entropy.most_bytes(heights.size)

  leb128.put(edit out, u64(grid.step))
  leb128.put_zigzag(edit out, grid.origin)
  for done, weight in grid.weights {
    invariant old out.size <= out.size <= old out.size + 20 + 10 * done

    leb128.put_zigzag(edit out, weight)
  }

  per_step = 1.0 / F64(grid.step)
  var numbers = entropy.Writer.new()
  for i, scaled in scaled_predictions(grid, heights) {
    invariant numbers.holds(i)

    miss = Int(heights[i]) - (scaled >> weight_bits)
    steps = nearest_steps(miss, per_step)
    is_off_grid = steps * grid.step != miss
    numbers.put(if is_off_grid { miss } else { steps }, is_off_grid)
  }

  numbers.finish(edit out)
}

pub fn read(edit input: Cursor, count: Size) -> List<i32> fails Malformed | cursor.Error {
  claim if succeeds { result.size == count }

  step = Step.of(input.varint_size()) else fail Malformed {}
  origin = i32.of(input.zigzag_varint()) else fail Malformed {}
  var weights: [Weight; order] = [0; order]
  for edit weight in weights {
    weight = Weight.of(input.zigzag_varint()) else fail Malformed {}
  }

  w = height_weights(Grid { step, origin, weights })
  var heights = List.filled(order + 1 + count, origin), last = Int(origin)
  entropy.read(edit input, count, (i, number, is_off_grid) => {
    // No height is this far from its prediction, and refusing one keeps the sums in range.
    if not (-(1 << 40) < number < 1 << 40) { fail Malformed {} }
    miss = if is_off_grid { number } else { number * step }

    // The last height is kept in a register and added last, since each pass has to wait for it.
    earlier = heights[i..i + order + 2]
    var scaled = half
    for k in 0..order { scaled = scaled +% Int(w[k]) * Int(earlier[k]) }
    last = ((scaled +% Int(w[order]) *% last) >> weight_bits) + miss
    heights[i + order + 1] = i32.of(last) else fail Malformed {}
  })

  heights.remove_range(0, order + 1)
  heights
}
