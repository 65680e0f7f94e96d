// The beam search, which chooses the rounded heights of one block.
//
// It keeps eight candidate sequences, one in each lane of a vector. At each sample, a candidate can
// round each rail down or up to its own grid, which gives it four children. It offers the cheapest
// two that keep every window in bounds, with the exact sample as a costly fifth that always does.
// The cheapest eight of those offers go on.
//
// Candidates hold only their errors, which are small, and are never copied. Whatever is stored for
// later stays in the lane order of its own time, and is found again through `ancestry`.
//
// Sums in lanes use wrapping operators, since those need no guards. The limits in windows.stet keep
// them in range for any child that's within reach, and the other children are thrown away.

import ../codec/blocks
import ../codec/rails { Grid, order, weight_bits }
import ../geometry/formulas { Heights }
import ./windows { Problem, Reach }

pub const width = 8
type Row = [i32; width]

// Prices are in sixteenths of a bit. The first are for a height that's 0, 1, 2… steps from its
// prediction, and the last of those covers all that are further. In trials, the output's size
// hardly depended on them, so they're fixed.
const step_prices: Row = [0, 16, 64, 110, 140, 150, 160, 170]
const exact_price = 400

// An error makes the next predictions worse, and leaves less room in its windows. This is the price
// of one that's a whole step.
const error_price = 8

// `was_stuck` says whether any sample fell back to its exact heights.
pub data Rounded { heights: Heights, left: Grid, right: Grid, price: Int, was_stuck: Bool }

// An offer is one number, so that a sort can compare it: its price, then 3 bits for its choice, and
// then 3 for its parent's lane. In a choice, bit 0 rounds the left rail up and bit 1 the right.
const exact_choice = 4
const refused = i32(0x7fff_ffff)

// The lanes start out identical, so all but one get a handicap that soon has them replaced.
pub const handicap = 1 << 20

// Rounds the first `count` samples of the problem.
pub simd fn search(problem: Problem, count: Size, left: Grid, right: Grid) -> Rounded {
  require count <= problem.heights.count(), count <= blocks.max_samples
  proved require problem.is_whole()
  claim result.heights.count() == count and -(1 << 40) <= result.price <= 1 << 40

  left_targets = targets(left, problem.heights.left[..count], problem.reach)
  right_targets = targets(right, problem.heights.right[..count], problem.reach)
  var left_rail = Lanes.new(left), right_rail = Lanes.new(right)
  var totals = WindowTotals.new(problem, count)
  var spent = [i32(handicap); width], price = 0
  spent[0] = 0
  var trail = List<Trace>()
  trail.reserve(count)

  for t in 0..count {
    invariant totals.covers(count)

    a = left_rail.options(left_targets[t])
    b = right_rail.options(right_targets[t])
    var offers = [[i32(0); width]; 5]
    for k in 0..width {
      base = (spent[k] <<% 6) | i32.wrap(k)
      offers[0][k] = (base +% a.down[k] +% b.down[k]) | a.no_down[k] | b.no_down[k]
      offers[1][k] = (base +% a.up[k] +% b.down[k] +% 8) | a.no_up[k] | b.no_down[k]
      offers[2][k] = (base +% a.down[k] +% b.up[k] +% 16) | a.no_down[k] | b.no_up[k]
      offers[3][k] = (base +% a.up[k] +% b.up[k] +% 24) | a.no_up[k] | b.no_up[k]
      offers[4][k] = base +% a.down[k] +% b.down[k] +% (exact_price * 64 + exact_choice * 8)
    }

    totals.refuse_breaches(t, a.error, b.error, left.step, right.step, edit offers)
    chosen = cheapest(offers)

    cheapest_price = chosen[0] >> 6
    price += cheapest_price
    for k in 0..width { spent[k] = (chosen[k] >> 6) -% cheapest_price }
    left_rail.follow(chosen, chosen_errors(a.error, chosen, 8, left.step))
    right_rail.follow(chosen, chosen_errors(b.error, chosen, 16, right.step))
    totals.follow(t, chosen, left_rail.error, right_rail.error)
    trail.push(Trace.of(chosen, left_rail.error, right_rail.error))
  }

  (heights, was_stuck) = trace_back(problem.heights, trail)
  Rounded { heights, left, right, price, was_stuck }
}

// Returns the row's items in the lanes that the low 3 bits of `lanes` name.
inline fn gather(row: Row, lanes: Row) -> Row {
  var result = [i32(0); width]
  for k in 0..width { result[k] = row[Int(lanes[k] & 7)] }
  result
}

// What all the candidates share at one height. The predictor is linear, so a candidate's prediction
// is the one from the original heights plus one from its own errors. The height can be very far
// from that, so the whole steps between them are taken out here.
data Target {
  steps: i32,
  scaled: i32,  // The prediction plus those steps, less the height, in units of 2^-weight_bits.
  least: i32,   // The bounds on its error.
  most: i32,
}

inline fn targets(grid: Grid, heights: [i32], reach: Reach) -> List<Target> {
  per_step = 1.0 / F64(grid.step)
  predictions = rails.scaled_predictions(grid, heights)
  List.filled_by(heights.size, t => {
    height = Int(heights[t])
    miss = height - (predictions[t] >> weight_bits)
    steps = rails.nearest_steps(miss, per_step)
    if (steps * grid.step - miss).abs() > grid.step { panic("the nearest steps are too far off") }
    Target {
      steps: i32(steps.clamp(-(1 << 28), 1 << 28)),  // Far fewer already cost the most.
      scaled: i32(predictions[t] + (steps * grid.step - height) * (1 << weight_bits)),
      least: i32(max(-reach, -(1 << 31) - height)),
      most: i32(min(reach, (1 << 31) - 1 - height)),
    }
  })
}

// One rail's last error in every candidate, and the rises between its errors, with the newest
// first.
type Lanes {
  error: Row,
  rises: [Row; order],
  weights: [Row; order],
  step: i32,
  per_step: F32,
  per_error: i32,
}

// The error of rounding down, the prices of down and up in an offer's units, and `refused` for
// whichever moves the height too far.
data Options { error: Row, down: Row, up: Row, no_down: Row, no_up: Row }

inline fn Lanes.new(grid: Grid) -> Lanes {
  var weights = [[i32(0); width]; order]
  for lag in 0..order { weights[lag] = [i32(grid.weights[lag]); width] }

  Lanes {
    error: [0; width],
    rises: [[0; width]; order],
    weights,
    step: i32(grid.step),
    per_step: F32(1) / F32(grid.step),
    per_error: i32((error_price << 16) / grid.step),
  }
}

inline fn Lanes.options(self, target: Target) -> Options {
  var scaled = [target.scaled; width]
  for lag in reverse 0..order {
    for k in 0..width { scaled[k] = scaled[k] +% @weights[lag][k] *% @rises[lag][k] }
  }

  step = @step
  var error = [i32(0); width], steps = [i32(0); width]
  for k in 0..width {
    lane_miss = 0 -% @error[k] -% (scaled[k] >> weight_bits)

    // The nearest whole number is either the floor or one more than it.
    nearest = nearest_whole(F32(lane_miss) * @per_step)
    over = nearest *% step -% lane_miss
    error[k] = if over > 0 { over -% step } else { over }
    steps[k] = target.steps +% if over > 0 { nearest -% 1 } else { nearest }
  }

  var down = [i32(0); width], up = [i32(0); width]
  var no_down = [i32(0); width], no_up = [i32(0); width]
  for k in 0..width {
    down[k] = min(max(steps[k], 0 -% steps[k]), 7)
    up[k] = min(max(steps[k] +% 1, -1 -% steps[k]), 7)
    no_down[k] = if error[k] < target.least { refused } else { 0 }
    no_up[k] = if error[k] +% step > target.most { refused } else { 0 }
  }

  (down, up) = (gather(step_prices, down), gather(step_prices, up))
  for k in 0..width {
    down[k] = (down[k] +% (((0 -% error[k]) *% @per_error) >> 16)) <<% 6
    up[k] = (up[k] +% (((error[k] +% step) *% @per_error) >> 16)) <<% 6
  }

  Options { error, down, up, no_down, no_up }
}

// Adding 1.5 * 2^23 leaves a float with no fraction, and with the whole number in its low bits.
// That works up to 2^22, and a lane's miss is less than 2^22.
inline fn nearest_whole(x: F32) -> i32 { i32.wrap((x + 12_582_912.0).bits()) -% 0x4b40_0000 }

inline fn Lanes.follow(edit self, chosen: Row, error: Row) {
  for lag in reverse 1..order { @rises[lag] = gather(@rises[lag - 1], chosen) }
  before = gather(@error, chosen)
  for k in 0..width { @rises[0][k] = error[k] -% before[k] }
  @error = error
}

inline fn chosen_errors(down: Row, chosen: Row, up_bit: i32, step: rails.Step) -> Row {
  var errors = gather(down, chosen)
  for k in 0..width {
    rounded = errors[k] +% if chosen[k] & up_bit != 0 { i32(step) } else { 0 }
    errors[k] = if chosen[k] & (exact_choice * 8) != 0 { 0 } else { rounded }
  }

  errors
}

// Returns the cheapest eight of each lane's two cheapest offers, in order.
inline fn cheapest(offers: [Row; 5]) -> Row {
  var best = offers[4], second = [refused; width]
  for choice in 0..4 {
    for k in 0..width {
      second[k] = min(second[k], max(best[k], offers[choice][k]))
      best[k] = min(best[k], offers[choice][k])
    }
  }

  // This is a bitonic sort of all 16, without the work on the half that's dropped.
  low = sorted(best)
  high = sorted(second)
  var kept = [i32(0); width]
  for k in 0..width { kept[k] = min(low[k], high[7 - k]) }
  order_pairs<1, 1>(order_pairs<2, 2>(order_pairs<4, 4>(kept)))
}

inline fn sorted(row: Row) -> Row {
  fours = order_pairs<1, 1>(order_pairs<3, 2>(order_pairs<1, 1>(row)))
  order_pairs<1, 1>(order_pairs<2, 2>(order_pairs<7, 4>(fours)))
}

// Compares lane k with lane `k ^ flip`, and puts the larger in whichever has the bit `upper`.
inline fn order_pairs<flip, upper>(row: Row) -> Row {
  var other = [i32(0); width], result = [i32(0); width]
  for k in 0..width { other[k] = row[(k ^ flip) & 7] }
  for k in 0..width {
    result[k] = if k & upper == 0 { min(row[k], other[k]) } else { max(row[k], other[k]) }
  }

  result
}

// Each candidate's running total in each open window. A total is stored less the window's least,
// and plus the least i32, so that one signed comparison tests both bounds.
type WindowTotals {
  taps: List<LaneTap>,
  windows: List<LaneBounds>,
  rings: List<Row>,

  // Each row has ten fields of 3 bits. Counting through the rows, field n is the lane that a
  // candidate's ancestor had n samples ago.
  ancestry: List<Row>,
}

// A window's Bounds in that form: what its total starts at, and the most that it may reach.
data LaneBounds { start: i32, ceiling: i32 }

type Index = Int where 0 <= it < 1 << 49
type Shift = Int where 0 <= it < 30

// A rule's Tap, and where the lanes keep what it reads and writes.
data LaneTap {
  left: i32,
  right: i32,
  window: Index,  // The window that it adds to at the block's first sample.
  ring: Index,
  ring_mask: Index,
  delay: Index,  // The samples since the window's last tap, or the whole block if it had none.
  ancestry_row: Index,
  ancestry_shift: Shift,
  is_last: Bool,
}

// Whether all that these taps read in a block of `count` samples is in lists of these sizes.
spec fn stay_within(taps: [LaneTap], count: Int, windows: Int, rings: Int, ancestry: Int) -> Bool {
  every tap in taps {
    tap.window + count <= windows
      and tap.ring + tap.ring_mask < rings
      and tap.ancestry_row < ancestry
  }
}

spec fn WindowTotals.covers(self, count: Int) -> Bool {
  stay_within(@taps, count, @windows.size, @rings.size, @ancestry.size)
}

inline fn WindowTotals.new(problem: Problem, count: Size) -> WindowTotals {
  proved require problem.is_whole(), count <= problem.heights.count(), count <= blocks.max_samples
  claim result.covers(count)

  var taps = List<LaneTap>(), all_windows = List<LaneBounds>(), rings = List<Row>(), deepest = 0
  for rule in problem.rules {
    longest = rule.taps.first()?.lead else continue
    ring_size = 1 << longest.bit_width()
    for i, tap in rule.taps {
      delay = if i == 0 { count } else { min(rule.taps[i - 1].lead - tap.lead, count) }
      depth = if delay < count { delay - 1 } else { 0 }
      deepest = max(deepest, depth)
      taps.push(LaneTap {
        left: tap.left,
        right: tap.right,
        window: all_windows.size + tap.lead,
        ring: rings.size,
        ring_mask: ring_size - 1,
        delay,
        ancestry_row: depth / 10,
        ancestry_shift: depth % 10 * 3,
        is_last: i == rule.taps.size - 1,
      })
    }

    rings.grow_by(ring_size, [0; width])
    for bounds in rule.windows[..count + longest] {
      start = i32(-(1 << 31)) -% bounds.least
      all_windows.push(LaneBounds { start, ceiling: start +% bounds.most })
    }
  }

  WindowTotals {
    taps,
    windows: all_windows,
    rings,
    ancestry: List.filled(deepest / 10 + 1, [i32(0); width]),
  }
}

// Refuses each offer that would put a window out of bounds. `left` and `right` are the errors of
// rounding down.
inline fn WindowTotals.refuse_breaches(
  edit self,
  t: Size,
  left: Row,
  right: Row,
  left_step: rails.Step,
  right_step: rails.Step,
  edit offers: [Row; 5],
) {
  for tap in @taps {
    bounds = @windows[tap.window + t]
    slot = tap.ring + ((tap.window + t) & tap.ring_mask)
    var total = [bounds.start; width]
    if t >= tap.delay {
      var lanes = copy @ancestry[tap.ancestry_row]
      for k in 0..width { lanes[k] >>= tap.ancestry_shift }
      total = gather(@rings[slot], lanes)
    }

    @rings[slot] = total
    left_up = tap.left *% i32(left_step)
    right_up = tap.right *% i32(right_step)
    for k in 0..width {
      down = total[k] +% tap.left *% left[k] +% tap.right *% right[k]
      offers[0][k] |= if down > bounds.ceiling { refused } else { 0 }
      offers[1][k] |= if down +% left_up > bounds.ceiling { refused } else { 0 }
      offers[2][k] |= if down +% right_up > bounds.ceiling { refused } else { 0 }
      offers[3][k] |= if down +% left_up +% right_up > bounds.ceiling { refused } else { 0 }
    }
  }
}

inline fn WindowTotals.follow(edit self, t: Size, chosen: Row, left: Row, right: Row) {
  for tap in @taps {
    if tap.is_last { continue }
    slot = tap.ring + ((tap.window + t) & tap.ring_mask)
    var total = gather(@rings[slot], chosen)
    for k in 0..width {
      total[k] = total[k] +% tap.left *% left[k] +% tap.right *% right[k]
    }

    @rings[slot] = total
  }

  var carry: Row = [0, 1, 2, 3, 4, 5, 6, 7]
  for edit row in @ancestry {
    var fields = gather(row, chosen)
    for k in 0..width {
      (fields[k], carry[k]) = ((fields[k] <<% 3) | carry[k], (fields[k] >> 27) & 7)
    }

    row = fields
  }
}

// What each candidate chose at one sample. `errors` has the left rail's in its low 16 bits.
data Trace { chosen: Row, errors: Row }

inline fn Trace.of(chosen: Row, left: Row, right: Row) -> Trace {
  var errors = [i32(0); width]
  for k in 0..width { errors[k] = (left[k] & 0xffff) | (right[k] <<% 16) }
  Trace { chosen, errors }
}

// Follows the cheapest candidate back to the start of the block, and says if it was ever stuck.
fn trace_back(original: Heights, trail: [Trace]) -> (Heights, Bool) {
  require trail.size <= original.count()
  claim result.0.count() == trail.size

  var left = copy original.left[..trail.size], right = copy original.right[..trail.size]
  var lane = 0, choices = i32(0)
  for t, trace in reverse trail {
    left[t] = moved(left[t], i16.wrap(trace.errors[lane]))
    right[t] = moved(right[t], trace.errors[lane] >> 16)
    choices |= trace.chosen[lane]
    lane = trace.chosen[lane] & 7
  }

  (Heights { left, right }, choices & (exact_choice * 8) != 0)
}

inline fn moved(height: i32, error: i32) -> i32 {
  height.checked_add(error) else panic("a height was rounded out of its range")
}
