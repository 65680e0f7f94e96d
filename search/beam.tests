import random
import ../geometry/formulas { Formula, Rail, Sample, Term }
import ../geometry/promises { Profile }

// The plain version of the search. Each candidate is a whole list of heights, and everything about
// it is worked out again from that list.
data Candidate { left: List<i32> = [], right: List<i32> = [], price: Int, was_stuck: Bool = false }

fn steps_down(grid: Grid, chosen: [i32], height: i32) -> (Int, Int) {
  past = List.filled(order + 1, grid.origin) + chosen.last_items(order + 1)
  var rise = 0
  for lag, weight in grid.weights {
    rise += weight * (Int(past[past.size - 1 - lag]) - past[past.size - 2 - lag])
  }

  prediction = past[past.size - 1] + (rise + 128).floor_div(256)
  steps = (Int(height) - prediction).floor_div(grid.step)
  (steps, prediction + steps * grid.step)
}

fn price_of(grid: Grid, steps: Int, error: Int) -> Int {
  step_prices[min(steps.abs(), 7)] + error.abs() * (error_price * 65_536 / grid.step) / 65_536
}

fn is_in_bounds(problem: Problem, candidate: Candidate) -> Bool {
  t = candidate.left.size - 1
  problem.rules.all(rule => rule.taps.all(newest => {
    window = t + newest.lead
    var total = 0
    for tap in rule.taps {
      at = window - tap.lead
      if 0 <= at <= t {
        total += tap.left * (Int(candidate.left[at]) - problem.heights.left[at])
        total += tap.right * (Int(candidate.right[at]) - problem.heights.right[at])
      }
    }

    rule.windows[window].least <= total <= rule.windows[window].most
  }))
}

fn plain_search(problem: Problem, left: Grid, right: Grid) -> Rounded {
  var beam =
    List.filled_by(width, lane => Candidate { price: if lane == 0 { 0 } else { handicap } })
  for t in 0..problem.heights.count() {
    (true_left, true_right) = (problem.heights.left[t], problem.heights.right[t])
    var offers = List<((Int, Int, Int), Candidate)>()
    for lane, parent in beam {
      (left_steps, left_down) = steps_down(left, parent.left, true_left)
      (right_steps, right_down) = steps_down(right, parent.right, true_right)
      var children = List<((Int, Int, Int), Candidate)>()
      for choice in 0..5 {
        (left_up, right_up) = (choice % 2, choice / 2 % 2)
        a = if choice == 4 { Int(true_left) } else { left_down + left_up * left.step }
        b = if choice == 4 { Int(true_right) } else { right_down + right_up * right.step }
        if (a - true_left).abs() > problem.reach or (b - true_right).abs() > problem.reach {
          continue
        }

        price = parent.price
          + price_of(left, left_steps + left_up, left_down + left_up * left.step - true_left)
          + price_of(right, right_steps + right_up, right_down + right_up * right.step - true_right)
          + if choice == 4 { exact_price } else { 0 }
        new_left = i32.of(a) else continue
        new_right = i32.of(b) else continue
        child = Candidate {
          left: parent.left + [new_left],
          right: parent.right + [new_right],
          price,
          was_stuck: parent.was_stuck or choice == 4,
        }

        if is_in_bounds(problem, child) { children.push(((price, choice, lane), child)) }
      }

      offers.extend(children.sorted_by(child => child.0).first_items(2))
    }

    beam = offers.sorted_by(offer => offer.0).first_items(width).map(offer => offer.1)
  }

  best = beam[0]
  heights = Heights { left: best.left, right: best.right }
  Rounded { heights, left, right, price: best.price, was_stuck: best.was_stuck }
}

fn unmarked(heights: Heights) -> List<Sample> {
  List.filled_by(heights.count(), i => Sample {
    distance: 0,
    left: heights.left[i],
    right: heights.right[i],
  })
}

fn whole_run(profile: Profile, heights: Heights) -> Problem {
  windows.problem(profile, heights, heights, 0, heights.count())
}

fn random_formula(edit rng: random.Rng, scale: Int) -> Formula {
  terms = List.filled_by(rng.between(1, 5), _ => Term {
    rail: Rail.all[rng.below(2)],
    offset: i16(rng.between(-14, 14)),
    weight: i16(rng.between(-2, 2)),
  })

  level = i32(rng.below(4 * scale))
  Formula { name: "random", terms, tolerance: u32(rng.below(4 * scale)), limits: [:above(level)] }
}

test "the search makes the plain version's choices" (seed: Int) {
  var rng = random.new(seed)
  scale = [3, 100, 30_000][rng.below(3)]
  profile = Profile {
    height_tolerance: u32(scale),
    formulas: List.filled_by(rng.below(4), _ => random_formula(edit rng, scale)),
  }

  heights = Heights {
    left: List.filled_by(50, i => i32(i * scale / 3 + rng.below(3 * scale))),
    right: List.filled_by(50, i => i32(i * i * scale / 90 - rng.below(3 * scale))),
  }

  left = rails.fit_grid(heights.left, rng.between(1, 2 * scale))
  right = rails.fit_grid(heights.right, rng.between(1, 2 * scale))
  problem = whole_run(profile, heights)
  found = search(problem, 50, left, right)
  expect found == plain_search(problem, left, right)
  expect promises.are_kept(profile, unmarked(heights), unmarked(found.heights))
}

test "it does so for extreme heights, weights and grids" (
  pairs: List<(i32, i32)>,
  weights: (i16, i16, i16),
  tolerances: (u32, u32),
  grids: (Grid, Grid),
) {
  terms: List<Term> = [
    Term { rail: :left, offset: -1, weight: weights.0 },
    Term { rail: :right, offset: -1, weight: weights.1 },
    Term { rail: :left, offset: 1, weight: weights.2 },
  ]
  formula = Formula { name: "extreme", terms, tolerance: tolerances.0 }
  profile = Profile { height_tolerance: tolerances.1, formulas: [formula] }
  heights = Heights { left: pairs.map(pair => pair.0), right: pairs.map(pair => pair.1) }
  problem = whole_run(profile, heights)
  found = search(problem, pairs.size, grids.0, grids.1)
  expect found == plain_search(problem, grids.0, grids.1)
  expect promises.are_kept(profile, unmarked(heights), unmarked(found.heights))
}

fn level_grid(step: rails.Step) -> Grid { Grid { step, origin: 0, weights: [0; order] } }

test "it passes up the nearest value for a cheaper one" {
  heights = Heights { left: [6, 7, 6], right: [0, -6, 0] }
  problem = whole_run(Profile { height_tolerance: 7 }, heights)
  expect search(problem, 3, level_grid(10), level_grid(10)).heights
    == Heights { left: [0, 0, 0], right: [0, 0, 0] }
}

test "it pays more now to avoid being stuck later" {
  // Rounding 4 down to 0 is nearer and cheaper, but then there's no way to round the 7.
  terms: List<Term> = [
    Term { rail: :left, offset: -1, weight: -1 },
    Term { rail: :left, offset: 0, weight: 1 },
  ]
  formula = Formula { name: "rise", terms, tolerance: 6 }
  heights = Heights { left: [4, 7], right: [0, 0] }
  problem = whole_run(Profile { height_tolerance: 6, formulas: [formula] }, heights)
  expect search(problem, 2, level_grid(10), level_grid(10)).heights.left == [10, 10]
}

test "it falls back to the exact sample when no rounding will do" {
  heights = Heights { left: [1, 5, 16], right: [0, 0, 0] }
  problem = whole_run(Profile { height_tolerance: 2 }, heights)
  expect search(problem, 3, level_grid(10), level_grid(10)).heights.left == [0, 5, 15]
}
