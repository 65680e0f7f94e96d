// Chooses the grid's step, and rounds blocks with it.
//
// A coarser grid has cheaper codes, until the search is stuck so often that exact samples cost more
// than that saves. Where that happens depends on both the formulas and the track, so it's found by
// trial. The step only affects the size of the output, and never its accuracy.

import ../codec/blocks
import ../codec/rails { Step }
import ../geometry/formulas { Heights }
import ./beam { Rounded }
import ./windows { Problem }

const trial_size = 1024
const samples_between_tunings = 1 << 17
const notable_fall = 10  // In the percentage of track that's near a limit.

type Rate = Int where -(1 << 40) <= it <= 1 << 40

// How a step did at the start of a block. `rate` is the search's price for each sample.
data Trial { step: Step, bytes: Size, rate: Rate, was_stuck: Bool }

// The step that did best, and what's known of the track that it was chosen on.
data Tuning {
  best: Trial,
  evidence: Size,           // How many of that track's samples could be rounded freely.
  near_limits: List<Size>,  // Each formula's `percent_near_limit`, at the start of that block.
  samples_since: Size = 0,
}

pub type Tuner { latest: Tuning? = none }

pub fn Tuner.new() -> Tuner { Tuner {} }

// In a flush, formulas read the block together with `unmeasured` samples that are still to come,
// and as many at its end may have to stay exact.
pub fn Tuner.round(edit self, problem: Problem, unmeasured: Size) -> Rounded {
  require 1 <= problem.heights.count() <= blocks.max_samples
  proved require problem.is_whole()
  claim result.heights.count() == problem.heights.count()

  if problem.reach == 0 {
    (left, right) = fit_grids(problem.heights, 1)
    return Rounded { heights: problem.heights, left, right, price: 0, was_stuck: false }
  }

  count = problem.heights.count()
  evidence = min(max(count - unmeasured, 0), trial_size)
  if edit @latest is some(tuning) and tuning.may_suit(problem, evidence) {
    tuning.samples_since += count
    block = round_with(problem, problem.heights, tuning.best.step)
    if is_similar(rate_of(block), tuning.best.rate) { return block }
  }

  fresh = Tuning.new(problem, evidence)
  block = round_with(problem, problem.heights, fresh.best.step)
  @latest = fresh
  block
}

fn Tuning.new(problem: Problem, evidence: Size) -> Tuning {
  require 1 <= problem.heights.count() <= blocks.max_samples
  proved require problem.is_whole()

  count = problem.heights.count()
  trial_count = min(count, trial_size)
  at_start = problem.rules.map(rule => rule.percent_near_limit(trial_count, problem.reach))

  // If the track leaves a limit within this block, the block's start doesn't speak for the rest.
  leaves_limit = is_near_limit_less_often(problem, than: at_start)
  best = best_trial(problem, if leaves_limit { count } else { trial_count })
  Tuning { best, evidence, near_limits: at_start }
}

// Whether its step is worth trying on this block, which has `evidence` of its own to offer.
fn Tuning.may_suit(self, problem: Problem, evidence: Size) -> Bool {
  require problem.heights.count() > 0
  proved require problem.is_whole()

  // A flush's block can be tiny, or mostly exact, which favors a step that's far too fine for other
  // track. Its price wouldn't show that, so a step isn't kept for a block that has more to go on.
  if evidence > @evidence { return false }
  if @samples_since + problem.heights.count() > samples_between_tunings { return false }

  // Nor need the price show that the track has left a limit since. A stop at a limit has many exact
  // samples, and favors a step so coarse that moving track would have about as many.
  not is_near_limit_less_often(problem, than: @near_limits)
}

// Whether, for some formula, the whole block's `percent_near_limit` is notably less than the given
// one.
fn is_near_limit_less_often(problem: Problem, than: [Size]) -> Bool {
  require problem.heights.count() > 0
  proved require problem.is_whole()

  count = problem.heights.count()
  for i, rule in problem.rules {
    // Most formulas were hardly ever near a limit, so their windows needn't be counted.
    if than.get(i) is some(before)
        and before > notable_fall
        and before - rule.percent_near_limit(count, problem.reach) > notable_fall {
      return true
    }
  }

  false
}

// A large change in price means that the track has changed its character. Half a bit is added to
// each side so that small changes to a price near 0 don't count.
fn is_similar(rate: Rate, other: Rate) -> Bool {
  2 * (max(rate, other) + 8) <= 3 * (min(rate, other) + 8)
}

// Halves the step until the search is never stuck, and then looks closer around the best so far.
// Each trial is on the block's first `count` samples.
fn best_trial(problem: Problem, count: Size) -> Trial {
  require 1 <= count <= min(problem.heights.count(), blocks.max_samples)
  proved require problem.is_whole()

  sample = problem.heights.part(0, count)
  coarsest = 2 * problem.reach + 1
  var latest = trial(problem, sample, coarsest)
  var best = latest
  while latest.was_stuck and latest.step > 1 {
    decreases latest.step

    latest = trial(problem, sample, latest.step / 2)
    if latest.bytes < best.bytes { best = latest }
  }

  for percent in [141, 119, 109] {
    middle = best.step
    for step in [middle * 100 / percent, middle * percent / 100] {
      if step == middle or not (1 <= step <= coarsest) { continue }
      latest = trial(problem, sample, step)
      if latest.bytes < best.bytes { best = latest }
    }
  }

  best
}

fn trial(problem: Problem, sample: Heights, step: Step) -> Trial {
  require 1 <= sample.count() <= min(problem.heights.count(), blocks.max_samples)
  proved require problem.is_whole()
  claim result.step == step

  block = round_with(problem, sample, step)
  var out = List<u8>()
  rails.write(block.left, block.heights.left, edit out)
  rails.write(block.right, block.heights.right, edit out)
  Trial { step, bytes: out.size, rate: rate_of(block), was_stuck: block.was_stuck }
}

// `heights` is the problem's heights, or the first of them.
fn round_with(problem: Problem, heights: Heights, step: Step) -> Rounded {
  require 1 <= heights.count() <= min(problem.heights.count(), blocks.max_samples)
  proved require problem.is_whole()

  (left, right) = fit_grids(heights, step)
  beam.search(problem, heights.count(), left, right)
}

fn fit_grids(heights: Heights, step: Step) -> (rails.Grid, rails.Grid) {
  require heights.count() > 0

  (rails.fit_grid(heights.left, step), rails.fit_grid(heights.right, step))
}

fn rate_of(block: Rounded) -> Rate {
  require block.heights.count() > 0
  proved require -(1 << 40) <= block.price <= 1 << 40

  block.price / block.heights.count()
}
