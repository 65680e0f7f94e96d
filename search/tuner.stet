// Chooses the grid's step, and rounds blocks with it.
//
// A coarser grid has cheaper codes, until the search is stuck so often that exact samples cost more
// than that saves. Where that happens depends on both the formulas and the track, so it's found by
// trial. The step only affects the size of the output, and never its accuracy.

import ../codec/blocks
import ../codec/rails { Step }
import ../geometry/formulas { Heights }
import ./beam { Rounded }
import ./windows { Problem }

const trial_size = 1024
const samples_between_tunings = 1 << 17
const notable_fall = 10  // In the percentage of track that's near a limit.

type Rate = Int where -(1 << 40) <= it <= 1 << 40

// How a step did at the start of a block. `rate` is the search's price for each sample.
data Trial { step: Step, bytes: Size, rate: Rate, was_stuck: Bool }

pub type Tuner {
  best: Trial? = none,
  evidence: Size = 0,  // How much track `best` was chosen on.
  samples_since: Size = 0,

  // Each formula's `percent_near_limit`, at the start of the block that `best` was chosen on.
  near_limits: List<Size> = [],
}

pub fn Tuner.new() -> Tuner { Tuner {} }

// In a flush, the block's last `constrained` samples may have to stay exact.
pub fn Tuner.round(edit self, problem: Problem, constrained: Size) -> Rounded {
  require 1 <= problem.heights.count() <= blocks.max_samples
  proved require problem.is_whole()
  claim result.heights.count() == problem.heights.count()

  if problem.reach == 0 {
    (left, right) = fit_grids(problem.heights, 1)
    return Rounded { heights: problem.heights, left, right, price: 0, was_stuck: false }
  }

  count = problem.heights.count()

  // A flush's block can be tiny, or mostly exact, which favors a step that's far too fine for other
  // track. Its price wouldn't show that, so a step isn't kept for a block that has more to go on.
  evidence = min(max(count - constrained, 0), trial_size)
  if @best is some(best)
      and evidence <= @evidence
      and @samples_since + count <= samples_between_tunings
      and not @has_left_limit(problem) {
    @samples_since += count
    block = round_with(problem, problem.heights, best.step)
    if is_similar(rate_of(block), best.rate) { return block }
  }

  // If the track leaves a limit within this block, the block's start doesn't speak for the rest.
  trial_count = min(count, trial_size)
  @near_limits = problem.rules.map(rule => rule.percent_near_limit(trial_count, problem.reach))
  best = tune(problem, if @has_left_limit(problem) { count } else { trial_count })
  (@best, @evidence, @samples_since) = (best, evidence, 0)
  round_with(problem, problem.heights, best.step)
}

// Whether the block is near some limit notably less often than the track was at the last tuning.
// The price needn't show that. A stop at a limit has many exact samples, and favors a step so
// coarse that moving track would have about as many.
fn Tuner.has_left_limit(self, problem: Problem) -> Bool {
  require problem.heights.count() > 0
  proved require problem.is_whole()

  count = problem.heights.count()
  for i, rule in problem.rules {
    // Most formulas were hardly ever near a limit, so their windows needn't be counted.
    if @near_limits.get(i) is some(before)
        and before > notable_fall
        and before - rule.percent_near_limit(count, problem.reach) > notable_fall {
      return true
    }
  }

  false
}

// A large change in price means that the track has changed its character. Half a bit is added to
// each side so that small changes to a price near 0 don't count.
fn is_similar(rate: Rate, other: Rate) -> Bool {
  2 * (max(rate, other) + 8) <= 3 * (min(rate, other) + 8)
}

// Halves the step until the search is never stuck, and then looks closer around the best so far.
// Each trial is on the block's first `count` samples.
fn tune(problem: Problem, count: Size) -> Trial {
  require 1 <= count <= min(problem.heights.count(), blocks.max_samples)
  proved require problem.is_whole()

  sample = problem.heights.part(0, count)
  coarsest = 2 * problem.reach + 1
  var latest = trial(problem, sample, coarsest)
  var best = latest
  while latest.was_stuck and latest.step > 1 {
    decreases latest.step

    latest = trial(problem, sample, latest.step / 2)
    if latest.bytes < best.bytes { best = latest }
  }

  for percent in [141, 119, 109] {
    middle = best.step
    for step in [middle * 100 / percent, middle * percent / 100] {
      if step == middle or not (1 <= step <= coarsest) { continue }
      latest = trial(problem, sample, step)
      if latest.bytes < best.bytes { best = latest }
    }
  }

  best
}

fn trial(problem: Problem, sample: Heights, step: Step) -> Trial {
  require 1 <= sample.count() <= min(problem.heights.count(), blocks.max_samples)
  proved require problem.is_whole()
  claim result.step == step

  block = round_with(problem, sample, step)
  var out = List<u8>()
  rails.write(block.left, block.heights.left, edit out)
  rails.write(block.right, block.heights.right, edit out)
  Trial { step, bytes: out.size, rate: rate_of(block), was_stuck: block.was_stuck }
}

// `heights` is the problem's heights, or the first of them.
fn round_with(problem: Problem, heights: Heights, step: Step) -> Rounded {
  require 1 <= heights.count() <= min(problem.heights.count(), blocks.max_samples)
  proved require problem.is_whole()

  (left, right) = fit_grids(heights, step)
  beam.search(problem, heights.count(), left, right)
}

fn fit_grids(heights: Heights, step: Step) -> (rails.Grid, rails.Grid) {
  require heights.count() > 0

  (rails.fit_grid(heights.left, step), rails.fit_grid(heights.right, step))
}

fn rate_of(block: Rounded) -> Rate {
  require block.heights.count() > 0
  proved require -(1 << 40) <= block.price <= 1 << 40

  block.price / block.heights.count()
}
