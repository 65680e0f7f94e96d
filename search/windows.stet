// Turns a profile into the bounds that the search has to respect in one block.
//
// A window is one formula at one place. The search rounds samples in order, so it adds a window's
// errors a few at a time, and it keeps the total within bounds after every one of them. It can
// therefore leave all later samples exact and break nothing. That's why it's never truly stuck, and
// why a block never leaves the next one with a window that can't be satisfied.
//
// After a flush, some windows end in samples that haven't been measured. Their bounds have to be
// safe whatever those turn out to be.

import ../geometry/formulas { Formula, Heights }
import ../geometry/promises { Profile }

// The search works in 32-bit lanes. To fit them, it uses less of a huge tolerance than it might.
const max_error = 32_767
const max_total = 1 << 29

pub type Reach = Int where 0 <= it <= max_error

// All of a formula's terms at one offset. At sample t of a block, it adds to window `t + lead`.
pub data Tap { lead: Lead, left: i32, right: i32 }
pub type Lead = Int where 0 <= it < 1 << 16

// What the errors in this block may add to one window. It always includes 0.
pub data Bounds { least: i32, most: i32 }

// A formula's taps, in the order that a window meets them, and each window that the block may
// touch. A window's bounds are `full_width` apart, unless a limit narrows them.
pub data Rule { taps: List<Tap>, windows: List<Bounds>, full_width: Int }

// Of the windows that end in the block's first `count` samples, the percentage that have a limit so
// near that it hinders rounding.
pub fn Rule.percent_near_limit(self, count: Size, reach: Reach) -> Size {
  require 1 <= count <= @windows.size

  weight = @taps.map(tap => Int(tap.left).abs() + Int(tap.right).abs()).max() else return 0
  near = @windows[..count].count(bounds => {
    (least, most) = (Int(bounds.least), Int(bounds.most))
    is_narrowed = most - least < @full_width

    // With a huge tolerance, even a limit that's far off narrows a window. It only hinders rounding
    // if it leaves less room than the error of one sample could take up.
    is_narrowed and min(-least, most) < i128(weight) * reach
  })

  100 * near / count
}

// `reach` is the most that a height may move.
pub data Problem { heights: Heights, reach: Reach, rules: List<Rule> }

// Whether the search will find each window that these taps add to in a block of `count` samples.
pub spec fn Rule.covers(self, count: Int) -> Bool {
  count <= @windows.size
    and are_in_order(@taps)
    and every tap in @taps { count + tap.lead <= @windows.size }
}

pub spec fn are_in_order(taps: [Tap]) -> Bool {
  every i in 0..taps.size {
    every j in 0..i { taps[j].lead > taps[i].lead }
  }
}

pub spec fn Problem.is_whole(self) -> Bool {
  every rule in @rules { rule.covers(@heights.count()) }
}

// Describes the block of `count` samples at `start`. In `current`, the samples before the block are
// rounded and the rest are exact. Both have to extend for the profile's span on each side of the
// block, unless the run itself ends sooner. Their last `unmeasured` samples only hold the places of
// ones that are still to come, and may be any heights that are the same in both.
pub simd fn problem(
  profile: Profile,
  original: Heights,
  current: Heights,
  start: Size,
  count: Size,
  unmeasured: Size = 0,
) -> Problem {
  require original.count() == current.count(), start + count <= original.count()
  claim result.heights.count() == count and result.is_whole()

  rules = profile.formulas.map(formula => Rule {
    taps: taps_of(formula),
    windows: windows_of(formula, original, current, start, count, unmeasured),
    full_width: 2 * min(Int(formula.tolerance) * formula.divisor, max_total),
  })

  var reach = min(Int(profile.height_tolerance), max_error)
  for rule in rules {
    for tap in rule.taps {
      reach = min(reach, max_total / (Int(tap.left).abs() + Int(tap.right).abs()))
    }
  }

  Problem { heights: original.part(start, start + count), reach, rules }
}

fn taps_of(formula: Formula) -> List<Tap> {
  claim are_in_order(result)
  claim every tap in result {
    tap.lead <= formula.behind() + formula.ahead() and (tap.left != 0 or tap.right != 0)
  }

  ahead = formula.ahead()
  var taps = List<Tap>()
  terms = formula.terms.sorted_by(term => term.offset)
  for done, term in terms {
    invariant are_in_order(taps)
    invariant every tap in taps {
      done > 0
        and ahead - terms[done - 1].offset <= tap.lead <= formula.behind() + ahead
        and max(Int(tap.left).abs(), Int(tap.right).abs()) <= done << 15
    }

    lead = ahead - term.offset
    if taps.last()?.lead != lead { taps.push(Tap { lead, left: 0, right: 0 }) }
    edit tap = taps[taps.size - 1]
    if term.rail is :left { tap.left += term.weight } else { tap.right += term.weight }
  }

  taps.retain(tap => tap.left != 0 or tap.right != 0)
  taps
}

fn windows_of(
  formula: Formula,
  original: Heights,
  current: Heights,
  start: Size,
  count: Size,
  unmeasured: Size,
) -> List<Bounds> {
  require original.count() == current.count(), start + count <= original.count()
  claim result.size == count + formula.behind() + formula.ahead()

  span = formula.behind() + formula.ahead()

  // A window that reaches past an end of the run isn't judged, so it keeps these wide bounds.
  var windows = List.filled(count + span, Bounds { least: -max_total, most: max_total })
  from = max(start - span, 0)
  sums =
    formulas.sums_along(formula, original.part(from, min(start + count + span, original.count())))

  // The windows that began in earlier blocks have used up some of their leeway.
  so_far = formulas.sums_along(formula, current.part(from, min(start + span, current.count())))
  known_sums = original.count() - unmeasured - from - span
  for i, sum in sums {
    leeway = if i < known_sums {
      promises.leeway(formula, sum)
    } else {
      promises.blind_leeway(formula)
    }

    used = if i < so_far.size { so_far[i] - sum } else { 0 }
    if not (leeway.least <= used <= leeway.most) { panic("a block left a window out of bounds") }
    windows[from + span - start + i] = Bounds {
      least: i32(max(leeway.least - used, -max_total)),
      most: i32(min(leeway.most - used, max_total)),
    }
  }

  windows
}
