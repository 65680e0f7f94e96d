// The team's formulas and limits, and how a formula is worked out along a run.

import ./meaning

pub type Rail = left | right

// Heights are in any one unit, such as micrometres, and distances may be in another.
pub data Sample { distance: Int, left: i32, right: i32 }

// The heights of a stretch of track, with each rail in a list of its own for the inner loops.
pub data Heights { left: List<i32> = [], right: List<i32> = [] } where left.size == right.size

pub spec fn Heights.holds(self, run: [Sample]) -> Bool {
  @left.size == run.size
    and every i in 0..run.size { @left[i] == run[i].left and @right[i] == run[i].right }
}

pub fn Heights.of(samples: [Sample]) -> Heights {
  claim result.holds(samples)

  Heights { left: samples.map(sample => sample.left), right: samples.map(sample => sample.right) }
}

pub fn Heights.count(self) -> Size { @left.size }

pub fn Heights.part(self, from: Size, to: Size) -> Heights {
  require from <= to <= @count()

  Heights { left: copy @left[from..to], right: copy @right[from..to] }
}

// A weight times the height of one rail, `offset` samples after the place that's being judged.
pub data Term { rail: Rail, offset: i16, weight: i16 }

// These ranges keep all of a formula's arithmetic exact in 64 bits.
pub type Terms = List<Term> where it.size < 1 << 16
pub type Divisor = Int where 1 <= it <= 1 << 30
pub type Sum = Int where -(1 << 62) < it < 1 << 62

// A value that equals a limit doesn't exceed it.
pub type Limit = above(i32) | below(i32)

// A derived measure, whose value is the sum of its terms over its divisor. It's never rounded. The
// tolerance and the limits are in the unit of that value.
pub data Formula {
  name: Text,
  terms: Terms,
  divisor: Divisor = 1,
  tolerance: u32,
  limits: List<Limit> = [],
}

// How many samples the formula reads before its place.
pub fn Formula.behind(self) -> Size {
  claim result <= 1 << 15
  claim every term in @terms { -term.offset <= result }
  claim result == 0 or any term in @terms { -term.offset == result }

  var furthest: Size = 0
  for term in @terms { furthest = max(furthest, -Int(term.offset)) }
  furthest
}

// How many samples the formula reads after its place.
pub fn Formula.ahead(self) -> Size {
  claim result < 1 << 15
  claim every term in @terms { term.offset <= result }
  claim result == 0 or any term in @terms { term.offset == result }

  var furthest: Size = 0
  for term in @terms { furthest = max(furthest, Int(term.offset)) }
  furthest
}

// A limit that's listed twice counts once, in its first position.
pub fn distinct_limits(formula: Formula) -> List<Limit> {
  claim every limit: Limit { result.has(limit) == formula.limits.has(limit) }
  claim every i in 0..result.size {
    every j in 0..i { result[j] != result[i] }
  }

  Set.of(formula.limits).keys()
}

// Returns the sum of the terms at each place where they all fall on a sample. The first of those
// places is `behind()`.
pub fn sums_along(formula: Formula, heights: Heights) -> List<Int> {
  claim result.size == max(heights.count() - formula.behind() - formula.ahead(), 0)
  claim are_within(result, formula.terms.size * max_product)
  claim every run: List<Sample> {
    if heights.holds(run) { are_sums(formula, run, result) }
  }

  behind = formula.behind()
  var sums = List.filled(max(heights.count() - behind - formula.ahead(), 0), 0)
  if sums.is_empty() { return sums }

  for done, term in formula.terms {
    invariant are_within(sums, done * max_product)
    invariant every run: List<Sample> {
      if heights.holds(run) {
        every i in 0..sums.size {
          sums[i] == meaning.total(formula.terms[..done], run, behind + i)
        }
      }
    }

    rail = if term.rail is :left { heights.left[..] } else { heights.right[..] }
    start = behind + term.offset
    add_weighted(edit sums, rail[start..start + sums.size], term.weight)
  }

  sums
}

// Whether these are the formula's sums at every place where it's judged, in order.
pub spec fn are_sums(formula: Formula, run: [Sample], sums: [Int]) -> Bool {
  sums.size == max(run.size - formula.behind() - formula.ahead(), 0) and every i in 0..sums.size {
    sums[i] == meaning.total(formula.terms, run, formula.behind() + i)
  }
}

// The most that a weight times a height can be.
pub const max_product = 1 << 46

pub spec fn are_within(sums: [Int], bound: Int) -> Bool {
  every sum in sums { -bound <= sum <= bound }
}

pub simd fn add_weighted(edit sums: [Int], heights: [i32], weight: i16) {
  require heights.size == sums.size
  proved require are_within(sums, 1 << 62)
  claim every i in 0..sums.size { sums[i] == (old sums)[i] + heights[i] * weight }

  for i in 0..sums.size { sums[i] += Int(heights[i]) * Int(weight) }
}

// Says whether the value `sum / divisor` is past the limit.
pub fn Limit.is_exceeded(self, sum: Int, divisor: Divisor) -> Bool {
  match self {
    :above(level) => sum > Int(level) * divisor
    :below(level) => sum < Int(level) * divisor
  }
}
