// A slow report that follows the words of README.md and NOTES.md, and random runs to compare the
// package's with it on. It uses none of the package's own arithmetic.

import random
import trackgeo { Criteria, Defect, Entry, Formula, Gap, Limit, Rail, Sample, Term, Value }
import ./judge

pub fn report(criteria: Criteria, run: [Sample]) -> List<Entry> {
  // Each entry has its last sample, its formula's position and its limit's.
  var found = List<((Int, Int, Int), Entry)>()
  for after in 1..run.size {
    if has_gap(criteria, run, after - 1, after) {
      gap = Gap { first: run[after - 1].distance, last: run[after].distance }
      found.push(((after, -1, -1), :gap(gap)))
    }
  }

  for position, formula in criteria.formulas {
    for rank, limit in formula.limits {
      if formula.limits[..rank].has(limit) { continue }
      for group in groups(criteria, run, faults(criteria, run, formula, rank)) {
        last = group[group.size - 1]
        sign = if limit is :above(_) { -1 } else { 1 }
        worst = group.sorted_by(fault => (sign * fault.sum, fault.place))[0]
        defect = Defect {
          formula: position,
          limit,
          first: run[group[0].place].distance,
          last: run[last.place].distance,
          places: group.size,
          peak: Value { sum: worst.sum, divisor: formula.divisor },
          peak_at: run[worst.place].distance,
        }

        found.push(((last.place, position, rank), :defect(defect)))
      }
    }
  }

  found.sorted_by(((key, _)) => key).map(((_, entry)) => entry)
}

// The entries of the run's report that touch the stretch, or none if the stretch is refused.
pub fn touching(run: [Sample], entries: [Entry], from: Int, to: Int) -> List<Entry>? {
  if max(from, (try run.first()).distance) > min(to, (try run.last()).distance) { return none }
  entries.filter(entry => span(entry).0 <= to and from <= span(entry).1)
}

pub fn span(entry: Entry) -> (Int, Int) {
  match entry {
    :gap(gap) => (gap.first, gap.last)
    :defect(defect) => (defect.first, defect.last)
  }
}

fn apart(run: [Sample], earlier: Int, later: Int) -> i128 {
  i128(run[later].distance) - run[earlier].distance
}

fn has_gap(criteria: Criteria, run: [Sample], one: Int, other: Int) -> Bool {
  for before in min(one, other)..max(one, other) {
    if apart(run, before, before + 1) > criteria.longest_step { return true }
  }

  false
}

data Fault { place: Int, sum: Int }

fn faults(criteria: Criteria, run: [Sample], formula: Formula, rank: Size) -> List<Fault> {
  var found = List<Fault>()
  for place in 0..run.size {
    sum = judge.scaled_value(formula, run, place) else continue
    if not judge.exceeded(formula, sum)[rank] { continue }
    if formula.terms.any(term => has_gap(criteria, run, place, place + term.offset)) { continue }
    found.push(Fault { place, sum: Int(sum) })
  }

  found
}

fn groups(criteria: Criteria, run: [Sample], all: [Fault]) -> List<List<Fault>> {
  var found = List<List<Fault>>()
  for i, fault in all {
    if i == 0 or not joins(criteria, run, all[i - 1].place, fault.place) { found.push([]) }
    found[found.size - 1].push(fault)
  }

  found
}

fn joins(criteria: Criteria, run: [Sample], earlier: Int, later: Int) -> Bool {
  (later == earlier + 1 or apart(run, earlier, later) <= criteria.joining_distance)
    and not has_gap(criteria, run, earlier, later)
}

// Its markers often repeat and sometimes jump. It has so few heights that peaks often tie, and it
// may be level for most of its length.
pub fn random_run(edit rng: random.Rng, count: Size) -> List<Sample> {
  roughness = rng.float()
  var distance = -9
  List.filled_by(count, _ => {
    distance += rng.below(if rng.chance(0.15) { 8 } else { 3 })
    reach = if rng.chance(roughness) { 2 } else { 0 }
    Sample { distance, left: i32(rng.between(-reach, reach)), right: i32(rng.between(0, reach)) }
  })
}

pub fn random_criteria(edit rng: random.Rng) -> Criteria {
  Criteria {
    formulas: List.filled_by(rng.below(4), _ => random_formula(edit rng)),
    longest_step: rng.below(8),
    joining_distance: [0, rng.below(4), rng.below(15), Int.max_value()][rng.below(4)],
  }
}

fn random_formula(edit rng: random.Rng) -> Formula {
  reach = rng.below(5)
  terms = List.filled_by(rng.below(4), _ => Term {
    rail: Rail.all[rng.below(2)],
    offset: i16(rng.between(-reach, reach)),
    weight: i16(rng.between(-2, 2)),
  })

  limits = List.filled_by(rng.below(4), _ => {
    level = i32(rng.between(-1, 2))
    if rng.chance(0.5) { Limit.above(level) } else { Limit.below(-level) }
  })

  Formula {
    name: "random",
    terms,
    divisor: rng.between(1, 2),
    tolerance: u32(rng.below(4)),
    limits,
  }
}
