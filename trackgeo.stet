// Compresses the heights of two rails, and keeps the measures that are derived from them accurate.

pub module

must only panic explicitly
must terminate

import ./codec/blocks
import ./codec/decoder
import ./codec/encoder
import ./codec/frames
import ./codec/layout
import ./codec/lookup
import ./geometry/formulas { Heights }
import ./geometry/markers
import ./geometry/meaning { height, is_in_order, is_judged, total }
import ./geometry/promises
import ./report/criteria
import ./report/entries
import ./report/meaning as report_meaning { is_report }
import ./report/reporter
import ./report/stretch
import ./report/window

pub type Sum = formulas.Sum

pub type Sample = formulas.Sample
pub type Rail = formulas.Rail
pub type Term = formulas.Term
pub type Terms = formulas.Terms
pub type Divisor = formulas.Divisor
pub type Limit = formulas.Limit
pub type Formula = formulas.Formula
pub type Profile = promises.Profile

pub type Encoder = encoder.Encoder
pub type BlockSize = blocks.BlockSize
pub type OutOfOrder = markers.OutOfOrder
pub type Decoder = decoder.Decoder
pub type Unreadable = frames.Unreadable
pub type RunEnds = lookup.RunEnds

pub type Length = criteria.Length
pub type Criteria = criteria.Criteria
pub type Entry = entries.Entry
pub type Gap = entries.Gap
pub type Defect = entries.Defect
pub type Value = entries.Value
pub type Reporter = reporter.Reporter
pub type OutsideRun = stretch.OutsideRun

// Encodes a run that's all in memory. For a longer one, use an Encoder.
pub fn encode(
  profile: Profile,
  samples: [Sample],
  block_size: BlockSize = blocks.max_samples,
) -> List<u8> fails OutOfOrder {
  claim succeeds == is_in_order(samples)
  claim if succeeds { encoder.is_record_of(result, profile, samples) }

  var run = Encoder.new(profile, block_size)
  bytes = run.push(samples)
  bytes + run.finish()
}

// Decodes a whole run into memory. For a longer one, use a Decoder.
pub fn decode(bytes: [u8]) -> List<Sample> fails Unreadable {
  claim never panics
  claim terminates
  claim succeeds == layout.is_whole(bytes)
  claim if succeeds { result == layout.contents(bytes) }

  var run = Decoder.new(), samples = List<Sample>()
  run.push(bytes, block => {
    invariant samples == run.given

    samples.extend(block)
  })

  run.finish()
  samples
}

// Returns the samples whose markers are from `from` to `to`, including both.
pub fn decode_between(bytes: [u8], from: Int, to: Int) -> List<Sample> fails Unreadable {
  claim never panics
  claim terminates
  claim if layout.is_searchable(bytes) {
    succeeds and result == lookup.between(layout.contents(bytes), from, to)
  }

  // Damage at the start is never blamed on the end.
  claim if layout.has_damaged_start(bytes) { never fails Unreadable(:unfinished) }

  var samples = List<Sample>(), witness = lookup.Witness { run: proof_only(bytes) }
  lookup.read_between(
    bytes.size,
    from,
    to,
    (offset, size) => {
      invariant witness.is_served and witness.run == bytes

      copy bytes[offset..offset + size]
    },
    found => {
      invariant samples == witness.given

      samples.extend(found)
    },
    edit witness,
  )

  samples
}

// The same for a run of `run_size` bytes that's kept elsewhere, such as in a file. `read_at(offset,
// size)` has to return those bytes of it, and `visit` gets the samples, up to a block at a time.
pub fn read_between<E>(
  run_size: Size,
  from: Int,
  to: Int,
  read_at: fn(Size, Size) -> List<u8> fails E,
  visit: fn([Sample]) fails E,
) fails E | Unreadable {
  var witness = lookup.Witness {}
  lookup.read_between(run_size, from, to, read_at, visit, edit witness)
}

// Returns a finished run's first and last markers, or none if it has no samples.
pub fn run_ends(bytes: [u8]) -> RunEnds? fails Unreadable {
  claim never panics
  claim terminates

  read_run_ends(bytes.size, (offset, size) => copy bytes[offset..offset + size])
}

// The same for a run that's kept elsewhere, with `read_at` as in `read_between`. It makes at most
// five reads, of a few headers and the last block.
pub fn read_run_ends<E>(run_size: Size, read_at: fn(Size, Size) -> List<u8> fails E) -> RunEnds?
    fails E | Unreadable {
  lookup.read_run_ends(run_size, read_at)
}

// A number of samples between two terms of a formula.
pub type Spacing = i16 where it >= 1

// The left rail's height above the right rail's.
pub fn cross_level(tolerance: u32, take limits: List<Limit> = []) -> Formula {
  claim result.tolerance == tolerance and result.limits == old limits and result.divisor == 1
  claim every size: Int, place: Int { is_judged(result, size, place) == (0 <= place < size) }
  claim every run: List<Sample>, place: Int {
    total(result.terms, run, place) == meaning.cross_level(run, place)
  }

  Formula { name: "cross level", terms: across(0, 1), tolerance, limits }
}

// The cross level here, less the cross level `base` samples earlier.
pub fn twist(base: Spacing, tolerance: u32, take limits: List<Limit> = []) -> Formula {
  claim result.tolerance == tolerance and result.limits == old limits and result.divisor == 1
  claim every size: Int, place: Int { is_judged(result, size, place) == (base <= place < size) }
  claim every run: List<Sample>, place: Int {
    total(result.terms, run, place)
      == meaning.cross_level(run, place) - meaning.cross_level(run, place - base)
  }

  Formula { name: "twist over {base}", terms: across(0, 1) + across(-base, -1), tolerance, limits }
}

// How far a rail lies below the middle of a chord that reaches `half_chord` samples each way.
pub fn dip(
  rail: Rail,
  half_chord: Spacing,
  tolerance: u32,
  take limits: List<Limit> = [],
) -> Formula {
  claim result.tolerance == tolerance and result.limits == old limits and result.divisor == 2
  claim every size: Int, place: Int {
    is_judged(result, size, place) == (half_chord <= place < size - half_chord)
  }

  claim every run: List<Sample>, place: Int {
    total(result.terms, run, place)
      == height(run, rail, place - half_chord)
        + height(run, rail, place + half_chord)
        - 2 * height(run, rail, place)
  }

  terms: List<Term> = [
    Term { rail, offset: -half_chord, weight: 1 },
    Term { rail, offset: 0, weight: -2 },
    Term { rail, offset: half_chord, weight: 1 },
  ]
  Formula {
    name: "{rail.name} dip over {2 * Int(half_chord)}",
    terms,
    divisor: 2,
    tolerance,
    limits,
  }
}

fn across(offset: i16, weight: i8) -> List<Term> {
  [Term { rail: :left, offset, weight }, Term { rail: :right, offset, weight: -i16(weight) }]
}

pub type Magnitude = i32 where it >= 0

// Returns the limits for a measure that mustn't pass each of these sizes in either direction.
pub fn either_way(sizes: [Magnitude]) -> List<Limit> {
  claim every level: i32 {
    result.has(:above(level)) == sizes.any(size => size == level)
      and result.has(:below(level)) == sizes.any(size => size == -level)
  }

  var limits = List<Limit>()
  for size in sizes { limits.extend([Limit.above(size), Limit.below(-size)]) }
  limits
}

// A place where a formula is past one of its limits. `index` counts the samples that were given.
pub data Exceedance { index: Size, distance: Int, limit: Limit }

// Lists the places where the formula exceeds a limit, in order. A place near an end of the samples
// isn't judged if the formula would read past that end. A limit that's listed twice counts once.
pub fn exceedances(formula: Formula, samples: [Sample]) -> List<Exceedance> {
  claim every found in result {
    is_judged(formula, samples.size, found.index)
      and found.distance == samples[found.index].distance
      and formula.limits.has(found.limit)
      and meaning.exceeds(formula, total(formula.terms, samples, found.index), found.limit)
  }

  // No fault is missed.
  claim every index in 0..samples.size {
    every limit in formula.limits {
      if is_judged(formula, samples.size, index)
          and meaning.exceeds(formula, total(formula.terms, samples, index), limit) {
        result.has(Exceedance { index, distance: samples[index].distance, limit })
      }
    }
  }

  // Nor is any counted twice.
  claim every i in 0..result.size {
    every j in 0..i { result[j] != result[i] }
  }

  behind = formula.behind()
  limits = formulas.distinct_limits(formula)
  var found = List<Exceedance>()
  sums = formulas.sums_along(formula, Heights.of(samples))
  for i, sum in sums {
    invariant every at in 0..i {
      every limit in limits {
        if limit.is_exceeded(sums[at], formula.divisor) {
          found.has(Exceedance {
            index: behind + at,
            distance: samples[behind + at].distance,
            limit,
          })
        }
      }
    }

    for done, limit in limits {
      invariant every earlier in found {
        earlier.index < behind + i
          or (earlier.index == behind + i and limits[..done].has(earlier.limit))
      }

      if limit.is_exceeded(sum, formula.divisor) {
        found.push(Exceedance { index: behind + i, distance: samples[behind + i].distance, limit })
      }
    }
  }

  found
}

// Someone who only has the decoded run misses no fault, and is sent to none that isn't there.
pub proof fn faults_survive(
  profile: Profile,
  formula: Formula,
  measured: List<Sample>,
  decoded: List<Sample>,
) {
  require meaning.stands_in(profile, measured, decoded), profile.formulas.has(formula)
  claim every fault in exceedances(formula, measured) { exceedances(formula, decoded).has(fault) }
  claim every fault in exceedances(formula, decoded) { exceedances(formula, measured).has(fault) }
}

// Lists the gaps and defects of a run that's all in memory. For a longer one, use a Reporter.
//
// They're in the order of their last samples, and a gap's is the one after it. In a tie, a gap is
// first, and then defects go by the order of the formulas, and then of their limits.
pub fn report(criteria: Criteria, samples: [Sample]) -> List<Entry> fails OutOfOrder {
  claim succeeds == is_in_order(samples)
  claim if succeeds { is_report(result, criteria, samples) }

  var run = Reporter.new(criteria)
  found = run.push(samples)
  found + run.finish()
}

// Returns the entries of an encoded run's report that share a point with the stretch from `from` to
// `to`, including both. Each is whole, however far it reaches outside the stretch.
//
// A stretch that shares no point with the run is refused. Any other may reach past the run's ends,
// but its report tells nothing of the track beyond them. `run_ends` says where they are.
pub fn report_between(criteria: Criteria, bytes: [u8], from: Int, to: Int) -> List<Entry>
    fails Unreadable | OutsideRun {
  claim never panics except [window.add_counts]
  claim terminates

  // The slice is always in range, as `read_report` claims. But the prover can't use that claim
  // inside the closure, and it doesn't follow a report's reads by itself as it does a lookup's. So
  // only this reader has to test its slice, for the sake of `never panics`.
  var found = List<Entry>()
  read_report_between(
    criteria,
    bytes.size,
    from,
    to,
    (offset, size) => copy (bytes.slice(offset, offset + size) else fail Unreadable.unfinished),
    entry => found.push(entry),
  )

  found
}

// The same for a run that's kept elsewhere, with `read_at` as in `read_between`. `visit` gets each
// entry in turn. If this fails, those that `visit` has had are whole and right.
pub fn read_report_between<E>(
  criteria: Criteria,
  run_size: Size,
  from: Int,
  to: Int,
  read_at: fn(Size, Size) -> List<u8> fails E,
  visit: fn(Entry) fails E,
) fails E | Unreadable | OutsideRun {
  stretch.read_report(criteria, run_size, from, to, read_at, visit)
}
