import random
import trackgeo { Criteria, Defect, Entry, OutsideRun, Profile, Sample, Unreadable, report_between }
import ./examples { bumpy_run, criteria, defect, gap, hollow, hump, hump_and_spike, level, spike }
import ./files { FakeFile, Offline, Read, frame_bounds }
import ./flushing
import ./plain_report as plain
import ./runs { encoded, lossless, track }

fn unless_refused(asked: Criteria, bytes: [u8], from: Int, to: Int) -> List<Entry>? {
  report_between(asked, bytes, from, to) catch OutsideRun(_) { none }
}

// What a report gave, how it failed, and what it read.
data Outcome {
  given: List<Entry> = [],
  fault: Unreadable? = none,
  is_refused: Bool = false,
  reads: List<Read> = [],
}

fn from_file(asked: Criteria, take file: FakeFile, from: Int, to: Int) -> Outcome {
  var given = List<Entry>()
  trackgeo.read_report_between(
    asked,
    file.size,
    from,
    to,
    (offset, size) => file.read_at(offset, size),
    entry => given.push(entry),
  ) catch failure {
    return match failure {
      Unreadable(fault) => Outcome { given, fault, reads: file.reads }
      OutsideRun(_) => Outcome { given, is_refused: true, reads: file.reads }
    }
  }

  Outcome { given, reads: file.reads }
}

test "a stretch has each entry that it touches, whole" {
  bytes = encoded(bumpy_run, 2)
  expect report_between(criteria([level]), bytes, 750, 750) == [hump]
  expect report_between(criteria([level]), bytes, 1500, 2250) == [spike, hollow]
  expect from_file(criteria([level]), FakeFile(bytes), 1500, 2250).given == [spike, hollow]
}

test "a stretch that shares no point with the run has no report, and no samples" {
  (bytes, (from, to)) =
    (encoded(bumpy_run, each(4096, 5, 1)), each((2751, 5000), (-500, -1), (750, 250)))
  expect report_between(criteria([level]), bytes, from, to) fails OutsideRun(refused)
    and refused == OutsideRun { from, to }
  expect trackgeo.decode_between(bytes, from, to) == []
}

test "nor has any stretch of a run with no samples" {
  to = each(0, 9)
  expect report_between(criteria([level]), encoded([], 2), 0, to) fails OutsideRun(_)
}

expect "{OutsideRun { from: 2751, to: 5000 }}" == "the stretch from 2751 to 5000 is outside the run"
expect "{OutsideRun { from: 750, to: 250 }}" == "the stretch from 750 to 250 is backward"

test "a stretch may reach past an end of the run" {
  bytes = encoded(bumpy_run, each(4096, 5, 1))
  expect report_between(criteria([level]), bytes, 2750, 5000) == []
  expect report_between(criteria([level]), bytes, -500, 0) == []
  expect report_between(criteria([level]), bytes, 2500, 5000) == [hollow]
}

test "a stretch with no samples can be inside a defect, unless it's backward" {
  bytes = encoded(bumpy_run, 2)
  expect report_between(criteria([level]), bytes, 1100, 1200) == []
  expect report_between(criteria([level], 750), bytes, 1100, 1200) == [hump_and_spike]
  expect report_between(criteria([level], 750), bytes, 1200, 1100) fails OutsideRun(_)
}

test "a stretch inside a gap has the gap alone" {
  bytes = encoded(examples.run_with_dropout(), 2)
  asked = examples.dropout_criteria(each(250, 9249))
  expect report_between(asked, bytes, 5000, 6000) == [gap(750, 10_000)]
  expect report_between(asked, bytes, 750, 10_500) == examples.around_dropout
}

test "a rounded run's stretch has the measured defects, with peaks that are within tolerance" {
  (asked, run) = (criteria(examples.sag_formulas), examples.run_with_sag())
  bytes = trackgeo.encode(Profile { height_tolerance: 250, formulas: asked.formulas }, run)
  found = report_between(asked, bytes, 100_000, 100_000)
  expect found.size == 2
  for i, entry in trackgeo.report(asked, run)[..2] {
    (:defect(was), :defect(now)) = (entry, found[i]) else panic("the run has no gaps")
    expect Defect { ..now, peak: was.peak } == was and now.peak.divisor == was.peak.divisor
    expect (now.peak.sum - was.peak.sum).abs() <= 200 * was.peak.divisor
  }
}

test "a stretch has just the entries of the plain report that touch it" (seed: Int) {
  var rng = random.new(seed)
  run = plain.random_run(edit rng, rng.below(40))
  bytes = encoded(run, rng.between(1, 6))
  for _ in 0..4 {
    asked = plain.random_criteria(edit rng)
    whole = plain.report(asked, run)
    for from in -10..(run.last()?.distance else 0) + 2 {
      to = from + [-1, 0, 0, 1, rng.below(30)][rng.below(5)]
      expect unless_refused(asked, bytes, from, to) == plain.touching(run, whole, from, to)
    }
  }
}

test "that holds for numbers of any size" (asked: Criteria, samples: List<Sample>, marker: Int) {
  run = samples.sorted_by(sample => sample.distance)
  (bytes, whole) = (encoded(run, 2), plain.report(asked, run))
  for from in [Int.min_value(), marker, Int.max_value()] {
    for to in [Int.min_value(), marker, Int.max_value()] {
      expect unless_refused(asked, bytes, from, to) == plain.touching(run, whole, from, to)
    }
  }
}

test "flushes make no difference to a stretch's samples or its entries" (seed: Int) {
  var rng = random.new(seed)
  run = plain.random_run(edit rng, rng.below(40))
  stops = flushing.random_stops(edit rng, rng.below(12), run)
  bytes = flushing.record(lossless, run, stops, rng.between(1, 9))
  asked = plain.random_criteria(edit rng)
  whole = plain.report(asked, run)
  for from in -10..(run.last()?.distance else 0) + 2 {
    to = from + rng.below(10)
    expect trackgeo.decode_between(bytes, from, to)
      == run.filter(sample => from <= sample.distance <= to)
    expect unless_refused(asked, bytes, from, to) == plain.touching(run, whole, from, to)
  }
}

// Which samples a report reads, in a run that has one in each block. It lists one for each read.
fn samples_read(asked: Criteria, bytes: [u8], from: Int, to: Int) -> List<Int> {
  frames = frame_bounds(bytes)
  from_file(asked, FakeFile(bytes), from, to).reads
    .filter_map(request => frames.find_where(frame => frame + 32 == request.offset))
    .sorted()
}

test "a long defect that's just beside the stretch isn't followed" {
  bytes = encoded(track(List.filled_by(41, i => if i == 20 { i32(0) } else { i32(6) })), 1)
  expect samples_read(criteria([level], each(0, 250)), bytes, 5000, 5000) == [19, 20, 21]
}

test "a defect that overlaps one in the stretch, and not the stretch, isn't followed" {
  // The first limit is exceeded from sample 18 to 22, and the second everywhere but at 20.
  bytes = encoded(track(List.filled_by(41, i => i32(8 - (i - 20).abs()))), 1)
  asked = criteria([trackgeo.cross_level(0, [:above(5), :below(8)])])
  expect report_between(asked, bytes, 5000, 5000)
    == [defect(:above(5), (4500, 5500), places: 5, peak: (8, 5000))]
  expect samples_read(asked, bytes, 5000, 5000) == [17, 18, 19, 20, 21, 22, 23]
}

test "a gap ends the reading, however long the joining distance is" {
  var run = track(List.filled(41, i32(6)))
  for edit sample in run[..20] { sample.distance -= 1 }
  for edit sample in run[21..] { sample.distance += 1 }
  asked = criteria([level], Int.max_value())
  expect samples_read(asked, encoded(run, 1), 5000, 5000) == [19, 20, 21]
}

test "only what's near the stretch and its entries is read, and only once" (seed: Int) {
  var rng = random.new(seed)
  asked = Criteria { ..plain.random_criteria(edit rng), joining_distance: rng.below(6) }
  run = plain.random_run(edit rng, 60)
  bytes = encoded(run, 1)
  reach = asked.formulas.map(formula => max(formula.behind(), formula.ahead())).max() else 0
  for _ in 0..10 {
    from = rng.between(-10, 80)
    to = from + rng.below(5)
    spans = (unless_refused(asked, bytes, from, to) else []).map(plain.span) + [(from, to)]
    before =
      run.count(sample => spans.all(span => sample.distance < span.0 - asked.joining_distance))
    after =
      run.count(sample => spans.all(span => sample.distance > span.1 + asked.joining_distance))
    used = samples_read(asked, bytes, from, to)
    expect used.all(i => before - reach - 1 <= i < run.size - after + reach + 2)
    expect Set.of(used).size == used.size
  }
}

test "a defect that runs into a damaged block isn't given" {
  var bytes = encoded(bumpy_run, 2)
  expect bytes.size == 600
  bytes[150] ^= 1
  outcome = from_file(criteria([level]), FakeFile(bytes), 250, 250)
  expect outcome.given == [] and outcome.fault == :damaged(99)
  expect report_between(criteria([level]), bytes, 250, 250) fails :damaged(99)
  expect report_between(criteria([level], 750), bytes, 1500, 1500) fails :damaged(99)
  expect report_between(criteria([level]), bytes, 1500, 2250) == [spike, hollow]
}

test "an unfinished run is reported as that, even for a stretch that would be refused" {
  bytes = encoded(bumpy_run, 2)
  (from, to) = each((250, 250), (250, 0), (750, 250), (2751, 5000), (-500, -1))
  for size in 0..600 {
    expect report_between(criteria([level]), bytes[..size], from, to) fails :unfinished
  }

  expect report_between(criteria([level]), "distance,left,right", from, to) fails :not_a_run
}

test "whichever byte is damaged, a report of the whole run blames what a lookup does" {
  bytes = encoded(bumpy_run, 2)
  for at in 0..bytes.size {
    var damaged = copy bytes
    damaged[at] ^= 1
    fault = from_file(criteria([level]), FakeFile(damaged), 0, 2750).fault
      else panic("{at} wasn't noticed")
    _ = trackgeo.decode_between(damaged, 0, 2750) catch blamed {
      expect fault == blamed
      continue
    }

    panic("a lookup didn't notice {at}")
  }
}

test "whichever byte is damaged, a stretch outside the run doesn't pass for clean track" {
  (bytes, (from, to)) = (encoded(bumpy_run, 2), each((2751, 5000), (-500, -1), (750, 250)))
  for at in 0..bytes.size {
    var damaged = copy bytes
    damaged[at] ^= 1
    expect report_between(criteria([level]), damaged, from, to) fails _
  }
}

test "damage in the block at an end is reported as that, for a stretch beyond it" {
  var bytes = encoded(bumpy_run, 2)
  (frame, marker) = each((4, -1), (frame_bounds(bytes)[5], 2751))
  bytes[frame + 40] ^= 1
  expect from_file(criteria([level]), FakeFile(bytes), marker, marker).fault == :damaged(frame)
}

test "the entries before a failure are the first of the right ones" {
  // With one more block, damage can come after the first defect has ended and before the second
  // has.
  bytes = encoded(track(bumpy_run.map(sample => sample.left) + [0, 0]), 2)
  (asked, from) = (criteria([level], each(0, 750)), each(750, 1500))
  expected = report_between(asked, bytes, from, 2250)
  var cut_short = 0
  for at in 0..bytes.size {
    var damaged = copy bytes
    damaged[at] ^= 1
    outcome = from_file(asked, FakeFile(damaged), from, 2250)
    expect outcome.given == expected.first_items(outcome.given.size)
    expect outcome.fault is not none or outcome.given == expected
    if 0 < outcome.given.size < expected.size { cut_short += 1 }
  }

  expect cut_short > 0
}

test "a file that's replaced during a report doesn't give a mixture" (seed: Int) {
  // The two begin alike, and their frames have the same sizes.
  var rng = random.new(seed)
  heights = List.filled_by(24, _ => i32(rng.between(5, 8)))
  alike = rng.below(10)
  both = [track(heights[..10]), track(heights[..alike] + heights[12 + alike..rng.between(22, 24)])]
  (older, newer) = (encoded(both[0], 1), encoded(both[1], 1))
  asked = criteria([level], rng.below(800))
  from = rng.below(2500)
  to = from + rng.below(1500)
  answers = both.map(run => plain.touching(run, plain.report(asked, run), from, to))
  for reads_before in 1..45 {
    outcome = from_file(asked, FakeFile.replaced(older, newer, reads_before), from, to)
    expect answers.any(answer => outcome.given == (answer else []).first_items(outcome.given.size))
    expect outcome.fault is not none
      or answers.has(if outcome.is_refused { none } else { outcome.given })
  }
}

test "the caller's own failure comes through, from any read or visit, and is the last call" {
  (asked, bytes) = (criteria([level], 750), encoded(bumpy_run, 2))
  complete = from_file(asked, FakeFile(bytes), 1500, 2250)
  for failing in 1..=complete.reads.size + complete.given.size {
    var reads = 0, visits = 0
    expect trackgeo.read_report_between(
      asked,
      bytes.size,
      1500,
      2250,
      (offset, size) => {
        reads += 1
        if reads == failing { fail Offline {} }
        copy bytes[offset..offset + size]
      },
      _ => {
        visits += 1
        if visits == failing - complete.reads.size { fail Offline {} }
      },
    ) fails Offline {}
    expect reads == failing or visits == failing - complete.reads.size
  }
}
