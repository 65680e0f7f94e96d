// The caller's own `visit` can fail, as it would on a full disk, and the caller then pushes again.

import random
import trackgeo { Decoder, Sample, Unreadable }
import ./files { frame_bounds }
import ./runs { eight_samples, encoded, ramp, two_blocks }

data DiskFull {}

// A caller whose `visit` fails on these calls, counting from 1.
type Caller { failing_calls: List<Int>, calls: List<List<Sample>> = [] }

fn Caller.visit(edit self, block: [Sample]) fails DiskFull {
  @calls.push(block)
  if @failing_calls.has(@calls.size) { fail DiskFull {} }
}

const block_a: List<Sample> = copy eight_samples[..4]
const block_b: List<Sample> = copy eight_samples[4..]

test "a block whose visit failed is given again" {
  expect two_blocks().size == 242
  var decoder = Decoder.new(), caller = Caller { failing_calls: [1] }
  expect decoder.push(two_blocks(), block => caller.visit(block)) fails DiskFull {}
  decoder.push([], block => caller.visit(block))
  expect caller.calls == [block_a, block_a, block_b]
  decoder.finish()
}

test "it's given again as often as its visit fails" {
  var decoder = Decoder.new(), caller = Caller { failing_calls: [2, 3] }
  expect decoder.push(two_blocks(), block => caller.visit(block)) fails DiskFull {}
  expect decoder.push([], block => caller.visit(block)) fails DiskFull {}
  decoder.push([], block => caller.visit(block))
  expect caller.calls == [block_a, block_b, block_b, block_b]
  decoder.finish()
}

test "a run is unfinished while a block is owed" {
  var decoder = Decoder.new(), caller = Caller { failing_calls: [2] }
  expect decoder.push(two_blocks(), block => caller.visit(block)) fails DiskFull {}
  expect decoder.finish() fails :unfinished
}

test "a caller may retry by just pushing the next byte" {
  var decoder = Decoder.new(), caller = Caller { failing_calls: [1, 3] }
  for byte in two_blocks() {
    decoder.push([byte], block => caller.visit(block)) catch DiskFull(_) {}
  }

  expect caller.calls == [block_a, block_a, block_b, block_b]
  decoder.finish()
}

test "damage is only reported once the blocks before it have been given" {
  var bytes = two_blocks(), decoder = Decoder.new(), caller = Caller { failing_calls: [1] }
  bytes[150] ^= 1
  expect decoder.push(bytes, block => caller.visit(block)) fails DiskFull {}
  expect decoder.push([], block => caller.visit(block)) fails :damaged(107)
  expect caller.calls == [block_a, block_a]
  expect decoder.finish() fails :damaged(107)
}

test "a visit that fails on some other run doesn't condemn this one" {
  var decoder = Decoder.new(), caller = Caller { failing_calls: [] }
  expect decoder.push(two_blocks(), _ => { _ = trackgeo.decode("junk") }) fails :not_a_run
  decoder.push([], block => caller.visit(block))
  expect caller.calls == [block_a, block_b]
  decoder.finish()
}

test "a byte after the end only spoils a run once it has been pushed" {
  var decoder = Decoder.new()
  decoder.push(encoded([]), _ => {})
  stopped = copy decoder
  stopped.finish()
  expect decoder.push([0], _ => {}) fails :trailing_bytes
}

type Outcome = done | disk_full | unreadable(Unreadable)

fn Caller.push(edit self, edit decoder: Decoder, bytes: [u8]) -> Outcome {
  decoder.push(bytes, block => @visit(block)) catch failure {
    return match failure {
      DiskFull(_) => :disk_full
      Unreadable(fault) => :unreadable(fault)
    }
  }

  :done
}

// What a Decoder owes its caller once it has had the file's first `end` bytes.
data Due { end: Size, event: Event }
type Event = block(List<Sample>) | fault(Unreadable)

// Draws a run that may be damaged or have a byte after it. Returns the file, the run's own size,
// and what's due from it, in order.
fn any_file(edit rng: random.Rng) -> (List<u8>, Size, List<Due>) {
  (samples, block_size) = (ramp(rng.below(10)), rng.between(1, 3))
  var bytes = encoded(samples, block_size), dues = List<Due>()
  bounds = frame_bounds(bytes)
  for i, block in samples.chunks(block_size).list() {
    (start, end) = (bounds[i], bounds[i + 1])
    if rng.chance(0.1) {
      at = rng.between(start, end - 1)
      bytes[at] ^= 1
      noticed = if at < start + 32 { start + 32 } else { end }
      dues.push(Due { end: noticed, event: :fault(:damaged(start)) })
    }

    dues.push(Due { end, event: :block(block) })
  }

  run_size = bytes.size
  if rng.chance(0.1) {
    bytes.push(0)
    dues.push(Due { end: bytes.size, event: :fault(:trailing_bytes) })
  }

  (bytes, run_size, dues)
}

// A model of `push`. Nothing but a visit that succeeds takes anything off the list.
fn Caller.collect(edit self, edit dues: List<Due>, pushed: Size) -> Outcome {
  while not dues.is_empty() and dues[0].end <= pushed {
    match dues[0].event {
      :block(block) => @visit(block) catch _ { return :disk_full }
      :fault(fault) => return :unreadable(fault)
    }

    _ = dues.remove(0)
  }

  :done
}

test "whichever visits fail, each block is owed until one succeeds" (seed: Int) {
  var rng = random.new(seed)
  (bytes, run_size, all_dues) = any_file(edit rng)
  failing_calls = List.filled_by(rng.below(12), _ => rng.between(1, 12))
  var decoder = Decoder.new(), caller = Caller { failing_calls }
  var dues = all_dues, model = Caller { failing_calls }, pushed = 0
  for _ in 0..30 {
    piece = bytes[pushed..].first_items(rng.below([1, 3, 100, 1000][rng.below(4)]))
    pushed += piece.size
    outcome = caller.push(edit decoder, piece)
    expect outcome == model.collect(edit dues, pushed)
    expect caller.calls == model.calls

    stopped = copy decoder
    if outcome is :unreadable(fault) {
      expect stopped.finish() fails Unreadable(reported) and reported == fault
    } else if pushed < run_size or dues.any(due => due.event is :block(_)) {
      expect stopped.finish() fails :unfinished
    } else {
      stopped.finish()
    }
  }
}
