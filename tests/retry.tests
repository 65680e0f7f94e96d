// The caller's own `visit` can fail, as it would on a full disk, and the caller then pushes again.

import trackgeo { Decoder, Profile, Sample }

data DiskFull {}

// A caller whose `visit` fails on these calls, counting from 1.
type Caller { failing_calls: List<Int>, calls: List<List<Sample>> = [] }

fn Caller.visit(edit self, block: [Sample]) fails DiskFull {
  @calls.push(block)
  if @failing_calls.has(@calls.size) { fail DiskFull {} }
}

fn ramp(count: Size) -> List<Sample> {
  List.filled_by(count, i => Sample { distance: 250 * i, left: i32(i), right: i32(-i) })
}

const lossless = Profile { height_tolerance: 0 }
const block_a: List<Sample> = ramp(4)
const block_b: List<Sample> = copy ramp(8)[4..]

// It has 242 bytes, with frames at 4, 107 and 210.
fn two_blocks() -> List<u8> { trackgeo.encode(lossless, block_a + block_b, 4) }

test "a block whose visit failed is given again" {
  var decoder = Decoder.new(), caller = Caller { failing_calls: [1] }
  expect decoder.push(two_blocks(), block => caller.visit(block)) fails DiskFull {}
  decoder.push([], block => caller.visit(block))
  expect caller.calls == [block_a, block_a, block_b]
  decoder.finish()
}

test "it's given again as often as its visit fails" {
  var decoder = Decoder.new(), caller = Caller { failing_calls: [2, 3] }
  expect decoder.push(two_blocks(), block => caller.visit(block)) fails DiskFull {}
  expect decoder.push([], block => caller.visit(block)) fails DiskFull {}
  decoder.push([], block => caller.visit(block))
  expect caller.calls == [block_a, block_b, block_b, block_b]
  decoder.finish()
}

test "a run is unfinished while a block is owed" {
  var decoder = Decoder.new(), caller = Caller { failing_calls: [2] }
  expect decoder.push(two_blocks(), block => caller.visit(block)) fails DiskFull {}
  expect decoder.finish() fails :unfinished
}

test "a caller may retry by just pushing the next byte" {
  var decoder = Decoder.new(), caller = Caller { failing_calls: [1, 3] }
  for byte in two_blocks() {
    decoder.push([byte], block => caller.visit(block)) catch DiskFull(_) {}
  }

  expect caller.calls == [block_a, block_a, block_b, block_b]
  decoder.finish()
}

test "damage is only reported once the blocks before it have been given" {
  var bytes = two_blocks(), decoder = Decoder.new(), caller = Caller { failing_calls: [1] }
  bytes[150] ^= 1
  expect decoder.push(bytes, block => caller.visit(block)) fails DiskFull {}
  expect decoder.push([], block => caller.visit(block)) fails :damaged(107)
  expect caller.calls == [block_a, block_a]
  expect decoder.finish() fails :damaged(107)
}

test "a visit that fails on some other run doesn't condemn this one" {
  var decoder = Decoder.new(), caller = Caller { failing_calls: [] }
  expect decoder.push(two_blocks(), _ => { _ = trackgeo.decode("junk") }) fails :not_a_run
  decoder.push([], block => caller.visit(block))
  expect caller.calls == [block_a, block_b]
  decoder.finish()
}
