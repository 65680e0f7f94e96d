// Records a run with flushes, and checks what a power cut after each of them would leave.

import random
import trackgeo { BlockSize, Decoder, Encoder, Profile, Sample }

// Flushes each time that the encoder has had as many samples as one of `stops`, which are in order.
pub fn record(
  profile: Profile,
  run: [Sample],
  stops: [Int],
  block_size: BlockSize = 4096,
) -> List<u8> {
  var encoder = Encoder.new(profile, block_size), bytes = List<u8>(), pushed = 0
  var decoder = Decoder.new(), given = 0
  for stop in stops {
    var more = encoder.push(run[pushed..stop])
    more += encoder.flush()
    if more.is_empty() != (stop == pushed) { panic("the flush at {stop} took {more.size} bytes") }
    decoder.push(more, block => {
      if block.size > block_size { panic("a block has {block.size} samples") }
      given += block.size
    })

    if given != stop { panic("the flush at {stop} left {given} samples") }
    bytes += more
    pushed = stop
  }

  bytes += encoder.push(run[pushed..])
  bytes + encoder.finish()
}

// Stops at every multiple of `interval`.
pub fn regular_stops(interval: Int, run: [Sample]) -> List<Int> {
  List.filled_by(run.size / interval, i => (i + 1) * interval)
}

// Stops anywhere, even twice in one place or at either end.
pub fn random_stops(edit rng: random.Rng, count: Size, run: [Sample]) -> List<Int> {
  List.filled_by(count, _ => rng.between(0, run.size)).sorted()
}
