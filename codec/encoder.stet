// Encodes a run as its samples arrive.

import ../geometry/formulas { Heights, Sample }
import ../geometry/promises { Profile }
import ../search/tuner { Tuner }
import ../search/windows
import ./blocks { BlockSize }
import ./frames

// A marker that's less than the one before it. `index` counts the samples of that one call.
pub data OutOfOrder { index: Size, distance: Int, previous: Int }

OutOfOrder is Shown {
  fn text(self) -> Text {
    "sample {@index} goes back from distance {@previous} to {@distance}"
  }
}

pub unique type Encoder {
  profile: Profile,
  block_size: BlockSize,
  span: Size,

  // The last `span` samples that were written, as they were measured and as they'll be decoded.
  written: Heights = Heights {},
  written_as: Heights = Heights {},

  // The next block, and the `span` samples after it. Those say how near a limit its last windows
  // are.
  waiting: List<Sample> = [],
  last_distance: Int = Int.min_value(),
  tuner: Tuner = Tuner.new(),
  writer: frames.Writer = frames.Writer.new(),
}

pub fn Encoder.new(take profile: Profile, block_size: BlockSize = blocks.max_samples) -> Encoder {
  Encoder { block_size, span: promises.span(profile), profile }
}

// Takes the next samples, and returns the next bytes of the run, which are often none. If it fails,
// it has taken none of them, and the run can go on.
pub fn Encoder.push(edit self, samples: [Sample]) -> List<u8> fails OutOfOrder {
  var previous = @last_distance
  for index, sample in samples {
    if sample.distance < previous {
      fail OutOfOrder { index, distance: sample.distance, previous }
    }

    previous = sample.distance
  }

  @last_distance = previous
  var out = List<u8>(), taken = 0
  while taken < samples.size {
    more = samples[taken..].first_items(@block_size + @span - @waiting.size)
    @waiting.extend(more)
    taken += more.size
    if @waiting.size == @block_size + @span { @write_block(edit out) }
  }

  out
}

// Returns the last bytes of the run.
pub fn Encoder.finish(take self) -> List<u8> {
  var out = List<u8>()
  while not @waiting.is_empty() { @write_block(edit out) }
  @writer.end(edit out)
  out
}

fn Encoder.write_block(edit self, edit out: List<u8>) {
  start = @written.count()
  count = min(@block_size, @waiting.size)
  end = start + count
  exact = Heights.of(@waiting)
  original = @written.then(exact)

  problem = windows.problem(@profile, original, @written_as.then(exact), start, count)
  block = @tuner.round(problem)
  rounded = @written_as.then(block.heights).then(exact.part(count, exact.count()))

  // This covers every window that the block touches, including those that it shares with others.
  if not promises.are_kept(@profile, original, rounded) {
    panic("the search broke a tolerance or moved an exceedance")
  }

  distances = @waiting[..count].map(sample => sample.distance)
  bytes = blocks.encode(distances, block.heights, block.left, block.right)
  @writer.add(distances[0], bytes, edit out)
  @written = original.part(max(end - @span, 0), end)
  @written_as = rounded.part(max(end - @span, 0), end)
  @waiting.remove_range(0, count)
}
