// Encodes a run as its samples arrive.

import ../geometry/formulas { Heights, Sample }
import ./blocks { BlockSize }
import ./frames
import ./rails

// A marker that's less than the one before it. `index` counts the samples of that one call.
pub data OutOfOrder { index: Size, distance: Int, previous: Int }

OutOfOrder is Shown {
  fn text(self) -> Text {
    "sample {@index} goes back from distance {@previous} to {@distance}"
  }
}

pub unique type Encoder {
  block_size: BlockSize,
  waiting: List<Sample> = [],
  last_distance: Int = Int.min_value(),
  writer: frames.Writer = frames.Writer.new(),
}

pub fn Encoder.new(block_size: BlockSize = blocks.max_samples) -> Encoder { Encoder { block_size } }

// Takes the next samples, and returns the next bytes of the run, which are often none. If it fails,
// it has taken none of them, and the run can go on.
pub fn Encoder.push(edit self, samples: [Sample]) -> List<u8> fails OutOfOrder {
  var previous = @last_distance
  for index, sample in samples {
    if sample.distance < previous {
      fail OutOfOrder { index, distance: sample.distance, previous }
    }

    previous = sample.distance
  }

  @last_distance = previous
  var out = List<u8>(), taken = 0
  while taken < samples.size {
    more = samples[taken..].first_items(@block_size - @waiting.size)
    @waiting.extend(more)
    taken += more.size
    if @waiting.size == @block_size { @write_block(edit out) }
  }

  out
}

// Returns the last bytes of the run.
pub fn Encoder.finish(take self) -> List<u8> {
  var out = List<u8>()
  while not @waiting.is_empty() { @write_block(edit out) }
  @writer.end(edit out)
  out
}

fn Encoder.write_block(edit self, edit out: List<u8>) {
  heights = Heights.of(@waiting)
  distances = @waiting.map(sample => sample.distance)
  left = rails.fit_grid(heights.left, 1)
  right = rails.fit_grid(heights.right, 1)
  @writer.add(distances[0], blocks.encode(distances, heights, left, right), edit out)
  @waiting.clear()
}
