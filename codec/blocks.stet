// A block holds consecutive samples, and can be decoded without any other block.
//
//   varint          how many samples there are
//   zigzag varint   the first stride, or 0
//   numbers         how much each stride differs from the one before (entropy.stet)
//   the rest        the left rail and then the right (rails.stet)
//
// A stride is the distance from one marker to the next. The first marker is in the block's frame.
// Strides wrap around 2^64, so any markers come back exactly.

import cursor
import leb128
import ../geometry/formulas { Heights, Sample }
import ./entropy { Malformed }
import ./rails { Grid }

pub const max_samples = 4096
pub type BlockSize = Int where 1 <= it <= max_samples
pub type Block = List<Sample> where it.size <= max_samples

// A sample takes at most 30 bytes, and the tables take less than 3 KB. That leaves room within
// this limit for the 4 bytes that a frame puts after its block.
pub const max_bytes = 32 * max_samples

pub simd fn encode(distances: [Int], heights: Heights, left: Grid, right: Grid) -> List<u8> {
  require 1 <= distances.size <= max_samples, heights.count() == distances.size
  claim 1 <= result.size <= max_bytes - 4

  var out = List<u8>()
  leb128.put(edit out, u64(distances.size))
  write_markers(distances, edit out)
  rails.write(left, heights.left, edit out)
  rails.write(right, heights.right, edit out)
  out
}

fn write_markers(distances: [Int], edit out: List<u8>) {
  require 1 <= distances.size <= max_samples
  claim old out.size <= out.size <= old out.size + 10 + entropy.most_bytes(distances.size)

  var stride = if distances.size > 1 { distances[1] -% distances[0] } else { 0 }
  leb128.put_zigzag(edit out, stride)
  var changes = entropy.Writer.new(), previous = distances[0] -% stride
  for distance in distances {
    changes.put(distance -% previous -% stride, false)
    (stride, previous) = (distance -% previous, distance)
  }

  changes.finish(edit out)
}

// Returns none if the bytes aren't a block.
pub fn decode(bytes: [u8], first_distance: Int) -> List<Sample>? {
  claim never panics
  claim terminates
  claim if result is some(samples) {
    1 <= samples.size <= max_samples and samples[0].distance == first_distance
  }

  read_samples(bytes, first_distance) catch _ { none }
}

fn read_samples(bytes: [u8], first_distance: Int) -> List<Sample> fails Malformed | cursor.Error {
  var input = cursor.new(bytes)
  count = BlockSize.of(input.varint_size()) else fail Malformed {}
  var samples = List.filled(count, Sample { distance: 0, left: 0, right: 0 })

  var stride = input.zigzag_varint()
  var distance = first_distance -% stride
  entropy.read(edit input, count, (i, change, _) => {
    stride = stride +% change
    distance = distance +% stride
    samples[i].distance = distance
  })

  for i, height in rails.read(edit input, count) { samples[i].left = height }
  for i, height in rails.read(edit input, count) { samples[i].right = height }
  if not input.is_at_end() { fail Malformed {} }

  // A lookup goes by the frame's marker, so it would miss a block that began anywhere else.
  if samples[0].distance != first_distance { fail Malformed {} }
  samples
}
