// Makes small runs for the tests, and encodes them with no rounding.

import trackgeo { BlockSize, Profile, Sample }

pub const lossless = Profile { height_tolerance: 0 }

pub fn encoded(run: [Sample], block_size: BlockSize = 4096) -> List<u8> {
  trackgeo.encode(lossless, run, block_size)
}

// A run with these heights, whose markers go up from 0. With no `right`, that rail is at 0.
pub fn track(left: [i32], right: [i32] = [], stride: Int = 250) -> List<Sample> {
  List.filled_by(left.size, i => Sample {
    distance: stride * i,
    left: left[i],
    right: if right.is_empty() { 0 } else { right[i] },
  })
}

// A run with these markers, in which no two samples have the same heights.
pub fn at_markers(markers: [Int]) -> List<Sample> {
  List.filled_by(markers.size, i => Sample { distance: markers[i], left: i32(i), right: i32(-i) })
}

// A run whose left rail curves upward, so that there's something to round.
pub fn ramp(count: Size) -> List<Sample> {
  track(List.filled_by(count, i => i32(i * i)), List.filled_by(count, i => i32(-7 * i)))
}

pub const eight_samples = at_markers(List.filled_by(8, i => 250 * i))

// Those eight in a file of 242 bytes, with frames at 4, 107 and 210.
pub fn two_blocks() -> List<u8> { encoded(eight_samples, 4) }
