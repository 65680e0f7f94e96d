// A file can hold parts of two runs, as when one is written over another and the power fails.

import trackgeo { Profile, Sample }

// The left rail has these heights, with two in each block.
fn recorded(heights: [i32]) -> List<u8> {
  samples = List.filled_by(heights.size, i => Sample { distance: i, left: heights[i], right: 0 })
  trackgeo.encode(Profile { height_tolerance: 0 }, samples, 2)
}

fn end_of_frames(run: [u8], count: Size) -> Size {
  var end = 4
  for _ in 0..count { end += 32 + run.load_le32(end + 8) }
  end
}

test "an unfinished run isn't completed by the older one that it was written over" {
  older = recorded([1, 1, 1, 1, 1, 1])
  newer = recorded([each(1, 9); 2] + [9, 9, 9, 9])
  cut = end_of_frames(newer, 2)
  mixed = newer[..cut] + older[cut..]
  expect trackgeo.decode(mixed) fails :damaged(_)
  expect trackgeo.decode_between(mixed, 0, 5) fails _
}

test "a lookup in an unfinished run isn't answered from the older one" {
  older = recorded(List.filled(14, i32(1)))
  newer = recorded(List.filled(14, i32(9000)))
  cut = end_of_frames(newer, 2)
  expect trackgeo.decode_between(newer[..cut] + older[cut..], 13, 13) fails :unfinished
}
