import trackgeo
import ../geometry/formulas { Heights }
import ../tests/runs { encoded, track }
import ./blocks
import ./rails

// Each marker comes twice.
fn run_of(heights: [i32]) -> List<Sample> {
  track(heights, stride: 1).map(sample => Sample { ..sample, distance: sample.distance / 2 })
}

// Returns the samples before `from` and the rest. `newer` replaces the file after that many reads.
fn walk_both_ways(
  file: [u8],
  from: Int,
  newer: [u8] = [],
  reads_before: Int = Int.max_value(),
) -> (List<Sample>, List<Sample>) {
  var reads = 0
  walk_by(file.size, from, (offset, size) => {
    reads += 1
    bytes = if reads > reads_before { newer } else { file }
    copy bytes[min(offset, bytes.size)..].first_items(size)
  })
}

fn walk_by(
  run_size: Size,
  from: Int,
  read_at: fn(Size, Size) -> List<u8>,
) -> (List<Sample>, List<Sample>) {
  var onward = walk_from(run_size, from, from, read_at) else panic("it isn't backward")
  var backward = copy onward, before = List<Sample>(), after = List<Sample>()
  while onward.later(read_at) is some(sample) { after.push(sample) }
  while backward.earlier(read_at) is some(sample) { before.push(sample) }
  expect onward.later(read_at) is none and backward.earlier(read_at) is none
  (before.reversed(), after)
}

test "a walker reaches every sample from any marker" {
  run = run_of(List.filled_by(each(0, 1, 7), i => i32(i)))
  bytes = encoded(run, each(1, 2, 3, 9))
  for from in -1..=4 {
    split = run.count(sample => sample.distance < from)
    expect walk_both_ways(bytes, from) == (copy run[..split], copy run[split..])
  }
}

test "a walk over a file that's replaced doesn't give a mixture" {
  // They begin alike, and their frames have the same sizes.
  alike = each(1, 3, 6)
  older = run_of(List.filled(8, i32(2)))
  newer = run_of(List.filled_by(each(8, 10), i => if i < alike { i32(2) } else { i32(3) }))
  (file, other) = (encoded(older, 1), encoded(newer, 1))
  for from in 0..=4 {
    for reads_before in 1..40 {
      (before, after) = walk_both_ways(file, from, other, reads_before) catch _ { continue }
      expect before + after == older or before + after == newer
    }
  }
}

// A run whose checksums are right, whatever the markers of its blocks are.
fn forged(markers: [List<Int>]) -> List<u8> {
  var writer = frames.Writer.new(), bytes = List<u8>()
  for distances in markers {
    level = List.filled(distances.size, i32(0))
    grid = rails.fit_grid(level, 1)
    block = blocks.encode(distances, Heights { left: level, right: level }, grid, grid)
    writer.add(distances[0], block, edit bytes)
  }

  writer.end(edit bytes)
  bytes
}

test "markers that go back are damage, within a block or between two" {
  expect walk_both_ways(forged([[1, 0]]), 0) fails :damaged(4)
  second_frame = forged([[0, 2]]).size - header_size
  fault = Unreadable.damaged(second_frame)
  expect walk_both_ways(forged([[0, 2], [1, 3]]), each(0, 3)) fails fault
}

test "so is a last marker that's before the first" {
  fault = Unreadable.damaged(forged([[2]]).size - header_size)
  expect trackgeo.run_ends(forged([[2], [1]])) fails fault
}
