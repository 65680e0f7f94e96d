import trackgeo
import ../geometry/formulas { Heights }
import ../tests/files { FakeFile }
import ../tests/runs { encoded, track }
import ./blocks
import ./rails

// Each marker comes twice.
fn run_of(heights: [i32]) -> List<Sample> {
  track(heights, stride: 1).map(sample => Sample { ..sample, distance: sample.distance / 2 })
}

// Returns the samples before `from` and the rest.
fn walk_both_ways(take file: FakeFile, from: Int) -> (List<Sample>, List<Sample>) {
  walk_by(file.size, from, (offset, size) => file.read_at(offset, size))
}

fn walk_by(
  run_size: Size,
  from: Int,
  read_at: fn(Size, Size) -> List<u8>,
) -> (List<Sample>, List<Sample>) {
  var onward = Walker.at_end(run_size, read_at)
  onward.seek(from, read_at)
  var backward = copy onward, before = List<Sample>(), after = List<Sample>()
  while onward.later(read_at) is some(sample) { after.push(sample) }
  while backward.earlier(read_at) is some(sample) { before.push(sample) }
  expect onward.later(read_at) is none and backward.earlier(read_at) is none
  (before.reversed(), after)
}

test "a walker reaches every sample from any marker" {
  run = run_of(List.filled_by(each(0, 1, 7), i => i32(i)))
  bytes = encoded(run, each(1, 2, 3, 9))
  for from in -1..=4 {
    split = run.count(sample => sample.distance < from)
    expect walk_both_ways(FakeFile(bytes), from) == (copy run[..split], copy run[split..])
  }
}

test "a walk over a file that's replaced doesn't give a mixture" {
  // They begin alike, and their frames have the same sizes.
  alike = each(1, 3, 6)
  older = run_of(List.filled(8, i32(2)))
  newer = run_of(List.filled_by(each(8, 10), i => if i < alike { i32(2) } else { i32(3) }))
  (bytes, other) = (encoded(older, 1), encoded(newer, 1))
  for from in 0..=4 {
    for reads_before in 1..40 {
      file = FakeFile.replaced(bytes, other, reads_before)
      (before, after) = walk_both_ways(file, from) catch _ { continue }
      expect before + after == older or before + after == newer
    }
  }
}

// A run whose checksums are right, whatever the markers of its blocks are.
fn forged(markers: [List<Int>]) -> List<u8> {
  var writer = frames.Writer.new(), bytes = List<u8>()
  for distances in markers {
    level = List.filled(distances.size, i32(0))
    grid = rails.fit_grid(level, 1)
    block = blocks.encode(distances, Heights { left: level, right: level }, grid, grid)
    writer.add(distances[0], block, edit bytes)
  }

  writer.end(edit bytes)
  bytes
}

test "markers that go back are damage, within a block or between two" {
  expect walk_both_ways(FakeFile(forged([[1, 0]])), 0) fails :damaged(4)
  second_frame = forged([[0, 2]]).size - header_size
  fault = Unreadable.damaged(second_frame)
  expect walk_both_ways(FakeFile(forged([[0, 2], [1, 3]])), each(0, 3)) fails fault
}

test "so is a last marker that's before the first" {
  fault = Unreadable.damaged(forged([[2]]).size - header_size)
  expect trackgeo.run_ends(forged([[2], [1]])) fails fault
}
