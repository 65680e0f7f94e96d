import random

fn block_bytes(samples: [Sample], step: rails.Step) -> List<u8> {
  heights = Heights.of(samples)
  left = rails.fit_grid(heights.left, step)
  right = rails.fit_grid(heights.right, step)
  encode(samples.map(sample => sample.distance), heights, left, right)
}

type SomeSamples = List<Sample> where 1 <= it.size <= max_samples

test "any samples come back exactly" (samples: SomeSamples, step: rails.Step) {
  expect decode(block_bytes(samples, step), samples[0].distance) == samples
}

test "evenly spaced markers take a few bytes in all" {
  var out = List<u8>()
  write_markers(List.filled_by(max_samples, i => 7_000_000 + 250 * i), edit out)
  expect out.size == 8
}

test "a full block of noise fits in max_bytes" {
  var rng = random.new(1)
  samples = List.filled_by(max_samples, _ => Sample {
    distance: Int.wrap(rng.next()),
    left: i32.wrap(rng.next()),
    right: i32.wrap(rng.next()),
  })

  bytes = block_bytes(samples, 7)
  expect bytes.size <= max_bytes
  expect decode(bytes, samples[0].distance) == samples
}

fn small_block() -> List<u8> {
  samples = List.filled_by(24, i => {
    Sample { distance: 250 * i + i % 3, left: i32(i * i), right: i32(i * 40 % 90) }
  })

  block_bytes(samples, 5)
}

test "a block that's too short or too long is refused" {
  bytes = small_block()
  for size in 0..bytes.size { expect decode(bytes[..size], 0) is none }
  expect decode(bytes + [0], 0) is none
}

test "a block that doesn't begin at its frame's marker is refused" {
  var bytes: List<u8> = [1, 0], changes = entropy.Writer.new()
  change = each(0, 5)
  changes.put(change, false)
  changes.finish(edit bytes)
  for _ in 0..2 { rails.write(rails.fit_grid([0], 1), [0], edit bytes) }
  expect (decode(bytes, 100) is none) == (change != 0)
}

// A checksum only stops accidents, so a forged block gets this far.
test "a forged block never causes a panic" {
  bytes = small_block()
  for at in 0..bytes.size {
    for byte in [u8(0), 1, 0x7f, 0x80, 0xfe, 0xff, bytes[at] ^ 2] {
      var forged = copy bytes
      forged[at] = byte
      expect (decode(forged, 0) else []).size <= max_samples
    }
  }
}
