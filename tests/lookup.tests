import crc
import random
import trackgeo { Profile, Sample, Unreadable }
import ./files { FakeFile, Offline }
import ./runs { at_markers, two_blocks }

type Stride = Int where 0 <= it <= 2
type Small = Int where 1 <= it <= 4

const profile = Profile { height_tolerance: 2, formulas: [trackgeo.twist(2, 2)] }

test "a stretch is just what the whole run has there" (strides: List<Stride>, block_size: Small) {
  markers = List.filled_by(strides.size, i => strides[..i].sum() - 3)
  bytes = trackgeo.encode(profile, at_markers(markers), block_size)
  whole = trackgeo.decode(bytes)
  for from in -4..strides.sum() {
    for to in [from - 1, from, from + 3] {
      expected = whole.filter(sample => from <= sample.distance <= to)
      expect trackgeo.decode_between(bytes, from, to) == expected

      var found = List<Sample>()
      trackgeo.read_between(
        bytes.size,
        from,
        to,
        (offset, size) => copy bytes[offset..offset + size],
        samples => found.extend(samples),
      )
      expect found == expected
    }
  }
}

test "markers may be at the very ends of the range" {
  (least, most) = (Int.min_value(), Int.max_value())
  samples = at_markers([least, least, 0, most, most])
  bytes = trackgeo.encode(profile, samples, each(1, 2, 5))
  expect trackgeo.decode_between(bytes, least, most) == trackgeo.decode(bytes)
  expect trackgeo.decode_between(bytes, most, most).map(sample => sample.distance) == [most, most]
  expect trackgeo.decode_between(bytes, least, least).size == 2
}

test "any place among 255 blocks is found in a few reads" {
  bytes = trackgeo.encode(profile, at_markers(List.filled_by(510, i => i)), 2)
  for place in 0..510 {
    var file = FakeFile(bytes), found = List<Int>()
    trackgeo.read_between(
      file.size,
      place,
      place,
      (offset, size) => file.read_at(offset, size),
      samples => found += samples.map(sample => sample.distance),
    )
    expect found == [place] and file.reads.size <= 64
  }
}

test "a run that's cut short or has more after it is refused" {
  bytes = trackgeo.encode(profile, at_markers([0, 1, 2, 3]), 2)
  for size in 0..bytes.size {
    expect trackgeo.decode_between(bytes[..size], 0, 0) fails :unfinished
  }

  expect trackgeo.decode_between(bytes + bytes, 0, 0) fails :unfinished
  expect trackgeo.decode_between("distance,left,right", 0, 0) fails :not_a_run
}

test "damage gives a failure or the right samples, and spares other blocks" {
  bytes = trackgeo.encode(profile, at_markers([0, 1, 2, 3, 4, 5]), 2)
  expected = trackgeo.decode_between(bytes, 3, 3)
  var spared = 0
  for at in 0..bytes.size {
    var damaged = copy bytes
    damaged[at] ^= 0x10
    expect trackgeo.decode_between(damaged, 0, 5) fails _
    found = trackgeo.decode_between(damaged, 3, 3) catch _ { continue }
    expect found == expected
    spared += 1
  }

  expect spared > 0
}

test "damage to the first header's checksum isn't blamed on the run's end" {
  var bytes = two_blocks()
  bytes[each(32..36)] ^= 1
  expect trackgeo.decode_between(bytes, 1250, 1750) fails :damaged(4)
  expect trackgeo.read_between(
    bytes.size,
    1250,
    1750,
    (offset, size) => copy bytes[offset..offset + size],
    _ => {},
  ) fails :damaged(4)
}

test "a cut in or after the first header isn't taken for damage to it" {
  expect trackgeo.decode_between(two_blocks()[..each(20, 36, 241)], 1250, 1750) fails :unfinished
}

test "damage to the first block spares a lookup that doesn't need it" {
  var bytes = two_blocks()
  bytes[40] ^= 1
  expect trackgeo.decode_between(bytes, 1250, 1750) == trackgeo.decode(two_blocks())[5..]
}

test "damage to the first header's fields spares a lookup that doesn't need them" {
  var bytes = trackgeo.encode(profile, at_markers([0, 1, 2, 3, 4, 5]), 2)
  expected = trackgeo.decode_between(bytes, 5, 5)
  bytes[each(4..32)] ^= 1
  expect trackgeo.decode_between(bytes, 5, 5) == expected
}

test "whenever a file is cut, its start is blamed just if that's damaged too" (seed: Int) {
  var rng = random.new(seed)
  var bytes = trackgeo.encode(profile, at_markers(List.filled_by(rng.below(16), i => i)), 2)
  is_damaged = rng.chance(0.7)
  if is_damaged { bytes[rng.between(4, 35)] ^= u8(rng.between(1, 255)) }
  from = rng.below(16)
  for reads_before_cut in 0..10 {
    cut = rng.below(if rng.chance(0.3) { min(40, bytes.size) } else { bytes.size })
    is_cut_already = reads_before_cut == 0 and rng.chance(0.5)
    opened = if is_cut_already { bytes[..cut] } else { bytes[..] }
    var file = FakeFile.replaced(opened, bytes[..cut], reads_before_cut)
    trackgeo.read_between(
      file.size,
      from,
      from + 3,
      (offset, size) => file.read_at(offset, size),
      _ => {},
    ) catch fault {
      has_header = reads_before_cut > 0 or cut >= 36
      blamed: Unreadable = match file.reads.last_where(
        request => request.is_short and request.size > 36
      ) {
        some(body) => :damaged(body.offset - 32)  // A short body is damage to its own frame.
        none => if is_damaged and has_header { :damaged(4) } else { :unfinished }
      }

      expect fault == blamed
      continue
    }

    expect not is_cut_already and not file.reads.any(request => request.is_short)
  }
}

// Gives the header at `offset` the right checksum for whatever it now holds.
fn reseal(edit bytes: [u8], offset: Size) {
  tie = if offset == 4 { List.filled(8, u8(0)) } else { bytes[32..36] + bytes[offset - 4..offset] }
  checksum = crc.crc32c(0, tie + u64(offset).le_bytes() + bytes[offset..offset + 28])
  bytes.store_le32(offset + 28, checksum)
}

test "a header that's resealed has the checksum that the encoder gives it" {
  bytes = trackgeo.encode(profile, at_markers([0, 1]), 1)
  var resealed = copy bytes
  reseal(edit resealed, each(4, bytes.size - 32))
  expect resealed == bytes
}

test "a block that runs into the last frame, or past it, is refused before it's read" {
  var bytes = trackgeo.encode(profile, at_markers([0, 1]))
  bytes.store_le32(4 + 8, bytes.load_le32(4 + 8) + each(1, 32, 33, 100_000))
  reseal(edit bytes, 4)
  reseal(edit bytes, bytes.size - 32)
  expect trackgeo.decode_between(bytes, 0, 1) fails :damaged(4)

  var file = FakeFile(bytes)
  expect trackgeo.read_between(
    file.size,
    0,
    1,
    (offset, size) => file.read_at(offset, size),
    _ => {},
  ) fails :damaged(4)
  expect file.reads.map(request => request.size).max() == 4 + 32
}

test "a first header that's forged with the right checksum isn't blamed for the run's end" {
  var bytes = two_blocks()
  bytes.store_le32(4 + 8, 1 << 30)
  reseal(edit bytes, 4)
  expect trackgeo.decode_between(bytes, 1250, 1750) fails :unfinished
}

test "forged links that don't lead back are refused" {
  var bytes = trackgeo.encode(profile, at_markers([0, 1]), 1)
  last = bytes.size - 32
  if each(true, false) {
    bytes.store_le32(last + 16, each(0, 9999))
  } else {
    bytes.store_le64(last + 20, each(0, u64(last), u64(1) << 63))
  }

  reseal(edit bytes, last)
  expect trackgeo.decode_between(bytes, 0, 1) fails :unfinished
}

test "the caller's own failure comes through" {
  expect trackgeo.read_between(99, 0, 0, (_, _) => fail Offline {}, _ => {}) fails Offline {}
}
