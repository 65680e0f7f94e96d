import trackgeo { Decoder, Encoder, OutOfOrder, Profile, Sample }
import ./runs { encoded, lossless, ramp }

type Small = Int where 1 <= it <= 9

const profile = Profile { height_tolerance: 9, formulas: [trackgeo.twist(3, 6)] }

test "with no tolerance, decoding undoes encoding" (unsorted: List<Sample>, block_size: Small) {
  samples = unsorted.sorted_by(sample => sample.distance)
  expect trackgeo.decode(encoded(samples, block_size)) == samples
}

test "a run may be empty, or end just where a block does" {
  samples = ramp(each(0, 1, 4095, 4096, 4097))
  expect trackgeo.decode(encoded(samples)) == samples
}

test "how samples and bytes are split up makes no difference" (piece: Small, block_size: Small) {
  samples = ramp(30)
  var encoder = Encoder.new(profile, block_size), bytes = List<u8>()
  for some_samples in samples.chunks(piece) { bytes += encoder.push(some_samples) }
  bytes += encoder.finish()
  expect bytes == trackgeo.encode(profile, samples, block_size)

  var decoder = Decoder.new(), decoded = List<Sample>()
  for some_bytes in bytes.chunks(piece) { decoder.push(some_bytes, block => decoded.extend(block)) }
  decoder.finish()
  expect decoded == trackgeo.decode(bytes)
}

test "a marker that goes back is refused, and the run can go on" {
  samples = ramp(9)
  var encoder = Encoder.new(profile, 2)
  var bytes = encoder.push(samples[..3])
  expect encoder.push(samples[1..]) fails OutOfOrder { index: 0, distance: 250, previous: 500 }
  expect encoder.push(samples[3..] + [samples[7]]) fails OutOfOrder { index: 6, .. }
  bytes += encoder.push(samples[3..])
  expect bytes + encoder.finish() == trackgeo.encode(profile, samples, 2)
}

test "a run that's cut short is reported, after its whole blocks have been given" {
  bytes = trackgeo.encode(profile, ramp(8), 4)
  for size in 0..bytes.size { expect trackgeo.decode(bytes[..size]) fails :unfinished }

  var decoder = Decoder.new(), decoded = List<Sample>()
  decoder.push(bytes[..bytes.size - 1], block => decoded.extend(block))
  expect decoded == trackgeo.decode(bytes)
}

test "a change to any byte is reported" {
  bytes = trackgeo.encode(profile, ramp(8), 4)
  for at in 0..bytes.size {
    var damaged = copy bytes
    damaged[at] ^= u8(1) << (at % 8)
    if at < 4 {
      expect trackgeo.decode(damaged) fails :not_a_run
    } else {
      expect trackgeo.decode(damaged) fails :damaged(_)
    }
  }

  expect trackgeo.decode(bytes + [0]) fails :trailing_bytes
}

test "a block that's dropped or repeated is reported, and can't be pushed past" {
  var encoder = Encoder.new(lossless, 4)
  frames = ramp(12).chunks(4).map(block => encoder.push(block))
  end = encoder.finish()
  expect trackgeo.decode(frames[0] + frames[1] + end) fails :damaged(_)
  expect trackgeo.decode(frames[0] + frames[1] + frames[1] + frames[2] + end) fails :damaged(_)

  var decoder = Decoder.new()
  expect decoder.push(frames[0] + frames[2], _ => {}) fails :damaged(_)
  expect decoder.push(end, _ => {}) fails :damaged(_)
}

test "damage in the middle of a run isn't reported as a cut when the decoder is finished" {
  var bytes = trackgeo.encode(profile, ramp(8), 4), decoder = Decoder.new()
  bytes[40] ^= 1
  expect decoder.push(bytes, _ => {}) fails :damaged(4)
  expect decoder.finish() fails :damaged(4)
}
