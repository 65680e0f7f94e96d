// Streams a long run through an Encoder and a Decoder, and reports the size and the time. The
// argument is the length in kilometres.

import trackgeo { Decoder, Encoder, Profile, Sample }
import ../demo/line { Train, samples_per_km }

fn stream(name: Str, profile: Profile, km: Int) {
  var train = Train.new(1), encoder = Encoder.new(profile), decoder = Decoder.new()
  var size = 0, count = 0, encoding = 0s, decoding = 0s
  for _ in 0..km {
    samples = train.measure(samples_per_km)
    start = Clock.monotonic()
    bytes = encoder.push(samples)
    middle = Clock.monotonic()
    decoder.push(bytes, block => count += block.size)
    encoding += middle - start
    decoding += Clock.monotonic() - middle
    size += bytes.size
  }

  end = encoder.finish()
  decoder.push(end, block => count += block.size)
  decoder.finish()
  bits = 8.0 * F64(size + end.size) / F64(count)
  Console.print(
    "{name}: {count} samples, {bits.to_fixed(3)} bits each, "
      + "{nanoseconds(encoding, count)} ns to encode, {nanoseconds(decoding, count)} ns to decode"
  )
}

fn nanoseconds(time: Duration, count: Int) -> Text {
  (time.float_seconds() * 1e9 / F64(count)).to_fixed(1)
}

fn main() -> u8 {
  km = Env.args().first()?.to_int() else 1000
  stream("all formulas", line.profile(), km)
  stream("heights only", Profile { height_tolerance: line.profile().height_tolerance }, km)
  stream("lossless", Profile { height_tolerance: 0 }, km)
  0
}
