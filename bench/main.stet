// Streams a long run through an Encoder and a Decoder, and reports the size and the time. The
// argument is the length in kilometres.

import trackgeo { Decoder, Encoder, Profile, Sample }
import ../demo/line { Train, samples_per_km }

// `flush_every` is in samples, and divides a kilometre.
fn stream(name: Str, profile: Profile, km: Int, flush_every: Size? = none) {
  var train = Train.new(1), encoder = Encoder.new(profile), decoder = Decoder.new()
  var size = 0, count = 0, encoding = 0s, decoding = 0s
  for _ in 0..km {
    samples = train.measure(samples_per_km)
    start = Clock.monotonic()
    bytes = match flush_every {
      some(interval) => push_with_flushes(edit encoder, samples, interval)
      none => encoder.push(samples)
    }

    middle = Clock.monotonic()
    decoder.push(bytes, block => count += block.size)
    encoding += middle - start
    decoding += Clock.monotonic() - middle
    size += bytes.size
  }

  end = encoder.finish()
  decoder.push(end, block => count += block.size)
  decoder.finish()
  bits = 8.0 * F64(size + end.size) / F64(count)
  Console.print(
    "{name}: {count} samples, {bits.to_fixed(3)} bits each, "
      + "{nanoseconds(encoding, count)} ns to encode, {nanoseconds(decoding, count)} ns to decode"
  )
}

fn push_with_flushes(edit encoder: Encoder, samples: [Sample], interval: Size) -> List<u8> {
  var bytes = List<u8>()
  for piece in samples.chunks(interval) {
    bytes += encoder.push(piece)
    bytes += encoder.flush()
  }

  bytes
}

fn nanoseconds(time: Duration, count: Int) -> Text {
  (time.float_seconds() * 1e9 / F64(count)).to_fixed(1)
}

fn main() -> u8 {
  km = Env.args().first()?.to_int() else 1000
  profiles: List<(Str, Profile)> = [
    ("all formulas", line.profile()),
    ("heights only", Profile { height_tolerance: line.profile().height_tolerance }),
    ("lossless", Profile { height_tolerance: 0 }),
  ]
  for (name, profile) in profiles {
    stream(name, profile, km)
    stream("  flushed every km", profile, km, flush_every: samples_per_km)
    stream("  flushed every 100 m", profile, km, flush_every: samples_per_km / 10)
  }

  0
}
