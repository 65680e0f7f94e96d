import codec
import trackgeo { Decoder, Profile, Sample, twist }
import ../codec/blocks
import ../codec/frames
import ./judge

// Two blocks from the first version of the encoder. Teams keep their runs, so never remake this.
const first_version = """
  54524b31000000000000000066000000f2fab4670000000000000000000000003b3005e114f4030000802000000a00e6
  030101010101010d0400cd0108cd010c9b0b0eff0710cc090c0f10110056210c0000f2ece10808302592a41098210a00
  66428c03132c49044d0400cc09029a03069a0b089a030ae6040cd6d24b0096ee1300c4c5c06103d77905891300000000
  000054000000002a0a83860000000400000000000000f5f7ee7304f4030000802000001380fa01ce030fcf02b0021da5
  0196012d020080080e80102b80080800100800001c080002d0c813c515ce03c702d6018501522f1a0902008010088008
  1180080800100800000c0800011b00000000000000000000000000000000740000000400000000000000cf5ceb6c
  """

// The same two from the second version, whose frames have ties. Never remake this either.
const second_version = """
  54524b3200000000000000006a000000f2fab467000000000000000000000000583ef41114f4030000802000000a00e6
  030101010101010d0400cd0108cd010c9b0b0eff0710cc090c0f10110056210c0000f2ece10808302592a41098210a00
  66428c03132c49044d0400cc09029a03069a0b089a030ae6040cd6d24b0096ee1300c4c5c06103d77905583ef4118913
  00000000000058000000002a0a838a00000004000000000000001b1c8cfb04f4030000802000001380fa01ce030fcf02
  b0021da50196012d020080080e80102b80080800100800001c080002d0c813c515ce03c702d6018501522f1a09020080
  100880081180080800100800000c0800011b1b1c8cfb0000000000000000000000000000000078000000040000000000
  0000ff814c0e
  """

fn saved_run(hex: Str) -> List<u8> {
  codec.from_hex(hex.replace("\n", "")) else panic("it's hexadecimal")
}

test "a run that any version saved can still be read" {
  bytes = saved_run(each(first_version, second_version))
  measured = List.filled_by(24, i => Sample {
    distance: 250 * i + i / 20,
    left: i32(40 * i * i),
    right: i32(i * i * i % 101 - 70 * i),
  })

  profile = Profile { height_tolerance: 9, formulas: [twist(3, 3)] }
  decoded = trackgeo.decode(bytes)
  expect judge.first_fault(profile, measured, decoded) is none
  expect decoded[19] == Sample { distance: 4750, left: 14_449, right: -1231 }
  expect trackgeo.decode_between(bytes, 4750, 5001) == decoded[19..21]
  expect trackgeo.run_ends(bytes) == trackgeo.RunEnds { first: 0, last: 5751 }
}

test "a run isn't read as another version's" {
  (first, second) = (saved_run(first_version), saved_run(second_version))
  bytes = each(first[..4] + second[4..], second[..4] + first[4..])
  expect trackgeo.decode(bytes) fails :damaged(4)
  expect trackgeo.decode_between(bytes, 0, 0) fails :damaged(4)
}

test "a lookup in a cut run of any version names damage to its first header, and no other" {
  bytes = saved_run(each(first_version, second_version))
  for size in [36, 100, bytes.size - 1] {
    for at in 4..size {
      var cut = copy bytes[..size]
      cut[at] ^= 1
      if at < 36 {
        expect trackgeo.decode_between(cut, 0, 0) fails :damaged(4)
      } else {
        expect trackgeo.decode_between(cut, 0, 0) fails :unfinished
      }
    }
  }
}

test "a block that's nonsense is reported, even with the right checksums" {
  var writer = frames.Writer.new(), bytes = List<u8>()
  writer.add(
    0,
    List.filled(each(1, 50, blocks.max_bytes - frames.echo_size), u8(each(0, 1, 255))),
    edit bytes,
  )
  writer.end(edit bytes)
  expect trackgeo.decode(bytes) fails :damaged(4)
  expect trackgeo.decode_between(bytes, 0, 0) fails :damaged(4)
}

test "a file that's shorter than its size is reported" {
  bytes = saved_run(each(first_version, second_version))
  expect trackgeo.read_between(
    bytes.size + 1,
    0,
    0,
    (offset, size) => copy bytes[offset..].first_items(size),
    _ => {},
  ) fails :unfinished
}

test "bytes after the end are still reported to a caller who ignored that once" {
  var decoder = Decoder.new()
  expect decoder.push(
    saved_run(each(first_version, second_version)) + [0],
    _ => {},
  ) fails :trailing_bytes
  expect decoder.finish() fails :trailing_bytes
}
