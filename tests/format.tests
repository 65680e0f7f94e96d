import codec
import trackgeo { Decoder, Profile, Sample, twist }
import ../codec/blocks
import ../codec/frames
import ./judge

// Two blocks from the first version of the encoder. Teams keep their runs, so never remake this.
const first_version = """
  54524b31000000000000000066000000f2fab4670000000000000000000000003b3005e114f4030000802000000a00e6
  030101010101010d0400cd0108cd010c9b0b0eff0710cc090c0f10110056210c0000f2ece10808302592a41098210a00
  66428c03132c49044d0400cc09029a03069a0b089a030ae6040cd6d24b0096ee1300c4c5c06103d77905891300000000
  000054000000002a0a83860000000400000000000000f5f7ee7304f4030000802000001380fa01ce030fcf02b0021da5
  0196012d020080080e80102b80080800100800001c080002d0c813c515ce03c702d6018501522f1a0902008010088008
  1180080800100800000c0800011b00000000000000000000000000000000740000000400000000000000cf5ceb6c
  """

fn saved_run() -> List<u8> {
  codec.from_hex(first_version.replace("\n", "")) else panic("it's hexadecimal")
}

test "a run that the first version saved can still be read" {
  measured = List.filled_by(24, i => Sample {
    distance: 250 * i + i / 20,
    left: i32(40 * i * i),
    right: i32(i * i * i % 101 - 70 * i),
  })

  profile = Profile { height_tolerance: 9, formulas: [twist(3, 3)] }
  decoded = trackgeo.decode(saved_run())
  expect judge.first_fault(profile, measured, decoded) is none
  expect decoded[19] == Sample { distance: 4750, left: 14_449, right: -1231 }
  expect trackgeo.decode_between(saved_run(), 4750, 5001) == decoded[19..21]
}

test "a block that's nonsense is reported, even with the right checksums" {
  var writer = frames.Writer.new(), bytes = List<u8>()
  writer.add(0, List.filled(each(1, 50, blocks.max_bytes), u8(each(0, 1, 255))), edit bytes)
  writer.end(edit bytes)
  expect trackgeo.decode(bytes) fails :damaged(4)
  expect trackgeo.decode_between(bytes, 0, 0) fails :damaged(4)
}

test "a file that's shorter than its size is reported" {
  bytes = saved_run()
  expect trackgeo.read_between(
    bytes.size + 1,
    0,
    0,
    (offset, size) => copy bytes[offset..].first_items(size),
    _ => {},
  ) fails :unfinished
}

test "bytes after the end are still reported to a caller who ignored that once" {
  var decoder = Decoder.new()
  expect decoder.push(saved_run() + [0], _ => {}) fails :trailing_bytes
  expect decoder.finish() fails :trailing_bytes
}
