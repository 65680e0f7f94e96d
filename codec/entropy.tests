fn written(entries: [(Int, Bool)]) -> List<u8> {
  var writer = Writer.new(), out = List<u8>()
  for (number, is_marked) in entries { writer.put(number, is_marked) }
  writer.finish(edit out)
  out
}

fn read_all(bytes: [u8], count: Size) -> List<(Int, Bool)> {
  var input = cursor.new(bytes), entries = List<(Int, Bool)>()
  read(edit input, count, (_, number, is_marked) => entries.push((number, is_marked)))
  if not input.is_at_end() { fail Malformed {} }
  entries
}

test "the format, worked by hand" {
  // 4 and 5 are class 4, so their token is 8. Each has a sign bit, and one bit to tell them apart.
  expect written([(5, false), (-4, false)]) == [0, 8, 0x80, 0x20, 0, 1, 0b01_10]
}

test "reading undoes writing" (first: (Int, Bool), rest: List<(Int, Bool)>) {
  var entries = copy rest
  entries.push(first)
  expect read_all(written(entries), entries.size) == entries
}

test "the edges of every class come back, even among thousands of zeros" {
  var entries = List.filled(each(0, 9000), (0, false))
  entries.extend([(Int.min_value(), true), (Int.max_value(), false)])
  for shift in 0..62 {
    for number in [(1 << shift) - 1, 1 << shift, (3 << shift) - 1, 3 << shift] {
      entries.extend([(number, false), (-number, true)])
    }
  }

  expect read_all(written(entries), entries.size) == entries
}

test "a common number takes a fraction of a bit" {
  // The entropy is 0.337 bits a number, or 173 bytes, and the signs take 32 more.
  entries = List.filled_by(4096, i => (Int(i % 16 == 0), false))
  expect written(entries).size <= 173 + 32 + 20
  expect written(List.filled(4096, (0, false))).size == 6
}

test "bytes that are cut short anywhere are refused" {
  bytes = written(List.filled_by(100, i => (i * i % 37 - 9, i % 7 == 0)))
  for size in 0..bytes.size { expect read_all(bytes[..size], 100) fails _ }
  expect read_all(bytes, each(99, 101)) fails Malformed {}
}
