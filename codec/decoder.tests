import ../tests/runs { encoded, track }

// Each of its frames is smaller than 100 bytes.
fn long_run(count: Size = 100) -> List<u8> { encoded(track(List.filled(count, 0), stride: 1), 1) }

test "it holds no more than a frame and the latest piece" {
  var decoder = Decoder.new()
  piece_size = each(1, 33, 250)
  for piece in long_run().chunks(piece_size) {
    decoder.push(piece, _ => {})
    expect decoder.pending.size < 100 + piece_size
  }

  decoder.finish()
}

test "it doesn't hoard what follows a fault, even if the caller carries on" {
  var bytes = long_run(), decoder = Decoder.new()
  if each(true, false) { bytes[each(0, 10, 40)] ^= 1 } else { bytes += long_run() }
  for piece in bytes.chunks(50) {
    decoder.push(piece, _ => {}) catch _ {}
    expect decoder.pending.size < 150
  }

  expect decoder.finish() fails _
}

data Busy {}

test "it loses no block after the caller's own failure" {
  var decoder = Decoder.new(), count = 0
  expect decoder.push(long_run(), _ => fail Busy {}) fails Busy {}
  decoder.push([], block => count += block.size)
  decoder.finish()
  expect count == 100
}

test "with a long backlog, it gives each block once and holds at most twice that backlog" {
  bytes = long_run(5000)
  expect bytes.size > 3 * max_frame_size
  piece_size = each(bytes.size, 300)
  var decoder = Decoder.new(), pushed = 0
  for accepted in 0..5000 {
    (piece, backlog) = (bytes[pushed..].first_items(piece_size), decoder.backlog())
    pushed += piece.size
    var offered = List<Int>()
    decoder.push(piece, block => {
      offered.push(block[0].distance)
      if offered.size > 1 { fail Busy {} }
    }) catch Busy(_) {}

    expect offered[0] == accepted and decoder.pending.size <= 2 * backlog + piece.size
  }

  decoder.finish()
}

test "however it's retried, it moves no more than a frame and as many bytes as it drops" {
  (bytes, room) = (long_run(5000), each(0, 1, 40))
  piece_size = each(bytes.size, 20_000, 300)
  var decoder = Decoder.new(), pushed = 0
  for _ in 0..2000 {
    (piece, backlog) = (bytes[pushed..].first_items(piece_size), decoder.backlog())
    dropped_before = decoder.dropped
    pushed += piece.size
    var visits = 0
    decoder.push(piece, _ => {
      visits += 1
      if visits > room { fail Busy {} }
    }) catch Busy(_) {}

    // Dropping any bytes moves all of the backlog.
    dropped = decoder.dropped - dropped_before
    expect dropped == 0 or backlog <= max_frame_size + dropped
  }
}
