// Stands in for a run's file in the tests, and finds its frames without the package's help.

// A read that was asked for. It's short if the file ended before it did.
pub data Read { offset: Size, size: Size, is_short: Bool }

// A file that lists its reads, and may be replaced as it's being read.
pub type FakeFile {
  pub readonly size: Size,  // As it was when it was opened.
  pub readonly reads: List<Read> = [],
  older: List<u8>,
  newer: List<u8>,
  reads_before: Int,
}

pub fn FakeFile.new(bytes: [u8]) -> FakeFile { FakeFile.replaced(bytes, [], Int.max_value()) }

// It holds `older` for that many reads, and `newer` after them.
pub fn FakeFile.replaced(older: [u8], newer: [u8], reads_before: Int) -> FakeFile {
  FakeFile { size: older.size, older, newer, reads_before }
}

// Returns as many of those bytes as the file now has.
pub fn FakeFile.read_at(edit self, offset: Size, size: Size) -> List<u8> {
  if offset + size > @size {
    panic("a read went past the size that the file was opened with")
  }

  bytes = if @reads.size < @reads_before { @older[..] } else { @newer[..] }
  found = copy bytes[min(offset, bytes.size)..].first_items(size)
  @reads.push(Read { offset, size, is_short: found.size < size })
  found
}

// A failure of the caller's own.
pub data Offline {}

// Where each frame of a finished run begins, and then where the run ends.
pub fn frame_bounds(run: [u8]) -> List<Size> {
  var bounds: List<Size> = [4], at = 4
  while run.le32(at + 8) is some(body_size) {
    at += 32 + body_size
    bounds.push(at)
  }

  bounds
}
