// A run is the four bytes "TRK1", a frame for each block, and a last frame that has no block. A
// frame is a header and then its block. The header's numbers are little-endian:
//
//   8 bytes   the block's first distance marker
//   4 bytes   the block's size, or 0 in the last frame
//   4 bytes   the block's CRC-32C
//   4 bytes   the size of the frame before, or 0 in the first
//   8 bytes   in frame n, counting from 0, the offset of frame n & (n - 1), or 0 in the first
//   4 bytes   the CRC-32C of the frame's own offset in the run (8 bytes), and then of the above
//
// Since the offset is in the checksum, a frame that's been dropped, repeated or moved is noticed.
// The two links let a reader search back from the last frame. They stand in for an index, which the
// writer would have to hold in memory until the run ended.

import crc
import ../geometry/formulas { Sample }
import ./blocks
import ./layout

pub const signature = "TRK1"
pub const header_size = 32

// The most that a list can hold, and so the longest run that the proofs can speak of. It's 256 TiB.
pub const max_run_size = 1 << 48

// Why bytes couldn't be decoded. `damaged` has the offset of the frame that's at fault.
pub type Unreadable = not_a_run | damaged(Size) | unfinished | trailing_bytes

Unreadable is Shown {
  fn text(self) -> Text {
    match self {
      :not_a_run => "this isn't an encoded track run"
      :damaged(offset) => "the run is damaged in the frame at byte {offset}"
      :unfinished => "the run is cut short, or its end is damaged"
      :trailing_bytes => "there's more data after the end of the run"
    }
  }
}

pub type Writer {
  offset: Size = 0,
  count: Size = 0,
  previous_size: u32 = 0,

  // The offset of the latest frame whose number has this many one bits. Frame n & (n - 1) is always
  // the latest with one fewer than n has.
  latest: [Size; 65] = [0; 65],
}

pub fn Writer.new() -> Writer { Writer {} }

pub fn Writer.add(edit self, first_distance: Int, block: [u8], edit out: List<u8>) {
  require block.size <= blocks.max_bytes

  if @offset == 0 {
    out.extend(signature)
    @offset = signature.size
  }

  ones = u64(@count).count_ones()
  start = out.size
  out.put_le_i64(first_distance)
  out.put_le32(u32(block.size))
  out.put_le32(crc.crc32c(0, block))
  out.put_le32(@previous_size)
  out.put_le_i64(if ones == 0 { 0 } else { @latest[ones - 1] })
  out.put_le32(header_checksum(@offset, out[start..]))
  out.extend(block)

  @latest[ones] = @offset
  @previous_size = u32(header_size + block.size)
  if @offset + @previous_size > max_run_size { run_is_too_long() }
  @offset += @previous_size
  @count += 1
}

pub fn Writer.end(edit self, edit out: List<u8>) { @add(0, [], edit out) }

pub fn run_is_too_long() -> never { panic("a run is longer than 2^48 bytes") }

fn header_checksum(offset: Size, fields: [u8]) -> u32 {
  crc.crc32c(crc.crc32c(0, u64(offset).le_bytes()), fields)
}

// The offsets of the frame just before, and of one that's usually much further back.
pub data Links { near: Size, far: Size }

pub data Header {
  offset: Size,
  first_distance: Int,
  block_size: Size,
  block_checksum: u32,
  links: Links?,
} where if links is some(back) { signature.size <= back.far <= back.near < offset } else { true }

// Reads the header of the frame that's at `offset` in its run.
pub fn read_header(bytes: [u8], offset: Size) -> Header fails Unreadable {
  require bytes.size == header_size
  proved require offset >= signature.size
  claim succeeds == layout.is_header(bytes, offset)
  claim if succeeds { result.offset == offset }

  if bytes.load_le32(28) != header_checksum(offset, bytes[..28]) { fail :damaged(offset) }
  block_size = bytes.load_le32(8)
  if block_size > blocks.max_bytes { fail :damaged(offset) }

  var links: Links? = none
  if offset > signature.size {
    // A forged link that didn't lead back could keep a search going forever.
    near = offset - bytes.load_le32(16)
    far = Int.wrap(bytes.load_le64(20))
    if not (signature.size <= far <= near < offset) { fail :damaged(offset) }
    links = Links { near, far }
  }

  Header {
    offset,
    first_distance: Int.wrap(bytes.load_le64(0)),
    block_size,
    block_checksum: bytes.load_le32(12),
    links,
  }
}

pub fn Header.is_last(self) -> Bool { @block_size == 0 }

pub fn Header.end(self) -> Int { @offset + header_size + @block_size }

pub fn Header.samples(self, block: [u8]) -> List<Sample> fails Unreadable {
  claim if block.size <= blocks.max_bytes {
    match layout.block_samples(block, @block_checksum, @first_distance) {
      some(samples) => succeeds and result == samples
      none => fails
    }
  }

  if crc.crc32c(0, block) != @block_checksum { fail :damaged(@offset) }
  blocks.decode(block, @first_distance) else fail :damaged(@offset)
}
