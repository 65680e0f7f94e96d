// A run is the four bytes "TRK1", a frame for each block, and a last frame that has no block. A
// frame is a header and then its block. The header's numbers are little-endian:
//
//   8 bytes   the block's first distance marker
//   4 bytes   the block's size, or 0 in the last frame
//   4 bytes   the block's CRC-32C
//   4 bytes   the size of the frame before, or 0 in the first
//   8 bytes   in frame n, counting from 0, the offset of frame n & (n - 1), or 0 in the first
//   4 bytes   the CRC-32C of the frame's own offset in the run (8 bytes), and then of the above
//
// Since the offset is in the checksum, a frame that's been dropped, repeated or moved is noticed.
// The two links let a reader search back from the last frame. They stand in for an index, which the
// writer would have to hold in memory until the run ended.

import crc
import ../geometry/formulas { Sample }
import ./blocks
import ./layout

part proofs/frames

pub const signature = "TRK1"
pub const header_size = 32

// The most that a list can hold, and so the longest run that the proofs can speak of. It's 256 TiB.
pub const max_run_size = 1 << 48

// Why bytes couldn't be decoded. `damaged` has the offset of the frame that's at fault.
pub type Unreadable = not_a_run | damaged(Size) | unfinished | trailing_bytes

Unreadable is Shown {
  fn text(self) -> Text {
    match self {
      :not_a_run => "this isn't an encoded track run"
      :damaged(offset) => "the run is damaged in the frame at byte {offset}"
      :unfinished => "the run is cut short, or its end is damaged"
      :trailing_bytes => "there's more data after the end of the run"
    }
  }
}

pub type Writer {
  offset: Size = 0,
  count: Size = 0,
  previous_size: u32 = 0,

  // The offset of the latest frame whose number has this many one bits, or else of the first. Frame
  // n & (n - 1) is always the latest with one fewer than n has.
  latest: [Size; 65] = [signature.size; 65],

  // All the bytes that it has written, and the samples in them.
  pub readonly written: ProofOnly<List<u8>> = proof_only([]),
  pub readonly samples: ProofOnly<List<Sample>> = proof_only([]),
}
  claim @written.size == @offset <= max_run_size
  claim if @count == 0 {
    @offset == 0 and @samples == [] and every at in @latest { at == layout.start }
  } else {
    ends_with_frame(@written, @offset - @previous_size, @samples) and every at in @latest {
      at <= @offset - @previous_size and layout.is_linked(@written, at)
    }
  }

// Whether the frame at `at` is the last thing in these bytes, and they hold just these samples.
spec fn ends_with_frame(run: [u8], at: Int, samples: [Sample]) -> Bool {
  layout.is_signed(run)
    and layout.is_linked(run, at)
    and layout.frame_at(run, at) is some(frame)
    and frame.end == run.size
    and layout.samples_before(run, at) + frame.samples == samples
}

// Whether more frames may follow.
pub spec fn Writer.is_open(self) -> Bool { @count == 0 or @previous_size > header_size }

pub fn Writer.new() -> Writer { Writer {} }

// Writes a frame. One with an empty block ends the run.
pub fn Writer.add(edit self, first_distance: Int, block: [u8], edit out: List<u8>) {
  require block.size <= blocks.max_bytes
  spec added = samples_of(block, first_distance)
  proved require @is_open(), block.is_empty() == added.is_empty()
  claim out.starts_with(old out) and @written == old @written + out[old out.size..]
  claim @samples == old @samples + added
  claim if block.is_empty() {
    layout.is_finished(@written) and layout.contents(@written) == @samples
  } else {
    @is_open()
  }

  opening = if @count == 0 { signature } else { "" }
  at = @offset + opening.size
  size = header_size + block.size
  if at + size > max_run_size { run_is_too_long() }

  ones = u64(@count).count_ones()
  far = if ones == 0 { 0 } else { @latest[ones - 1] }
  header = header_for(at, first_distance, block, @previous_size, far)
  out.extend(opening)
  out.extend(header)
  out.extend(block)

  spec more = opening.bytes + header + block
  spec run = @written + more
  proof {
    prove (ones == 0) == (@count == 0)
    prove layout.is_header(header, at)
    prove run[at..at + header_size] == header and run[at + header_size..] == block
    frame_reads_back(run, at, header, block)
    if @count > 0 {
      layout.links_stay(@written, more, @offset - @previous_size)
      prove every earlier in @latest { layout.is_linked(run, earlier) } by {
        layout.links_stay(@written, more, earlier)
      }
    }

    prove layout.is_linked(run, at)
    prove ends_with_frame(run, at, @samples + added)
    layout.is_reached(run, at)
  }

  @written = proof_only(run)
  @samples = proof_only(@samples + added)
  @latest[ones] = at
  @previous_size = u32(size)
  @offset = at + size
  @count += 1
}

pub fn Writer.end(edit self, edit out: List<u8>) {
  proved require @is_open()

  @add(0, [], edit out)
}

pub spec fn samples_of(block: [u8], first_distance: Int) -> List<Sample> {
  if 1 <= block.size <= blocks.max_bytes {
    blocks.decode(block, first_distance) else []
  } else {
    []
  }
}

fn header_for(
  offset: Size,
  first_distance: Int,
  block: [u8],
  previous_size: u32,
  far: Size,
) -> List<u8> {
  require block.size <= blocks.max_bytes
  claim result.size == header_size
    and Int.wrap(result.load_le64(0)) == first_distance
    and result.load_le32(8) == block.size
    and result.load_le32(12) == crc.crc32c(0, block)
    and result.load_le32(16) == previous_size
    and Int.wrap(result.load_le64(20)) == far
    and result.load_le32(28) == header_checksum(offset, result[..28])

  var header = List<u8>()
  header.put_le_i64(first_distance)
  header.put_le32(u32(block.size))
  header.put_le32(crc.crc32c(0, block))
  header.put_le32(previous_size)
  header.put_le_i64(far)
  header.put_le32(header_checksum(offset, header))
  header
}

pub fn run_is_too_long() -> never { panic("a run is longer than 2^48 bytes") }

fn header_checksum(offset: Size, fields: [u8]) -> u32 {
  crc.crc32c(crc.crc32c(0, u64(offset).le_bytes()), fields)
}

// The offsets of the frame just before, and of one that's usually much further back.
pub data Links { near: Size, far: Size }

pub data Header {
  offset: Size,
  first_distance: Int,
  block_size: Size,
  block_checksum: u32,
  links: Links?,
} where if links is some(back) { signature.size <= back.far <= back.near < offset } else { true }

// Reads the header of the frame that's at `offset` in its run.
pub fn read_header(bytes: [u8], offset: Size) -> Header fails Unreadable {
  require bytes.size == header_size
  proved require offset >= signature.size
  claim succeeds == layout.is_header(bytes, offset)
  claim if succeeds { result.offset == offset }

  if bytes.load_le32(28) != header_checksum(offset, bytes[..28]) { fail :damaged(offset) }
  block_size = bytes.load_le32(8)
  if block_size > blocks.max_bytes { fail :damaged(offset) }

  var links: Links? = none
  if offset > signature.size {
    // A forged link that didn't lead back could keep a search going forever.
    near = offset - bytes.load_le32(16)
    far = Int.wrap(bytes.load_le64(20))
    if not (signature.size <= far <= near < offset) { fail :damaged(offset) }
    links = Links { near, far }
  }

  Header {
    offset,
    first_distance: Int.wrap(bytes.load_le64(0)),
    block_size,
    block_checksum: bytes.load_le32(12),
    links,
  }
}

pub fn Header.is_last(self) -> Bool { @block_size == 0 }

pub fn Header.end(self) -> Int { @offset + header_size + @block_size }

pub fn Header.samples(self, block: [u8]) -> List<Sample> fails Unreadable {
  claim if block.size <= blocks.max_bytes {
    match layout.block_samples(block, @block_checksum, @first_distance) {
      some(samples) => succeeds and result == samples
      none => fails
    }
  }

  if crc.crc32c(0, block) != @block_checksum { fail :damaged(@offset) }
  blocks.decode(block, @first_distance) else fail :damaged(@offset)
}
