// A run is the four bytes "TRK2", a frame for each block, and a last frame that's only a header.
// Any other frame is a header and a body. The body is the block and then its echo, which is a copy
// of the header's last 4 bytes. The header's numbers are little-endian:
//
//   8 bytes   the block's first distance marker
//   4 bytes   the body's size, or 0 in the last frame
//   4 bytes   the block's CRC-32C
//   4 bytes   the size of the frame before, or 0 in the first
//   8 bytes   in frame n, counting from 0, the offset of frame n & (n - 1), or 0 in the first
//   4 bytes   the CRC-32C of the frame's Tie (8 bytes), its offset in the run (8), and the above
//
// Since the tie and the offset are in the checksum, a frame that's from another run, or has been
// dropped, repeated or moved, is noticed. The two links let a reader search back from the last
// frame. They stand in for an index, which the writer would have to hold in memory until the run
// ended.
//
// A run that begins with "TRK1" has no ties and no echoes. It's still read, but never written.

import crc
import ../geometry/formulas { Sample }
import ./blocks
import ./layout

part proofs/frames

pub const signature = "TRK2"
const untied_signature = "TRK1"
pub const header_size = 32
pub const echo_size = 4
const checksum_at = 28  // In a header, after all the fields that it covers.

// The most that a list can hold, and so the longest run that the proofs can speak of. It's 256 TiB.
pub const max_run_size = 1 << 48

// Why bytes couldn't be decoded. `damaged` has the offset of the frame that's at fault.
pub type Unreadable = not_a_run | damaged(Size) | unfinished | trailing_bytes

Unreadable is Shown {
  fn text(self) -> Text {
    match self {
      :not_a_run => "this isn't an encoded track run"
      :damaged(offset) => "the run is damaged in the frame at byte {offset}"
      :unfinished => "the run is cut short, or its end is damaged"
      :trailing_bytes => "there's more data after the end of the run"
    }
  }
}

// What binds a frame to its own run: the checksums of the run's first header and of the header just
// before, or zeros in the first frame. A reader that jumps to a frame finds `previous` in the echo
// that it follows.
pub data Tie { first: u32 = 0, previous: u32 = 0 }

// Returns the next frame's tie, given this frame's offset and its header's checksum.
fn Tie.next(self, offset: Size, checksum: u32) -> Tie {
  Tie { first: if offset == signature.size { checksum } else { @first }, previous: checksum }
}

// Checks as much of a run's signature as there is. Returns the first frame's tie, or none if the
// run has no ties.
pub fn read_signature(bytes: [u8]) -> Tie? fails Unreadable {
  if signature.bytes.starts_with(bytes) { return Tie {} }
  if untied_signature.bytes.starts_with(bytes) { return none }
  fail :not_a_run
}

// Writes a run's frames. Writing the last one uses it up, so more may always follow what it has.
pub unique type Writer {
  offset: Size = 0,
  count: Size = 0,
  previous_size: u32 = 0,
  tie: Tie = Tie {},

  // The offset of the latest frame whose number has this many one bits, or else of the first. Frame
  // n & (n - 1) is always the latest with one fewer than n has.
  latest: [Size; 65] = [signature.size; 65],

  // All the bytes that it has written, and the samples in them.
  pub readonly written: ProofOnly<List<u8>> = proof_only([]),
  pub readonly samples: ProofOnly<List<Sample>> = proof_only([]),
}
  claim @written.size == @offset <= max_run_size
  claim if @count == 0 { @tie == Tie {} }
  claim if @count > 0 {
    @previous_size > header_size and layout.tie_at(@written, @offset) == @tie
  }
  claim if @count == 0 {
    @offset == 0 and @samples == [] and every at in @latest { at == layout.start }
  } else {
    ends_with_frame(@written, @offset - @previous_size, @samples) and every at in @latest {
      at <= @offset - @previous_size and layout.is_linked(@written, at)
    }
  }

// Whether the frame at `at` is the last thing in these bytes, and they hold just these samples.
spec fn ends_with_frame(run: [u8], at: Int, samples: [Sample]) -> Bool {
  layout.is_signed(run)
    and layout.is_linked(run, at)
    and layout.frame_at(run, at) is some(frame)
    and frame.end == run.size
    and layout.samples_before(run, at) + frame.samples == samples
}

pub fn Writer.new() -> Writer { Writer {} }

// Writes a block's frame.
pub fn Writer.add(edit self, first_distance: Int, block: [u8], edit out: List<u8>) {
  require block.size <= blocks.max_bytes - echo_size
  spec added = samples_in(block, first_distance)
  proved require not added.is_empty()
  claim out.starts_with(old out) and @written == old @written + out[old out.size..]
  claim @samples == old @samples + added

  at = @next_frame()
  body_size = block.size + echo_size
  header = @next_header(first_distance, body_size, crc.crc32c(0, block))
  echo = header.last_items(echo_size)
  out.extend(@opening())
  out.extend(header)
  out.extend(block)
  out.extend(echo)

  proof @goes_on_with(header, block, echo)
  @written = proof_only(@written + (@opening().bytes + header + block + echo))
  @samples = proof_only(@samples + added)
  @latest[u64(@count).count_ones()] = at
  @previous_size = u32(header_size + body_size)
  @tie = @tie.next(at, stored_checksum(header))
  @offset = at + header_size + body_size
  @count += 1
}

// Writes the last frame, which ends the run.
pub fn Writer.end(take self, edit out: List<u8>) {
  claim out.starts_with(old out)
  claim layout.is_finished(@written + out[old out.size..])
  claim layout.contents(@written + out[old out.size..]) == @samples
  claim @written.size + out.size - old out.size <= max_run_size

  header = @next_header(first_distance: 0, body_size: 0, block_checksum: 0)
  out.extend(@opening())
  out.extend(header)
  proof @goes_on_with(header, [], [])
}

// What has to be written before the next frame, and where that frame then begins.
fn Writer.opening(self) -> Str {
  if @count == 0 { signature } else { "" }
}

fn Writer.next_frame(self) -> Size { @offset + @opening().size }

fn Writer.far_link(self) -> Size {
  ones = u64(@count).count_ones()
  if ones == 0 { 0 } else { @latest[ones - 1] }
}

fn Writer.next_header(self, first_distance: Int, body_size: Size, block_checksum: u32) -> List<u8> {
  require body_size <= blocks.max_bytes
  claim @next_frame() + header_size + body_size <= max_run_size
  claim @is_next_header(result)
    and Int.wrap(result.load_le64(0)) == first_distance
    and result.load_le32(8) == body_size
    and result.load_le32(12) == block_checksum

  if @next_frame() + header_size + body_size > max_run_size { run_is_too_long() }
  var header = List<u8>()
  header.put_le_i64(first_distance)
  header.put_le32(u32(body_size))
  header.put_le32(block_checksum)
  header.put_le32(@previous_size)
  header.put_le_i64(@far_link())
  header.put_le32(header_checksum(@tie, @next_frame(), header))
  header
}

pub spec fn samples_in(block: [u8], first_distance: Int) -> List<Sample> {
  if 1 <= block.size <= blocks.max_bytes {
    blocks.decode(block, first_distance) else []
  } else {
    []
  }
}

pub fn run_is_too_long() -> never { panic("a run is longer than 2^48 bytes") }

fn header_checksum(tie: Tie?, offset: Size, fields: [u8]) -> u32 {
  var sum = u32(0)
  if tie is some(checksums) {
    sum = crc.crc32c(crc.crc32c(0, checksums.first.le_bytes()), checksums.previous.le_bytes())
  }

  crc.crc32c(crc.crc32c(sum, u64(offset).le_bytes()), fields)
}

// The checksum that a header holds, which may not be the right one.
pub fn stored_checksum(header: [u8]) -> u32 {
  require header.size == header_size

  header.load_le32(checksum_at)
}

pub fn passes_checksum(header: [u8], offset: Size, tie: Tie?) -> Bool {
  require header.size == header_size
  proved require offset >= signature.size
  claim result == layout.passes_checksum(header, offset, tie)

  stored_checksum(header) == header_checksum(tie, offset, header[..checksum_at])
}

// The offsets of the frame just before, and of one that's usually much further back.
pub data Links { near: Size, far: Size }

pub data Header {
  offset: Size,
  first_distance: Int,
  body_size: Size,
  block_checksum: u32,
  links: Links?,
  next_tie: Tie?,
} where if links is some(back) { signature.size <= back.far <= back.near < offset } else { true }

// Reads the header of the frame that's at `offset` in its run.
pub fn read_header(bytes: [u8], offset: Size, tie: Tie?) -> Header fails Unreadable {
  require bytes.size == header_size
  proved require offset >= signature.size
  claim succeeds == layout.is_header(bytes, offset, tie)
  claim if succeeds { result.offset == offset }

  if not passes_checksum(bytes, offset, tie) { fail :damaged(offset) }
  size = bytes.load_le32(8)
  if size > blocks.max_bytes { fail :damaged(offset) }

  var links: Links? = none
  if offset > signature.size {
    // A forged link that didn't lead back could keep a search going forever.
    near = offset - bytes.load_le32(16)
    far = Int.wrap(bytes.load_le64(20))
    if not (signature.size <= far <= near < offset) { fail :damaged(offset) }
    links = Links { near, far }
  }

  Header {
    offset,
    first_distance: Int.wrap(bytes.load_le64(0)),
    body_size: size,
    block_checksum: bytes.load_le32(12),
    links,
    next_tie: tie?.next(offset, stored_checksum(bytes)),
  }
}

pub fn Header.is_last(self) -> Bool { @body_size == 0 }

pub fn Header.end(self) -> Int { @offset + header_size + @body_size }

pub fn Header.samples(self, body: [u8]) -> blocks.Block fails Unreadable {
  claim if body.size <= blocks.max_bytes {
    match layout.body_samples(body, @next_tie?.previous, @block_checksum, @first_distance) {
      some(samples) => succeeds and result == samples
      none => fails
    }
  }

  var block = body
  if @next_tie is some(tie) {
    if body.le32(body.size - echo_size) != tie.previous { fail :damaged(@offset) }
    block = body[..body.size - echo_size]
  }

  if crc.crc32c(0, block) != @block_checksum { fail :damaged(@offset) }
  blocks.decode(block, @first_distance) else fail :damaged(@offset)
}
