// Decodes a run from its start, as its bytes arrive.

import ../geometry/formulas { Sample }
import ./blocks
import ./frames { Unreadable, header_size, signature }

pub type Decoder {
  pending: List<u8> = [],
  used: Size = 0,    // How much of `pending` has been decoded.
  offset: Size = 0,  // Where the rest of it is in the run.
  has_ended: Bool = false,
}

pub fn Decoder.new() -> Decoder { Decoder {} }

// Takes the next bytes of the run, in pieces of any size, and calls `visit` with the samples of
// each block that they complete. A block is only passed on once its checksum has been verified.
pub fn Decoder.push<E>(edit self, bytes: [u8], visit: fn([Sample]) fails E) fails E | Unreadable {
  // However long the run, less than one frame is left to decode.
  claim if succeeds { @pending.size - @used < header_size + blocks.max_bytes }

  @pending.remove_range(0, @used)
  @used = 0
  @pending.extend(bytes)
  while @next_block() is some(samples) { visit(samples) }
}

// Fails unless the bytes that were pushed were one whole run.
pub fn Decoder.finish(take self) fails Unreadable {
  if not @has_ended { fail :unfinished }
  if @used < @pending.size { fail :trailing_bytes }
}

// This doesn't move past a frame that it fails on, so a caller can't skip damage by accident.
fn Decoder.next_block(edit self) -> List<Sample>? fails Unreadable {
  if @offset == 0 {
    if not signature.bytes.starts_with(@pending.first_items(signature.size)) { fail :not_a_run }
    if @pending.size < signature.size { return none }
    @advance(signature.size)
  }

  if not @has_ended {
    header = frames.read_header(try @pending[@used..].slice(0, header_size), @offset)
    size = header_size + header.block_size
    if not header.is_last() {
      samples = header.samples(try @pending[@used..].slice(header_size, size))
      @advance(size)
      return samples
    }

    @advance(size)
    @has_ended = true
  }

  if @used < @pending.size { fail :trailing_bytes }
  none
}

fn Decoder.advance(edit self, size: Size) {
  @used += size
  @offset += size
}
