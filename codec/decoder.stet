// Decodes a run from its start, as its bytes arrive.

import ../geometry/formulas { Sample }
import ./blocks
import ./frames { Unreadable, header_size, signature }

pub type Decoder {
  pending: List<u8> = [],
  used: Size = 0,    // How much of `pending` has been decoded.
  offset: Size = 0,  // Where the rest of it is in the run.
  has_ended: Bool = false,
  fault: Unreadable? = none,
} where used <= pending.size and used <= offset

pub fn Decoder.new() -> Decoder { Decoder {} }

// Takes the next bytes of the run, in pieces of any size, and calls `visit` with the samples of
// each block that they complete. A block is only passed on once its checksum has been verified.
pub fn Decoder.push<E>(edit self, bytes: [u8], visit: fn([Sample]) fails E) fails E | Unreadable {
  // However long the run, it holds only these bytes and those that were left to decode, which are
  // less than one frame. Once it has met a fault, it takes no more.
  claim @pending.size <= old @pending.size - old @used + bytes.size or identical(self, old self)
  claim if succeeds { @pending.size - @used < header_size + blocks.max_bytes }
  claim if fails Unreadable { @fault is not none }
  claim if old @fault is not none { fails and identical(self, old self) }

  if @fault is some(fault) { fail fault }
  @pending.remove_range(0, replace(edit @used, 0))
  @pending.extend(bytes)
  loop {
    decreases @pending.size - @used

    next = @next_block() catch fault {
      @fault = fault
      fail fault
    }

    samples = next else break
    visit(samples)
  }
}

// Fails unless the bytes that were pushed were one whole run.
pub fn Decoder.finish(take self) fails Unreadable {
  if not @has_ended { fail :unfinished }
  if @used < @pending.size { fail :trailing_bytes }
}

// This doesn't move past a frame that it fails on, so a caller can't skip damage by accident.
fn Decoder.next_block(edit self) -> List<Sample>? fails Unreadable {
  claim never panics except [frames.run_is_too_long]
  claim terminates
  claim @pending.size == old @pending.size
  claim if succeeds and result is not none { @used > old @used }

  if @offset == 0 {
    if not signature.bytes.starts_with(@pending.first_items(signature.size)) { fail :not_a_run }
    if @pending.size < signature.size { return none }
    @advance(signature.size)
  }

  if not @has_ended {
    header = frames.read_header(try @pending[@used..].slice(0, header_size), @offset)
    size = header_size + header.block_size
    if not header.is_last() {
      samples = header.samples(try @pending[@used..].slice(header_size, size))
      @advance(size)
      return samples
    }

    @advance(size)
    @has_ended = true
  }

  if @used < @pending.size { fail :trailing_bytes }
  none
}

fn Decoder.advance(edit self, size: Size) {
  require size <= @pending.size - @used

  @used += size
  @offset = Size.of(@offset + size) else frames.run_is_too_long()
}
