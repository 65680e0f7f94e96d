// Shows that a frame that's been written is one that a reader finds.

part of frames

// Whether this header has the next frame's links, and the checksum for its place.
spec fn Writer.is_next_header(self, header: [u8]) -> Bool {
  header.size == header_size
    and header.load_le32(16) == @previous_size
    and Int.wrap(header.load_le64(20)) == @far_link()
    and layout.passes_checksum(header, @next_frame(), @tie)
}

// A frame with such a header follows on from all that has been written.
proof fn Writer.goes_on_with(self, header: [u8], block: [u8], echo: [u8]) {
  require @is_next_header(header)
  require if block.is_empty() { echo.is_empty() } else { echo == header[checksum_at..] }
  require header.load_le32(8) == block.size + echo.size <= blocks.max_bytes
  require block.is_empty() or header.load_le32(12) == crc.crc32c(0, block)

  spec at = @next_frame()
  spec more = @opening().bytes + header + block + echo
  spec run = @written + more
  spec added = samples_in(block, Int.wrap(header.load_le64(0)))

  require block.is_empty() == added.is_empty()

  claim ends_with_frame(run, at, @samples + added)
  claim if @count > 0 {
    every earlier in @latest { layout.is_linked(run, earlier) }
  }

  claim if block.is_empty() {
    layout.is_finished(run) and layout.contents(run) == @samples
  } else {
    layout.tie_at(run, run.size) == @tie.next(at, stored_checksum(header))
  }

  prove (u64(@count).count_ones() == 0) == (@count == 0)
  prove layout.tie_at(run, at) == @tie
  prove layout.is_header(header, at, @tie)
  prove run[at..at + header_size] == header and run[at + header_size..] == block + echo
  frame_reads_back(run, at, @tie, header, block, echo)
  if @count > 0 {
    layout.links_stay(@written, more, @offset - @previous_size)
    prove every earlier in @latest { layout.is_linked(run, earlier) } by {
      layout.links_stay(@written, more, earlier)
    }
  }

  prove layout.is_linked(run, at)
  prove ends_with_frame(run, at, @samples + added)
  layout.is_reached(run, at)
}

proof fn frame_reads_back(run: [u8], at: Int, tie: Tie, header: [u8], block: [u8], echo: [u8]) {
  require layout.tie_at(run, at) == tie, layout.is_header(header, at, tie)
  require run.size == at + header_size + block.size + echo.size
  require if block.is_empty() { echo.is_empty() } else { echo == header[checksum_at..] }
  require run[at..at + header_size] == header, run[at + header_size..] == block + echo
  require header.load_le32(8) == block.size + echo.size
  require block.is_empty() or header.load_le32(12) == crc.crc32c(0, block)

  spec samples = samples_in(block, Int.wrap(header.load_le64(0)))

  require block.is_empty() == samples.is_empty()

  claim layout.frame_at(run, at) is some(frame)
    and frame.end == run.size
    and frame.samples == samples
    and frame.near == at - header.load_le32(16)
    and frame.far == Int.wrap(header.load_le64(20))
  claim block.is_empty() or layout.tie_at(run, run.size) == tie.next(at, stored_checksum(header))
}

// A run that stops after any frame but the last holds all the samples so far, and isn't whole.
pub proof fn Writer.reads_back(self) {
  claim layout.contents(@written) == @samples and not layout.is_whole(@written)

  if @count > 0 { layout.is_reached(@written, @offset - @previous_size) }
}
