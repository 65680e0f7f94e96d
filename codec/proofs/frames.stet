// Shows that a frame that's been written is one that a reader finds.

part of frames

proof fn frame_reads_back(run: [u8], at: Int, tie: Tie, header: [u8], block: [u8], echo: [u8]) {
  require layout.tie_at(run, at) == tie, layout.is_header(header, at, tie)
  require run.size == at + header_size + block.size + echo.size
  require if block.is_empty() { echo.is_empty() } else { echo == header[28..] }
  require run[at..at + header_size] == header, run[at + header_size..] == block + echo
  require header.load_le32(8) == block.size + echo.size,
    header.load_le32(12) == crc.crc32c(0, block)

  spec samples = samples_of(block, Int.wrap(header.load_le64(0)))

  require block.is_empty() == samples.is_empty()

  claim layout.frame_at(run, at) is some(frame)
    and frame.end == run.size
    and frame.samples == samples
    and frame.near == at - header.load_le32(16)
    and frame.far == Int.wrap(header.load_le64(20))
  claim block.is_empty() or layout.tie_at(run, run.size) == tie.next(at, header.load_le32(28))
}

// A run that stops after any frame but the last holds all the samples so far, and isn't whole.
pub proof fn Writer.reads_back(self) {
  require @is_open()
  claim layout.contents(@written) == @samples and not layout.is_whole(@written)

  if @count > 0 { layout.is_reached(@written, @offset - @previous_size) }
}
