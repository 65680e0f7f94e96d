// Shows that a frame that's been written is one that a reader finds.

part of frames

proof fn frame_reads_back(run: [u8], at: Int, header: [u8], block: [u8]) {
  require layout.is_header(header, at), run.size == at + header_size + block.size
  require run[at..at + header_size] == header, run[at + header_size..] == block
  require header.load_le32(8) == block.size, header.load_le32(12) == crc.crc32c(0, block)

  spec samples = samples_of(block, Int.wrap(header.load_le64(0)))

  require block.is_empty() == samples.is_empty()

  claim layout.frame_at(run, at) is some(frame)
    and frame.end == run.size
    and frame.samples == samples
    and frame.near == at - header.load_le32(16)
    and frame.far == Int.wrap(header.load_le64(20))
}
