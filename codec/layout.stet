// What a run's bytes mean, as frames.stet describes them. Only claims use this. It calls none of
// the code but `blocks.decode`, which is what the audit is given too.

import crc
import ../geometry/formulas { Sample }
import ../geometry/meaning { is_in_order }
import ./blocks
import ./frames { Tie }

part proofs/layout

// Where the first frame is.
pub const start = 4

// Only the last frame has no samples. The links mean nothing in the first.
pub spec data Frame { first_distance: Int, near: Int, far: Int, end: Int, samples: List<Sample> }

pub spec fn is_signed(run: [u8]) -> Bool { run.starts_with("TRK1") or run.starts_with("TRK2") }

// What the bytes before `at` tie a frame there to, or none if the run has no ties.
pub spec fn tie_at(run: [u8], at: Int) -> Tie? {
  if not run.starts_with("TRK2") { return none }
  if at == start { return Tie { first: 0, previous: 0 } }
  Tie { first: run.le32(start + 28) else 0, previous: run.le32(at - 4) else 0 }
}

spec fn checksum_of(tie: Tie?) -> u32 {
  checksums = tie else return 0
  crc.crc32c(crc.crc32c(0, checksums.first.le_bytes()), checksums.previous.le_bytes())
}

pub spec fn passes_checksum(header: [u8], at: Int, tie: Tie?) -> Bool {
  header.size == 32
    and start <= at <= 1 << 56
    and header.load_le32(28)
      == crc.crc32c(crc.crc32c(checksum_of(tie), u64(at).le_bytes()), header[..28])
}

// Whether the first header is all there, but fails its checksum.
pub spec fn has_damaged_start(run: [u8]) -> Bool {
  opaque

  run.size >= start + 32 and not passes_checksum(run[start..start + 32], start, tie_at(run, start))
}

// Whether these bytes can be the header of a frame at `at`.
pub spec fn is_header(header: [u8], at: Int, tie: Tie?) -> Bool {
  passes_checksum(header, at, tie)
    and header.load_le32(8) <= blocks.max_bytes
    and (at == start or start <= Int.wrap(header.load_le64(20)) <= at - header.load_le32(16) < at)
}

// The samples in a frame's body, or none if it's damaged. It has to end with the echo, if there is
// one.
pub spec fn body_samples(
  body: [u8],
  echo: u32?,
  checksum: u32,
  first_distance: Int,
) -> List<Sample>? {
  opaque

  claim if result is some(samples) { samples.size > 0 and samples[0].distance == first_distance }

  if body.size > blocks.max_bytes { return none }
  if echo is not none and body.le32(body.size - 4) != echo { return none }
  block = if echo is none { body } else { body[..body.size - 4] }
  if crc.crc32c(0, block) != checksum { return none }
  blocks.decode(block, first_distance)
}

// The frame at `at`, or none if it's damaged or cut short.
pub spec fn frame_at(run: [u8], at: Int) -> Frame? {
  claim if result is some(frame) {
    start <= at
      and at + 32 <= frame.end <= run.size
      and (at == start or start <= frame.far <= frame.near < at)
      and if frame.samples.is_empty() {
        frame.end == at + 32
      } else {
        frame.samples[0].distance == frame.first_distance
      }
  }

  if at < start or at + 32 > run.size { return none }
  header = run[at..at + 32]
  tie = tie_at(run, at)
  if not is_header(header, at, tie) { return none }
  echo: u32? = if tie is none { none } else { header.load_le32(28) }
  end = at + 32 + header.load_le32(8)
  if end > run.size { return none }
  first_distance = Int.wrap(header.load_le64(0))
  Frame {
    first_distance,
    near: at - header.load_le32(16),
    far: Int.wrap(header.load_le64(20)),
    end,
    samples: if end == at + 32 {
      []
    } else {
      try body_samples(run[at + 32..end], echo, header.load_le32(12), first_distance)
    },
  }
}

// The samples from the frame at `at` up to the last frame, a cut or damage.
pub spec fn samples_from(run: [u8], at: Int) -> List<Sample> {
  decreases run.size - at

  frame = frame_at(run, at) else return []
  if frame.samples.is_empty() { [] } else { frame.samples + samples_from(run, frame.end) }
}

// Whether good frames lead from `at` to a last frame, and nothing follows that.
pub spec fn is_whole_from(run: [u8], at: Int) -> Bool {
  decreases run.size - at

  frame = frame_at(run, at) else return false
  if frame.samples.is_empty() { frame.end == run.size } else { is_whole_from(run, frame.end) }
}

pub spec fn contents(run: [u8]) -> List<Sample> {
  if is_signed(run) { samples_from(run, start) } else { [] }
}

pub spec fn is_whole(run: [u8]) -> Bool { is_signed(run) and is_whole_from(run, start) }

// Whether a search can go back from the frame at `at`: its near link leads to the frame just before
// it, and its far link to any earlier one.
pub spec fn is_linked(run: [u8], at: Int) -> Bool {
  decreases at

  frame = frame_at(run, at) else return false
  if at == start { return true }
  frame_at(run, frame.near) is some(previous)
    and previous.end == at
    and not previous.samples.is_empty()
    and is_linked(run, frame.near)
    and is_linked(run, frame.far)
}

// The samples before the frame at `at`, going by the near links.
pub spec fn samples_before(run: [u8], at: Int) -> List<Sample> {
  decreases at

  frame = frame_at(run, at) else return []
  if at == start { return [] }
  previous = frame_at(run, frame.near) else return []
  samples_before(run, frame.near) + previous.samples
}

// Whether a run is whole, and can be searched from its last frame.
pub spec fn is_finished(run: [u8]) -> Bool { is_whole(run) and is_linked(run, run.size - 32) }

// Whether a stretch of it can be found by distance.
pub spec fn is_searchable(run: [u8]) -> Bool { is_finished(run) and is_in_order(contents(run)) }
