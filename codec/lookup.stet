// Finds and decodes a stretch of a finished run by its distance markers.

import ../geometry/formulas { Sample }
import ./frames { Header, Unreadable, header_size, signature }

pub fn read_between<E>(
  run_size: Size,
  from: Int,
  to: Int,
  read_at: fn(Size, Size) -> List<u8> fails E,
  visit: fn([Sample]) fails E,
) fails E | Unreadable {
  if not signature.bytes.starts_with(read_at(0, min(run_size, signature.size))) { fail :not_a_run }
  if run_size < signature.size + header_size { fail :unfinished }
  last = header_at(run_size - header_size, read_at) catch Unreadable(_) { fail :unfinished }
  if not last.is_last() { fail :unfinished }
  if from > to { return }

  var header = find_start(last, from, read_at)
  while header.offset < last.offset and header.first_distance <= to {
    decreases last.offset - header.offset

    if header.end() > last.offset { fail :damaged(header.offset) }
    var samples = header.samples(read_at(header.offset + header_size, header.block_size))
    samples.retain(sample => from <= sample.distance <= to)
    if not samples.is_empty() { visit(samples) }
    header = header_at(header.end(), read_at)
  }
}

// Returns the last frame that begins before `from`, or else the first frame. One that begins at
// `from` won't do, since the block before it may end with the same marker. In a run of n blocks,
// this reads at most about log2(n)^2 headers.
fn find_start<E>(last: Header, from: Int, read_at: fn(Size, Size) -> List<u8> fails E) -> Header
    fails E | Unreadable {
  var header = last
  while header.links is some(links) {
    decreases header.offset

    far = header_at(links.far, read_at)
    header = if far.first_distance >= from or links.near == links.far {
      far
    } else {
      header_at(links.near, read_at)
    }

    if header.first_distance < from { break }
  }

  header
}

fn header_at<E>(offset: Size, read_at: fn(Size, Size) -> List<u8> fails E) -> Header
    fails E | Unreadable {
  proved require offset >= signature.size
  claim if succeeds { result.offset == offset }

  bytes = read_at(offset, header_size)
  if bytes.size != header_size { fail :unfinished }
  frames.read_header(bytes, offset)
}
