// Finds and decodes a stretch of a finished run by its distance markers.

import ../geometry/formulas { Sample }
import ../geometry/markers { check_order }
import ../geometry/meaning { is_in_order }
import ./blocks { Block, max_samples }
import ./frames { Header, Tie, Unreadable, echo_size, header_size, signature }
import ./layout { contents, frame_at, is_linked, samples_from }

part walker, proofs/lookup

// The furthest that `read_at` can be asked for. No encoder passes `frames.max_run_size`, but a
// lookup takes whatever size its caller gives.
const max_offset = Size.largest()

// The first frame's header and tie, which say what run every other frame has to be from.
data Head { header: List<u8>, tie: Tie? } where header.size == header_size

// What to report when a frame isn't where it should be. A Decoder can read most of an unfinished
// run, so that would mislead if the first header is damaged.
fn Head.fault_for_missing_frame(self) -> Unreadable {
  is_sound = frames.passes_checksum(@header, signature.size, @tie)
  if is_sound { :unfinished } else { :damaged(signature.size) }
}

// What only the proofs know of a lookup: the run that it's meant to be reading, whether every read
// so far has matched that, and the samples that have been passed on.
pub data Witness {
  run: ProofOnly<List<u8>> = proof_only([]),
  is_served: ProofOnly<Bool> = proof_only(true),
  given: ProofOnly<List<Sample>> = proof_only([]),
}

// Whether the run is one that an encoder could have written, and it's what has been read.
pub spec fn Witness.is_good(self) -> Bool { @is_served and layout.is_searchable(@run) }

pub spec fn between(samples: [Sample], from: Int, to: Int) -> List<Sample> {
  samples.filter(sample => from <= sample.distance <= to)
}

pub fn read_between<E>(
  run_size: Size,
  from: Int,
  to: Int,
  read_at: fn(Size, Size) -> List<u8> fails E,
  visit: fn([Sample]) fails E,
  edit witness: Witness,
) fails E | Unreadable {
  spec run = old witness.run
  proved require witness.given == []
  claim witness.run == run
  claim if witness.is_good() {
    not fails Unreadable(_) and if succeeds { witness.given == between(contents(run), from, to) }
  }

  claim if witness.is_served and layout.has_damaged_start(run) {
    never fails Unreadable(:unfinished)
  }

  witness.is_served = proof_only(witness.is_served and run.size == run_size)
  (head, last) = open_run(run_size, read_at, edit witness)
  if from > to { return }

  var header = find_start(last, from, head, read_at, edit witness)
  proof if witness.is_good() { nothing_before(run, header, from, to) }
  while header.offset < last.offset and header.first_distance <= to {
    decreases last.offset - header.offset
    invariant witness.run == run and header.offset >= signature.size
    invariant if witness.is_served and layout.has_damaged_start(run) { head.is_damaged() }
    invariant if witness.is_good() {
      run.size == run_size
        and describes(header, run)
        and has_reached(run, header.offset, from, to, witness.given)
    }

    proof if witness.is_good() { moves_on(run, header, from, to, witness.given) }
    if header.end() > last.offset { fail :damaged(header.offset) }
    var samples = read_body(header, read_at, edit witness)
    samples.retain(sample => from <= sample.distance <= to)

    // These are this frame's share of the stretch.
    prove if witness.is_good() { samples == between(samples_at(run, header.offset), from, to) }
    if not samples.is_empty() { visit(samples) }
    witness.given = proof_only(witness.given + samples)

    // All of the stretch before the next frame has now been given.
    prove if witness.is_good() { has_reached(run, header.end(), from, to, witness.given) }
    header = header_after(header, head, read_at, edit witness)
  }

  // A run that no longer ends there has been replaced, and may have more of the stretch.
  if header.offset == last.offset and not header.is_last() { fail head.fault_for_missing_frame() }
  proof if witness.is_good() { nothing_after(run, header, from, to, witness.given) }
}

// Reads both ends of a finished run, and returns its head and its last frame's header.
fn open_run<E>(
  run_size: Size,
  read_at: fn(Size, Size) -> List<u8> fails E,
  edit witness: Witness,
) -> (Head, Header) fails E | Unreadable {
  claim if succeeds { result.1.offset == run_size - header_size }

  head = read_head(run_size, read_at, edit witness)
  last = read_last(run_size, head, read_at, edit witness)
  (head, last)
}

fn read_head<E>(
  run_size: Size,
  read_at: fn(Size, Size) -> List<u8> fails E,
  edit witness: Witness,
) -> Head fails E | Unreadable {
  claim witness.follows(old witness)
  claim if succeeds { run_size >= signature.size + header_size }
  claim if succeeds { witness.begins_with(result) }
  claim if witness.is_good() and witness.run.size == run_size { never fails Unreadable(_) }
  claim if witness.is_served
      and witness.run.size == run_size
      and layout.has_damaged_start(witness.run) {
    not fails Unreadable(:unfinished) and if succeeds { result.is_damaged() }
  }

  size = signature.size + header_size
  bytes = read(0, min(run_size, size), read_at, edit witness)
  tie = frames.read_signature(bytes.first_items(signature.size))
  if run_size < size or bytes.size != size { fail :unfinished }
  Head { header: copy bytes[signature.size..], tie }
}

// Returns the header of the frame that ends a finished run.
fn read_last<E>(
  run_size: Size,
  head: Head,
  read_at: fn(Size, Size) -> List<u8> fails E,
  edit witness: Witness,
) -> Header fails E | Unreadable {
  require run_size >= signature.size + header_size
  proved require witness.begins_with(head)
  claim if succeeds { result.offset == run_size - header_size }
  claim if head.is_damaged() { never fails Unreadable(:unfinished) }

  last = header_at(run_size - header_size, head, read_at, edit witness) catch Unreadable(_) {
    fail head.fault_for_missing_frame()
  }

  if not last.is_last() { fail head.fault_for_missing_frame() }
  last
}

// Returns the last frame that begins before `from`, or else the first frame. One that begins at
// `from` won't do, since the block before it may end with the same marker. In a run of n blocks,
// this reads at most about log2(n)^2 headers.
fn find_start<E>(
  last: Header,
  from: Int,
  head: Head,
  read_at: fn(Size, Size) -> List<u8> fails E,
  edit witness: Witness,
) -> Header fails E | Unreadable {
  spec run = old witness.run
  proved require witness.begins_with(head)
  claim witness.follows(old witness)
  claim if succeeds { result.offset <= last.offset }
  claim if head.is_damaged() { never fails Unreadable(:unfinished) }
  claim if witness.is_served and describes(last, run) and is_linked(run, last.offset) {
    not fails Unreadable(_)
      and if succeeds {
        describes(result, run)
          and is_linked(run, result.offset)
          and (result.offset == layout.start
            or (result.offset < last.offset and result.first_distance < from))
      }
  }

  var header = last
  while header.links is some(links) {
    decreases header.offset
    invariant witness.follows(old witness) and header.offset <= last.offset
    invariant if witness.is_served and describes(last, run) and is_linked(run, last.offset) {
      describes(header, run) and is_linked(run, header.offset)
    }

    proof links_lead_on(header, links, run)
    far = header_at(links.far, head, read_at, edit witness)
    header = if far.first_distance >= from or links.near == links.far {
      far
    } else {
      header_at(links.near, head, read_at, edit witness)
    }

    // Either link leads to a good frame, so the choice only affects how soon the search ends.
    prove if witness.is_served and describes(last, run) and is_linked(run, last.offset) {
      describes(header, run) and is_linked(run, header.offset)
    }

    if header.first_distance < from { break }
  }

  header
}

// Jumps to a frame, and takes its tie from the run's head and the echo before it.
fn header_at<E>(
  offset: Size,
  head: Head,
  read_at: fn(Size, Size) -> List<u8> fails E,
  edit witness: Witness,
) -> Header fails E | Unreadable {
  require offset >= signature.size
  proved require witness.begins_with(head)
  claim witness.follows(old witness)
  claim if succeeds { result.offset == offset }
  claim if head.is_damaged() { never fails Unreadable(:unfinished) }
  claim if witness.is_served and frame_at(witness.run, offset) is not none {
    not fails Unreadable(_) and if succeeds { describes(result, witness.run) }
  }

  if offset == signature.size {
    return parse_header(head.header, offset, head.tie, head, witness)
  }

  bytes = read(offset - echo_size, echo_size + header_size, read_at, edit witness)
  if bytes.size < echo_size { fail head.fault_for_missing_frame() }
  first = frames.stored_checksum(head.header)
  tie = head.tie.map(_ => Tie { first, previous: bytes.load_le32(0) })
  parse_header(bytes[echo_size..], offset, tie, head, witness)
}

// Steps to the next frame. Its tie isn't read again, since the file might have been replaced.
fn header_after<E>(
  header: Header,
  head: Head,
  read_at: fn(Size, Size) -> List<u8> fails E,
  edit witness: Witness,
) -> Header fails E | Unreadable {
  require header.end() <= max_offset
  claim witness.follows(old witness)
  claim if succeeds { result.offset == header.end() }
  claim if head.is_damaged() { never fails Unreadable(:unfinished) }
  claim if witness.is_served
      and header.next_tie == layout.tie_at(witness.run, header.end())
      and frame_at(witness.run, header.end()) is not none {
    not fails Unreadable(_) and if succeeds { describes(result, witness.run) }
  }

  bytes = read(header.end(), header_size, read_at, edit witness)
  parse_header(bytes, header.end(), header.next_tie, head, witness)
}

fn parse_header(bytes: [u8], offset: Size, tie: Tie?, head: Head, witness: Witness) -> Header
    fails Unreadable {
  spec run = witness.run
  proved require offset >= signature.size
  claim if succeeds { result.offset == offset }
  claim if head.is_damaged() { never fails Unreadable(:unfinished) }
  claim if frame_at(run, offset) is not none
      and bytes == run[offset..offset + header_size]
      and tie == layout.tie_at(run, offset) {
    succeeds and describes(result, run)
  }

  if bytes.size != header_size { fail head.fault_for_missing_frame() }
  frames.read_header(bytes, offset, tie)
}

// Reads and decodes the block that follows this header.
fn read_body<E>(
  header: Header,
  read_at: fn(Size, Size) -> List<u8> fails E,
  edit witness: Witness,
) -> Block fails E | Unreadable {
  require header.end() <= max_offset
  claim witness.follows(old witness)
  claim never fails Unreadable(:unfinished)
  claim if witness.is_served and describes(header, witness.run) and not header.is_last() {
    not fails Unreadable(_) and if succeeds { result == samples_at(witness.run, header.offset) }
  }

  header.samples(read(header.offset + header_size, header.body_size, read_at, edit witness))
}

pub fn read<E>(
  offset: Size,
  size: Size,
  read_at: fn(Size, Size) -> List<u8> fails E,
  edit witness: Witness,
) -> List<u8> fails E {
  bytes = read_at(offset, size)
  witness.is_served = proof_only(
    witness.is_served
      and (offset + size > witness.run.size or bytes == witness.run[offset..offset + size])
  )
  bytes
}
