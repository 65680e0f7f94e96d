// Shows that the frames which a lookup skips hold nothing in its stretch.

part of lookup

// Whether there have only been reads in between.
spec fn Witness.follows(self, earlier: Witness) -> Bool {
  @run == earlier.run and @given == earlier.given and (earlier.is_served or not @is_served)
}

spec fn Witness.begins_with(self, head: Head) -> Bool {
  if @is_served and @run.size >= layout.start + header_size {
    head.header == @run[layout.start..layout.start + header_size]
      and head.tie == layout.tie_at(@run, layout.start)
  }
}

spec fn Head.is_damaged(self) -> Bool {
  opaque

  not layout.passes_checksum(@header, layout.start, @tie)
}

// Whether this is the header of a good frame of the run.
spec fn describes(header: Header, run: [u8]) -> Bool {
  opaque

  frame = frame_at(run, header.offset) else return false
  frame.first_distance == header.first_distance
    and frame.end == header.offset + header_size + header.body_size
    and header.next_tie?.previous == layout.tie_at(run, header.offset)
      .map(_ => run[header.offset..header.offset + header_size].load_le32(28))
    and (header.is_last() or header.next_tie == layout.tie_at(run, frame.end))
    and header.block_checksum == run[header.offset..header.offset + header_size].load_le32(12)
    and match header.links {
      some(links) =>
        header.offset > layout.start and links.near == frame.near and links.far == frame.far
      none => header.offset == layout.start
    }
}

proof fn links_lead_on(header: Header, links: frames.Links, run: [u8]) {
  require header.links == links
  claim if describes(header, run) and is_linked(run, header.offset) {
    is_linked(run, links.near)
      and frame_at(run, links.near) is not none
      and is_linked(run, links.far)
      and frame_at(run, links.far) is not none
  }
}

spec fn samples_at(run: [u8], at: Int) -> List<Sample> {
  frame = frame_at(run, at) else return []
  frame.samples
}

// Whether `given` is all of the stretch that lies before the frame at `at`.
spec fn has_reached(run: [u8], at: Int, from: Int, to: Int, given: [Sample]) -> Bool {
  opaque

  layout.is_whole_from(run, at)
    and is_in_order(samples_from(run, at))
    and between(contents(run), from, to) == given + between(samples_from(run, at), from, to)
}

proof fn nothing_before(run: [u8], header: Header, from: Int, to: Int) {
  require layout.is_searchable(run), is_linked(run, header.offset), describes(header, run)
  require header.offset == layout.start
    or (header.offset < run.size - header_size and header.first_distance < from)
  claim has_reached(run, header.offset, from, to, [])

  layout.is_reached(run, header.offset)
  spec before = layout.samples_before(run, header.offset)
  prove every sample in before { sample.distance < from }
  prove between(before, from, to) == []
}

proof fn moves_on(run: [u8], header: Header, from: Int, to: Int, given: [Sample]) {
  require describes(header, run), has_reached(run, header.offset, from, to, given)
  require header.offset < run.size - header_size

  spec end = header.offset + header_size + header.body_size
  claim header.next_tie == layout.tie_at(run, end)
  claim not header.is_last() and end <= run.size - header_size and frame_at(run, end) is not none
  claim has_reached(run, end, from, to, given + between(samples_at(run, header.offset), from, to))

  unfold has_reached(run, header.offset, from, to, given)
}

proof fn nothing_after(run: [u8], header: Header, from: Int, to: Int, given: [Sample]) {
  require describes(header, run), has_reached(run, header.offset, from, to, given)
  require header.offset >= run.size - header_size or header.first_distance > to
  claim given == between(contents(run), from, to)

  prove every sample in samples_from(run, header.offset) { sample.distance > to }
}
