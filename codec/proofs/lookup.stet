// Shows that the frames which a lookup skips hold nothing in its stretch.

part of lookup

// Whether there have only been reads in between.
spec fn Witness.follows(self, earlier: Witness) -> Bool {
  @run == earlier.run and @given == earlier.given and (earlier.is_served or not @is_served)
}

// Whether this is the header of a good frame of the run.
spec fn describes(header: Header, run: [u8]) -> Bool {
  opaque

  frame = frame_at(run, header.offset) else return false
  frame.first_distance == header.first_distance
    and frame.end == header.offset + header_size + header.block_size
    and header.block_checksum == run[header.offset..header.offset + header_size].load_le32(12)
    and match header.links {
      some(links) =>
        header.offset > layout.start and links.near == frame.near and links.far == frame.far
      none => header.offset == layout.start
    }
}

proof fn links_lead_on(header: Header, links: frames.Links, run: [u8]) {
  require header.links == links
  claim if describes(header, run) and is_linked(run, header.offset) {
    is_linked(run, links.near)
      and frame_at(run, links.near) is not none
      and is_linked(run, links.far)
      and frame_at(run, links.far) is not none
  }
}

proof fn nothing_before(run: [u8], at: Int, from: Int, to: Int) {
  require layout.is_searchable(run), is_linked(run, at)
  require at == layout.start
    or (at < run.size - header_size
      and frame_at(run, at) is some(frame)
      and frame.first_distance < from)
  claim layout.is_whole_from(run, at) and layout.is_in_order(samples_from(run, at))
  claim between(contents(run), from, to) == between(samples_from(run, at), from, to)

  layout.is_reached(run, at)
  spec before = layout.samples_before(run, at)
  halves_are_in_order(before, samples_from(run, at))
  prove every sample in before { sample.distance < from }
}

proof fn has_next(run: [u8], at: Int) {
  require layout.is_whole_from(run, at),
    layout.is_in_order(samples_from(run, at)),
    at < run.size - header_size
  claim frame_at(run, at) is some(frame)
    and not frame.samples.is_empty()
    and frame.end <= run.size - header_size
    and frame_at(run, frame.end) is not none
    and layout.is_whole_from(run, frame.end)
    and layout.is_in_order(samples_from(run, frame.end))
}

proof fn nothing_after(run: [u8], at: Int, from: Int, to: Int) {
  require layout.is_in_order(samples_from(run, at))
  require at >= run.size - header_size
    or (frame_at(run, at) is some(frame) and frame.first_distance > to)
  claim between(samples_from(run, at), from, to) == []

  prove every sample in samples_from(run, at) { sample.distance > to }
}

proof fn halves_are_in_order(first: [Sample], second: [Sample]) {
  require layout.is_in_order(first + second)
  claim layout.is_in_order(second)
  claim if second.size > 0 {
    every sample in first { sample.distance <= second[0].distance }
  }
}
