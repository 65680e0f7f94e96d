// Shows that following the links back and reading frames forward find the same samples.

part of layout

// Bytes that are added don't change the frames that were there.
pub proof fn links_stay(run: [u8], more: [u8], at: Int) {
  require is_linked(run, at)
  decreases at
  claim frame_at(run + more, at) == frame_at(run, at)
  claim is_linked(run + more, at) and samples_before(run + more, at) == samples_before(run, at)

  if at > start and frame_at(run, at) is some(frame) {
    links_stay(run, more, frame.near)
    links_stay(run, more, frame.far)
  }
}

// Reading forward from the start gets to every frame that's linked.
pub proof fn is_reached(run: [u8], at: Int) {
  require is_linked(run, at)
  decreases at
  claim is_whole_from(run, start) == is_whole_from(run, at)
  claim samples_from(run, start) == samples_before(run, at) + samples_from(run, at)

  if at > start and frame_at(run, at) is some(frame) { is_reached(run, frame.near) }
}
