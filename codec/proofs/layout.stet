// Shows that following the links back and reading frames forward find the same samples.

part of layout

// Bytes that are added don't change the frames that were there.
pub proof fn links_stay(run: [u8], more: [u8], at: Int) {
  require is_linked(run, at)
  decreases at
  claim frame_at(run + more, at) == frame_at(run, at)
  claim is_linked(run + more, at) and samples_before(run + more, at) == samples_before(run, at)

  frame_stays(run, more, at)
  if at > start and frame_at(run, at) is some(frame) {
    links_stay(run, more, frame.near)
    links_stay(run, more, frame.far)
  }
}

proof fn frame_stays(run: [u8], more: [u8], at: Int) {
  require frame_at(run, at) is not none
  claim frame_at(run + more, at) == frame_at(run, at)
}

// Reading forward from the start gets to every frame that's linked.
pub proof fn is_reached(run: [u8], at: Int) {
  require is_linked(run, at)
  decreases at
  claim is_whole_from(run, start) == is_whole_from(run, at)
  claim samples_from(run, start) == samples_before(run, at) + samples_from(run, at)

  if at > start and frame_at(run, at) is some(frame) { is_reached(run, frame.near) }
}

// Nothing can be added to a whole run.
pub proof fn whole_ends_there(run: [u8], more: [u8], at: Int) {
  require more.size > 0
  decreases run.size - at
  claim not (is_whole_from(run, at) and is_whole_from(run + more, at))

  if frame_at(run, at) is some(frame) {
    frame_stays(run, more, at)
    whole_ends_there(run, more, frame.end)
  }
}
