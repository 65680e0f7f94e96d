// Decodes a run from its start, as its bytes arrive.

import ../geometry/formulas { Sample }
import ./blocks
import ./frames { Tie, Unreadable, header_size, signature }
import ./layout { contents, frame_at, is_whole }

const max_frame_size = header_size + blocks.max_bytes

// A run's bytes are a signature, a frame for each block, and the last frame. The signature gives
// the first frame's tie.
type Segment = signature(Tie?) | block(BlockFrame) | last_frame

data BlockFrame { size: Size, samples: List<Sample>, next_tie: Tie? }

fn Segment.size(self) -> Size {
  match self {
    :signature(_) => signature.size
    :block(frame) => frame.size
    :last_frame => header_size
  }
}

pub type Decoder {
  pending: List<u8> = [],
  dropped: Size = 0,  // How much of the run came before `pending`.
  used: Size = 0,     // How much of `pending` has been decoded.
  tie: Tie? = none,   // The next frame's, once the signature has been read.
  has_ended: Bool = false,
  fault: Unreadable? = none,

  // All the bytes that it has taken, and all the samples that `visit` has accepted.
  pub readonly taken: ProofOnly<List<u8>> = proof_only([]),
  pub readonly given: ProofOnly<List<Sample>> = proof_only([]),
} where used <= pending.size and dropped + pending.size <= frames.max_run_size
  claim @dropped <= @taken.size and @pending == @taken[@dropped..]
  claim has_reached(@taken, @dropped + @used, @tie, @has_ended, @given)
  claim if @fault is not none { is_hopeless(@taken, @given) }

// Whether `given` is just what lies before `offset`, in any run that begins with these bytes.
spec fn has_reached(taken: [u8], offset: Int, tie: Tie?, has_ended: Bool, given: [Sample]) -> Bool {
  if offset == 0 { return given == [] and not has_ended }
  offset >= layout.start and every run: List<u8> {
    if run.starts_with(taken) { splits_at(run, offset, tie, has_ended, given) }
  }
}

spec fn splits_at(run: [u8], offset: Int, tie: Tie?, has_ended: Bool, given: [Sample]) -> Bool {
  if has_ended {
    return contents(run) == given and is_whole(run) == (run.size == offset)
  }

  contents(run) == given + layout.samples_from(run, offset)
    and is_whole(run) == layout.is_whole_from(run, offset)
    and layout.tie_at(run, offset) == tie
}

// Whether no more bytes could make these a whole run, or add to its samples.
pub spec fn is_hopeless(taken: [u8], given: [Sample]) -> Bool {
  every run: List<u8> {
    if run.starts_with(taken) { not is_whole(run) and contents(run) == given }
  }
}

// Whether it has decoded all that it can. It has, unless the caller's own `visit` failed.
pub spec fn Decoder.is_caught_up(self) -> Bool {
  @given == contents(@taken) and is_whole(@taken) == (@has_ended and @used == @pending.size)
}

// How many bytes are left to decode.
fn Decoder.backlog(self) -> Size { @pending.size - @used }

// Only a `visit` that failed leaves more than a frame, and then as many old bytes may stay with it.
spec fn most_kept(backlog: Int) -> Int {
  if backlog < max_frame_size { backlog } else { 2 * backlog }
}

pub fn Decoder.new() -> Decoder {
  claim result.taken == [] and result.given == [] and result.is_caught_up()

  Decoder {}
}

// Takes the next bytes of the run, in pieces of any size, and calls `visit` with the samples of
// each block that they complete. A block is only passed on once its checksum has been verified.
//
// If `visit` fails, the bytes have still been taken, so don't push them again. The next `push`, of
// more bytes or of none, starts with the whole of that same block.
pub fn Decoder.push<E>(edit self, bytes: [u8], visit: fn([Sample]) fails E) fails E | Unreadable {
  // It gives every block before a cut or damage, and none after, and it refuses no good run.
  claim if succeeds { @is_caught_up() }
  claim if fails Unreadable(_) { is_hopeless(old @taken + bytes, @given) }

  // Even if `visit` fails, it takes all the bytes, and can go on.
  claim if not fails Unreadable(_) { @taken == old @taken + bytes and @fault is none }

  // However long the run, it holds only these bytes and what it keeps for its backlog, which is
  // less than one frame after a push that succeeds. Once it has met a fault, it takes no more.
  claim @pending.size <= most_kept((old self).backlog()) + bytes.size or identical(self, old self)
  claim @backlog() <= (old self).backlog() + bytes.size
  claim if succeeds { @backlog() < max_frame_size }
  claim if old @fault is not none { fails Unreadable(_) and identical(self, old self) }

  // It keeps the fault that it reports, so every later call reports the same one.
  claim if fails Unreadable(reported) { @fault == reported }

  if @fault is some(fault) { fail fault }
  @add(bytes)
  loop {
    decreases @backlog()

    next = @peek() catch fault {
      @fault = fault
      fail fault
    }

    segment = next else break
    match segment {
      :signature(tie) => @tie = tie
      :block(frame) => {
        visit(frame.samples)

        // Only now does the block count as given.
        @tie = frame.next_tie
        @given = proof_only(@given + frame.samples)
      }
      :last_frame => @has_ended = true
    }

    @used += segment.size()
  }
}

// Fails unless the bytes that were pushed were one whole run, and all its blocks have been given.
pub fn Decoder.finish(take self) fails Unreadable {
  claim if succeeds { is_whole(@taken) and @given == contents(@taken) }
  claim if @is_caught_up() and is_whole(@taken) { succeeds }
  claim if @fault is not none { fails Unreadable(reported) and @fault == reported }
  claim if @fault is none and @given != contents(@taken) { fails :unfinished }

  if @fault is some(fault) { fail fault }
  if not @has_ended { fail :unfinished }
  if @used < @pending.size { fail :trailing_bytes }
}

fn Decoder.add(edit self, bytes: [u8]) {
  proved require @fault is none
  claim @taken == old @taken + bytes and @given == old @given
  claim @backlog() == (old self).backlog() + bytes.size
  claim @pending.size <= most_kept((old self).backlog()) + bytes.size

  if @dropped + @pending.size + bytes.size > frames.max_run_size { frames.run_is_too_long() }

  // Moving a long backlog on every retry would take quadratic time.
  if @backlog() < max_frame_size or @backlog() <= @used {
    @pending.remove_range(0, @used)
    (@dropped, @used) = (@dropped + @used, 0)
  }

  @pending.extend(bytes)
  @taken = proof_only(@taken + bytes)
}

// Returns what comes next, or none if it isn't all there yet.
fn Decoder.peek(self) -> Segment? fails Unreadable {
  claim never panics
  claim if fails { is_hopeless(@taken, @given) }
  claim if succeeds {
    match result {
      some(segment) => @may_pass(segment)
      none => @is_caught_up() and @backlog() < max_frame_size
    }
  }

  // This removes the guards in `push`, but only while it's a short claim of its own. If they stay,
  // `stet add` can't prove them in a user's project.
  claim if succeeds and result is some(segment) { 0 < segment.size() <= @backlog() }

  if @has_ended {
    if @used < @pending.size { fail :trailing_bytes }
    return none
  }

  if @dropped + @used == 0 {
    tie = frames.read_signature(@pending.first_items(signature.size))
    return if @pending.size < signature.size { none } else { :signature(tie) }
  }

  prove appears_at(@taken, @pending[@used..], @dropped + @used)
  read_frame(@pending[@used..], @dropped + @used, @tie)
}

// Whether moving past this segment keeps it in step with the run.
spec fn Decoder.may_pass(self, segment: Segment) -> Bool {
  end = @dropped + @used + segment.size()
  match segment {
    :signature(tie) => has_reached(@taken, end, tie, @has_ended, @given)
    :block(frame) => has_reached(@taken, end, frame.next_tie, @has_ended, @given + frame.samples)
    :last_frame => has_reached(@taken, end, @tie, true, @given)
  }
}

// Returns the frame that's at `offset` in its run, or none if `bytes` is only the start of it.
fn read_frame(bytes: [u8], offset: Size, tie: Tie?) -> Segment? fails Unreadable {
  proved require offset >= layout.start
  claim if succeeds {
    if result is some(found) { 0 < found.size() <= bytes.size } else { bytes.size < max_frame_size }
  }

  claim every run: List<u8> {
    if appears_at(run, bytes, offset) and layout.tie_at(run, offset) == tie {
      if fails {
        frame_at(run, offset) is none
      } else if result is some(found) {
        found.is_frame_at(run, offset)
      } else {
        run.size > offset + bytes.size or frame_at(run, offset) is none
      }
    }
  }

  header = frames.read_header(try bytes.slice(0, header_size), offset, tie)
  if header.is_last() { return :last_frame }

  size = header_size + header.body_size
  samples = header.samples(try bytes.slice(header_size, size))
  :block(BlockFrame { size, samples, next_tie: header.next_tie })
}

spec fn Segment.is_frame_at(self, run: [u8], offset: Int) -> Bool {
  frame = frame_at(run, offset) else return false
  frame.end == offset + @size() and match self {
    :signature(_) => false
    :block(found) => not frame.samples.is_empty()
      and found.samples == frame.samples
      and found.next_tie == layout.tie_at(run, frame.end)
    :last_frame => frame.samples.is_empty()
  }
}
