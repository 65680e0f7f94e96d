// Steps through a finished run in either direction, for a reader that can't tell beforehand how far
// it has to go. Each frame is checked against the one that the walker came from, so all that it
// gives is from one run.

part of lookup

// A position between two samples, and the block that it's in. The last frame's block is empty.
pub type Walker {
  head: Head,
  pub readonly last: Header,  // The last frame's.
  header: Header,
  block: Block = [],
  at: Size = 0,
  witness: Witness,
} where at <= block.size and header.offset <= last.offset
  // Nothing is claimed of what it reads, so its witness knows of no run.
  claim @witness.run == []

const max_samples_per_byte = u64(max_samples / header_size)

// Bounds on how many steps it can take each way, even in a forged file. They aren't spec functions,
// since a user's `must terminate` can't use those to show that a package's loop ends.
pub fn Walker.room_ahead(self) -> u64 {
  u64(@last.offset - @header.offset) * max_samples_per_byte + u64(@block.size - @at)
}

pub fn Walker.room_behind(self) -> u64 { u64(@header.offset) * max_samples_per_byte + u64(@at) }

// Opens a finished run, and returns a walker that's after its last sample.
pub fn Walker.at_end<E>(run_size: Size, read_at: fn(Size, Size) -> List<u8> fails E) -> Walker
    fails E | Unreadable {
  claim before read(offset, size, _, _) { offset + size <= run_size }
  claim if succeeds { result.last.offset == run_size - header_size }

  var witness = Witness {}
  (head, last) = open_run(run_size, read_at, edit witness)
  Walker { head, last, header: last, witness }
}

// Moves to just before the first sample at `from` or later.
pub fn Walker.seek<E>(edit self, from: Int, read_at: fn(Size, Size) -> List<u8> fails E)
    fails E | Unreadable {
  claim before read(offset, size, _, _) { offset + size <= old @last.offset + header_size }
  claim @last.offset == old @last.offset

  header = find_start(@last, from, @head, read_at, edit @witness)
  block = @read_block(header, read_at)
  at = block.find_where(sample => sample.distance >= from) else block.size
  (@header, @block, @at) = (header, block, at)
}

// A run's first and last markers.
pub data RunEnds { first: Int, last: Int }

// Returns none if the run has no samples.
pub fn read_run_ends<E>(run_size: Size, read_at: fn(Size, Size) -> List<u8> fails E) -> RunEnds?
    fails E | Unreadable {
  var walker = Walker.at_end(run_size, read_at)
  sample = try walker.earlier(read_at)
  first = header_at(signature.size, walker.head, read_at, edit walker.witness)
  if sample.distance < first.first_distance { fail :damaged(walker.header.offset) }
  RunEnds { first: first.first_distance, last: sample.distance }
}

// Steps over the next sample and returns it, or returns none at the end of the run.
pub fn Walker.later<E>(edit self, read_at: fn(Size, Size) -> List<u8> fails E) -> Sample?
    fails E | Unreadable {
  claim before read(offset, size, _, _) { offset + size <= old @last.offset + header_size }
  claim @last.offset == old @last.offset
  claim if succeeds { @room_ahead() <= (old self).room_ahead() }
  claim if succeeds and result is not none { @room_ahead() < (old self).room_ahead() }

  if @at == @block.size and @header.end() <= @last.offset {
    header = header_after(@header, @head, read_at, edit @witness)
    block = @read_block(header, read_at)
    check_markers(@block.last_items(1) + block.first_items(1), header)
    (@header, @block, @at) = (header, block, 0)
  }

  sample = try @block.get(@at)
  @at += 1
  sample
}

// Steps back over a sample and returns it, or returns none at the start of the run.
pub fn Walker.earlier<E>(edit self, read_at: fn(Size, Size) -> List<u8> fails E) -> Sample?
    fails E | Unreadable {
  claim before read(offset, size, _, _) { offset + size <= old @last.offset + header_size }
  claim @last.offset == old @last.offset
  claim if succeeds { @room_behind() <= (old self).room_behind() }
  claim if succeeds and result is not none { @room_behind() < (old self).room_behind() }

  if @at == 0 and @header.links is some(links) {
    header = header_at(links.near, @head, read_at, edit @witness)
    if header.end() != @header.offset { fail :damaged(@header.offset) }
    block = @read_block(header, read_at)

    // A jump takes its tie from the file, which might have been replaced since the last step.
    if header_after(header, @head, read_at, edit @witness) != @header {
      fail :damaged(@header.offset)
    }

    check_markers(block.last_items(1) + @block.first_items(1), @header)
    (@header, @at, @block) = (header, block.size, block)
  }

  sample = try @block.get(@at - 1)
  @at -= 1
  sample
}

fn Walker.read_block<E>(
  edit self,
  header: Header,
  read_at: fn(Size, Size) -> List<u8> fails E,
) -> Block fails E | Unreadable {
  if header.offset == @last.offset {
    // A run that no longer ends there has been replaced, and may have more samples.
    if not header.is_last() { fail @head.fault_for_missing_frame() }
    return []
  }

  if header.end() > @last.offset { fail :damaged(header.offset) }
  block = read_body(header, read_at, edit @witness)
  check_markers(block, header)
  block
}

// No encoder writes markers that go back, and a gap or a defect would mean nothing among them.
fn check_markers(samples: [Sample], header: Header) fails Unreadable {
  check_order(Int.min_value(), samples) catch _ { fail :damaged(header.offset) }
}
