// Encodes a run as its samples arrive.

import ../geometry/audit { Audit }
import ../geometry/formulas { Heights, Sample }
import ../geometry/markers { OutOfOrder, check_order }
import ../geometry/meaning { is_in_order }
import ../geometry/promises { Profile }
import ../search/tuner { Tuner }
import ../search/windows
import ./blocks { BlockSize }
import ./frames
import ./layout

pub unique type Encoder {
  audit: Audit,
  block_size: BlockSize,

  // The next block, and the profile's span after it, which says how near a limit its last windows
  // are.
  waiting: List<Sample> = [],
  last_distance: Int = Int.min_value(),
  tuner: Tuner = Tuner.new(),
  writer: frames.Writer = frames.Writer.new(),
}
  // However long the run, it holds no more of it than this and the span that the audit keeps.
  claim @waiting.size <= @block_size + @audit.span

  // What it has written is just what the audit has passed.
  claim @writer.samples == @audit.all_decoded
  claim is_in_order(@taken())
  claim @last_distance == (@taken().last()?.distance else Int.min_value())

// Every sample that it has taken. The audit has passed all but those that are waiting.
pub spec fn Encoder.taken(self) -> [Sample] { @audit.all_measured + @waiting }

// Every byte that it has returned.
pub spec fn Encoder.written(self) -> [u8] { @writer.written }

// Whether it has taken samples that it hasn't written.
pub spec fn Encoder.holds_back(self) -> Bool { not @waiting.is_empty() }

pub spec fn Encoder.profile(self) -> Profile { @audit.profile }

// Whether these bytes are a finished run that keeps every promise for these measurements.
pub spec fn is_record_of(run: [u8], profile: Profile, measured: [Sample]) -> Bool {
  run.size <= frames.max_run_size
    and layout.is_searchable(run)
    and meaning.stands_in(profile, measured, layout.contents(run))
}

pub fn Encoder.new(take profile: Profile, block_size: BlockSize = blocks.max_samples) -> Encoder {
  claim result.audit.profile == old profile
    and result.block_size == block_size
    and result.taken() == []
    and result.written() == []
    and not result.holds_back()

  Encoder { audit: Audit.new(profile), block_size }
}

// Takes the next samples, and returns the next bytes of the run, which are often none. If it fails,
// it has taken none of them, and the run can go on.
pub fn Encoder.push(edit self, samples: [Sample]) -> List<u8> fails OutOfOrder {
  claim succeeds == every i in 0..samples.size {
    samples[i].distance >= if i == 0 { old @last_distance } else { samples[i - 1].distance }
  }

  claim succeeds == is_in_order((old self).taken() + samples)
  claim if succeeds { @taken() == (old self).taken() + samples } else { identical(self, old self) }
  claim if succeeds { @written() == (old self).written() + result }
  claim @audit.profile == old @audit.profile and @block_size == old @block_size

  check_order(@last_distance, samples)
  prove is_in_order(@taken() + samples)
  var out = List<u8>(), taken = 0
  while taken < samples.size {
    decreases (samples.size - taken, @waiting.size)
    invariant @taken() == (old self).taken() + samples[..taken]

    more = samples[taken..].first_items(@block_size + @audit.span - @waiting.size)
    @waiting.extend(more)
    @last_distance = more.last()?.distance else @last_distance
    taken += more.size
    if @waiting.size == @block_size + @audit.span { @write_block(edit out, may_go_on: true) }
  }

  out
}

// Returns the next bytes of the run, up to the very last sample that it has taken, so that a
// Decoder can give them all. The run goes on. If no samples are held back, it returns no bytes.
pub fn Encoder.flush(edit self) -> List<u8> {
  claim @written() == (old self).written() + result
  claim @taken() == (old self).taken() and @profile() == (old self).profile()

  // The bytes so far hold every sample, but don't pass for a finished run.
  claim meaning.stands_in(@profile(), @taken(), layout.contents(@written()))
  claim not layout.is_whole(@written())

  claim not @holds_back()
  claim if not (old self).holds_back() { result == [] and identical(self, old self) }

  out = @write_waiting(may_go_on: true)
  proof @writer.reads_back()
  out
}

// Returns the last bytes of the run.
pub fn Encoder.finish(take self) -> List<u8> {
  claim is_record_of(@written() + result, @profile(), @taken())

  var out = @write_waiting(may_go_on: false)
  (take @writer).end(edit out)
  out
}

fn Encoder.write_waiting(edit self, may_go_on: Bool) -> List<u8> {
  claim @waiting == [] and @written() == (old self).written() + result
  claim @taken() == (old self).taken() and @profile() == (old self).profile()
  claim if old @waiting == [] { result == [] and identical(self, old self) }

  var out = List<u8>()
  while not @waiting.is_empty() {
    decreases @waiting.size

    @write_block(edit out, may_go_on)
  }

  out
}

fn Encoder.write_block(edit self, edit out: List<u8>, may_go_on: Bool) {
  require not @waiting.is_empty()
  claim @waiting.size < old @waiting.size
  claim @taken() == (old self).taken()
  claim out.starts_with(old out) and @written() == (old self).written() + out[old out.size..]
  claim @audit.profile == old @audit.profile and @block_size == old @block_size

  count = min(@block_size, @waiting.size)

  // In a flush, formulas read this block together with samples that are still to come.
  unmeasured = if may_go_on { count + @audit.span - @waiting.size } else { 0 }
  blanks = List.filled(unmeasured, Sample { distance: 0, left: 0, right: 0 })
  original = Heights.of(@audit.measured + @waiting + blanks)
  current = Heights.of(@audit.decoded + @waiting + blanks)
  start = @audit.measured.size
  problem = windows.problem(@audit.profile, original, current, start, count, unmeasured)
  block = @tuner.round(problem, unmeasured)
  distances = @waiting[..count].map(sample => sample.distance)
  bytes = blocks.encode(distances, block.heights, block.left, block.right)

  // What's checked is what a reader will get from these bytes.
  decoded = blocks.decode(bytes, distances[0]) else panic("a new block couldn't be decoded")
  if not @audit.admit(@waiting[..count], decoded) { panic("a new block broke a promise") }

  @writer.add(distances[0], bytes, edit out)
  @waiting.remove_range(0, count)
}
