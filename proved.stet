// The package's promises from end to end, in terms of the calls that a user makes.

import ./codec/frames
import ./codec/layout
import ./geometry/meaning { stands_in }
import ./report/meaning as reports { Check, is_report, listed_defects, listed_gaps }
import ./trackgeo {
  BlockSize, Criteria, Decoder, Encoder, Entry, OutOfOrder, Profile, Reporter, Sample, Unreadable,
  decode, decode_between, encode, report,
}

// Whatever is encoded can be decoded, and comes back with every promise kept.
pub proof fn round_trip(profile: Profile, measured: List<Sample>, block_size: BlockSize) {
  claim if encode(profile, measured, block_size) returns bytes {
    stands_in(profile, measured, decode(bytes))
  }
}

// Asking for a stretch gives just what decoding the whole run has there.
pub proof fn stretch_matches(
  profile: Profile,
  measured: List<Sample>,
  block_size: BlockSize,
  from: Int,
  to: Int,
) {
  claim if encode(profile, measured, block_size) returns bytes {
    decode_between(bytes, from, to) == decode(bytes).filter(sample => from <= sample.distance <= to)
  }
}

// A run that's been cut short anywhere, or has anything after it, isn't decoded.
pub proof fn only_one_length_decodes(shorter: List<u8>, longer: List<u8>) {
  require longer.starts_with(shorter), shorter.size < longer.size
  claim decode(shorter) fails or decode(longer) fails
}

// Streaming keeps the promises too, however the samples are split up.
pub fn stream(profile: Profile, batches: [List<Sample>], block_size: BlockSize) -> List<Sample>
    fails OutOfOrder | Unreadable {
  claim never fails Unreadable(_)
  claim if succeeds { stands_in(profile, batches.flat_map(batch => batch), result) }

  var encoder = Encoder.new(profile, block_size), pieces = List<List<u8>>()
  for done, batch in batches {
    invariant encoder.profile() == profile
      and encoder.taken() == batches[..done].flat_map(each => each)
    invariant encoder.written() == pieces.flat_map(piece => piece)

    pieces.push(encoder.push(batch))
  }

  pieces.push(encoder.finish())
  decode_pieces(pieces)
}

// Samples to push, and whether to flush after them.
pub data Batch { samples: List<Sample>, is_flushed: Bool }

// Returns an encoder that's had these batches, and all the bytes that it gave.
fn record(profile: Profile, batches: [Batch], block_size: BlockSize) -> (Encoder, List<u8>)
    fails OutOfOrder {
  claim if succeeds {
    result.0.profile() == profile
      and result.0.taken() == batches.flat_map(batch => batch.samples)
      and result.0.written() == result.1
  }

  var encoder = Encoder.new(profile, block_size), bytes = List<u8>()
  for done, batch in batches {
    invariant encoder.taken() == batches[..done].flat_map(each => each.samples)

    bytes += encoder.push(batch.samples)
    if batch.is_flushed { bytes += encoder.flush() }
  }

  (encoder, bytes)
}

// A finished run keeps every promise wherever it was flushed, and its stretches can be looked up.
pub fn finish_after_flushes(
  profile: Profile,
  batches: [Batch],
  block_size: BlockSize,
  from: Int,
  to: Int,
) -> (List<Sample>, List<Sample>) fails OutOfOrder | Unreadable {
  claim never fails Unreadable(_)
  claim if succeeds {
    stands_in(profile, batches.flat_map(batch => batch.samples), result.0)
  }

  claim if succeeds {
    result.1 == result.0.filter(sample => from <= sample.distance <= to)
  }

  (encoder, start) = record(profile, batches, block_size)
  bytes = start + encoder.finish()
  (decode(bytes), decode_between(bytes, from, to))
}

// If the power is cut after a flush, a Decoder gives every sample that was accepted, with every
// promise kept.
pub fn cut_after_flush(profile: Profile, batches: [Batch], block_size: BlockSize) -> List<Sample>
    fails OutOfOrder | Unreadable {
  claim never fails Unreadable(_)
  claim if succeeds {
    stands_in(profile, batches.flat_map(batch => batch.samples), result)
  }

  var (encoder, saved) = record(profile, batches, block_size)
  saved += encoder.flush()

  // The Decoder never sees these bytes. They show that the saved ones could have become a good run.
  lost = encoder.finish()
  prove layout.is_whole(saved + lost)

  var decoder = Decoder.new(), samples = List<Sample>()
  decoder.push(saved, block => {
    invariant samples == decoder.given

    samples.extend(block)
  })

  samples
}

// However the bytes are split up, a Decoder accepts the same runs and gives the same samples.
pub fn decode_pieces(pieces: [List<u8>]) -> List<Sample> fails Unreadable {
  spec run = pieces.flat_map(piece => piece)
  claim if run.size <= frames.max_run_size { succeeds == layout.is_whole(run) }
  claim if succeeds { result == layout.contents(run) }

  var decoder = Decoder.new(), samples = List<Sample>()
  for done, piece in pieces {
    invariant decoder.taken == pieces[..done].flat_map(each => each)
      and decoder.is_caught_up()
      and samples == decoder.given

    // The run begins with what's been pushed, so a fault in that is a fault in the run.
    prove run == decoder.taken + piece + pieces[done + 1..].flat_map(each => each)
    decoder.push(piece, block => samples.extend(block))
  }

  decoder.finish()
  samples
}

data VisitFailed {}

// Whichever calls of `visit` fail, a Decoder only finishes once the others have had the whole run,
// in order, with each sample just once. A last push whose visits succeed is enough for that.
pub fn decode_despite_failures(
  pieces: [List<u8>],
  take will_fail: List<Bool>,
  retries_at_end: Bool,
) -> List<Sample> fails Unreadable {
  spec run = pieces.flat_map(piece => piece)
  claim if succeeds { layout.is_whole(run) and result == layout.contents(run) }
  claim if retries_at_end and run.size <= frames.max_run_size and layout.is_whole(run) { succeeds }

  var decoder = Decoder.new(), samples = List<Sample>()
  for done, piece in pieces {
    invariant decoder.taken == pieces[..done].flat_map(each => each) and samples == decoder.given

    decoder.push(piece, block => {
      if will_fail.pop() == true { fail VisitFailed {} }
      samples.extend(block)
    }) catch VisitFailed(_) {}
  }

  if retries_at_end {
    decoder.push([], block => {
      invariant samples == decoder.given

      samples.extend(block)
    })
  }

  decoder.finish()
  samples
}

// However the samples are split up, a Reporter gives just the run's gaps and defects.
pub fn report_pieces(criteria: Criteria, pieces: [List<Sample>]) -> List<Entry> fails OutOfOrder {
  spec run = pieces.flat_map(piece => piece)
  claim if succeeds and run.size <= Size.max_items() { is_report(result, criteria, run) }

  var reporter = Reporter.new(criteria), entries = List<Entry>()
  for done, piece in pieces {
    invariant reporter.criteria() == criteria and reporter.given() == entries
    invariant reporter.taken == pieces[..done].flat_map(each => each)

    entries += reporter.push(piece)
  }

  entries + reporter.finish()
}

// A crew that only has the decoded run is told of the same gaps. For a formula that it was encoded
// with, they're sent to the same defects, and each peak is within the formula's tolerance.
pub proof fn report_survives(
  profile: Profile,
  criteria: Criteria,
  check: Check,
  measured: List<Sample>,
  decoded: List<Sample>,
) {
  require stands_in(profile, measured, decoded)
  claim if report(criteria, measured) returns was and report(criteria, decoded) returns now {
    listed_gaps(now) == listed_gaps(was)
      and if criteria.formulas.get(check.formula) is some(formula)
          and profile.formulas.has(formula) {
            reports.are_alike(
              listed_defects(was, check),
              listed_defects(now, check),
              formula.tolerance,
            )
          }
  }

  reports.gaps_survive(criteria, measured, decoded, measured.size)
  if criteria.formulas.get(check.formula) is some(formula) and profile.formulas.has(formula) {
    reports.defects_survive(criteria, check, measured, decoded, measured.size)
  }
}
