# trackgeo

A Stet package that compresses the heights of two rails, and keeps twist, dip and your own formulas
accurate. Rounding each height by itself lets errors add up in those measures. This package searches
for a sequence of rounded heights that's cheap to store and respects every formula, and it keeps the
exact sample wherever no rounding will do.

In the decoded run, every height and every formula is within its tolerance, your limits are exceeded
at exactly the same places, and every distance marker is unchanged. A report says where each defect
starts and ends, how bad it is, and which track wasn't measured.

## Use it

Add it to your project with `stet add DIR rail/trackgeo`, where DIR is this folder.

```stet
import rail/trackgeo { Criteria, Profile, Sample, dip, either_way, twist }

fn main() {
  // Heights are in micrometres here, and distances in millimetres. The left rail sags at 100 m.
  run = List.filled_by(800, i => {
    sag = if i == 400 { 7000 } else { 0 }
    Sample { distance: 250 * i, left: i32(i * i % 300 - sag), right: i32(i * 7 % 200) }
  })

  // Twist over 12 samples may be off by 200, and is a fault beyond 6,000 either way.
  short_twist = twist(12, 200, either_way([6000]))
  left_dip = dip(:left, 20, 200, [:above(5000)])
  bytes = trackgeo.encode(Profile { height_tolerance: 250, formulas: [short_twist, left_dip] }, run)

  stretch = trackgeo.decode_between(bytes, 90_000, 110_000)
  for fault in trackgeo.exceedances(short_twist, stretch) {
    Console.print("twist is {fault.limit} at {fault.distance} mm")
  }

  // Samples over 250 mm apart have a gap between them, and exceedances within 1 m are one defect.
  formulas = [short_twist, left_dip]
  criteria = Criteria { formulas, longest_step: 250, joining_distance: 1000 }
  for entry in trackgeo.report_between(criteria, bytes, 100_000, 100_000) {
    match entry {
      :gap(gap) => Console.print("nothing was measured from {gap.first} to {gap.last} mm")
      :defect(defect) => {
        name = formulas[defect.formula].name
        Console.print("{name} is {defect.limit} from {defect.first} to {defect.last} mm")
        Console.print("  places: {defect.places}, peak: {defect.peak} at {defect.peak_at} mm")
      }
    }
  }
}
```

It prints:

    twist is below(-6000) at 100000 mm
    twist is above(6000) at 103000 mm
    twist over 12 is below(-6000) from 100000 to 100000 mm
      places: 1, peak: -6961 at 100000 mm
    left dip over 40 is above(5000) from 100000 to 100000 mm
      places: 1, peak: 13939/2 at 100000 mm

- **Your own formula** is a `Formula`: a weighted sum of heights at offsets from a place, over a
  divisor, with a tolerance and limits. `twist`, `dip` and `cross_level` just build one. Offsets
  count samples and not distance, so a formula spans a gap in the markers. A change of cross level
  over a 500 m gap can therefore be listed as a twist fault by `exceedances`, but not by a report.
- **To stream a long run,** push samples into an `Encoder` and write the bytes that it returns. A
  `Decoder` takes bytes in pieces of any size. Call `finish` on each at the end.
- **To retry when your `visit` fails,** as on a full disk, call `decoder.push([], visit)`. The `push`
  that failed with your error has taken all its bytes, so don't push them again. The next one starts
  with the same block, whole, so if you used part of it before failing, you'll see that part again.
  While a block is owed, `finish` says that the run is unfinished. You can also retry by pushing the
  next bytes, but they pile up in memory for as long as `visit` fails.
- **To decode by distance from a file,** give `read_between` a function that reads part of it. It
  reads a few headers and the blocks that hold your stretch. `exceedances` doesn't judge a formula
  where it would read past an end of the samples, so for that, ask for the formula's length more
  than you need on each side. A report needs no such padding.

[trackgeo.stet](trackgeo.stet) is the whole interface, and [codec/frames.stet](codec/frames.stet)
describes the file. [demo/main.stet](demo/main.stet) records 20 km to a file and reports on it:

    stet build demo/main.stet -o tmp/demo && tmp/demo

## Flush at a stop

An `Encoder` holds back about a kilometre of track, which a power cut would lose. `flush` returns the
bytes for all of it, and the run goes on.

```stet
// Returns the next bytes to append to the run's file.
pub fn record(edit encoder: trackgeo.Encoder, samples: [Sample], has_stopped: Bool) -> List<u8> {
  var bytes = encoder.push(samples)
  if has_stopped { bytes += encoder.flush() }
  bytes
}
```

- **Append the bytes and sync the file.** A `Decoder` then gives every sample that the encoder has
  accepted. If the file stops there, the run is still unfinished, so `decode`, lookups and a
  stretch's report refuse it, and the `Decoder` says so at its `finish`.
- **Carry on as you like,** with `push`, `flush` or `finish`. Markers may not go back across a flush.
  If nothing is held back, `flush` returns no bytes and changes nothing.
- **A finished run that was flushed** has the usual layout, and keeps all the same promises.

A flush costs space. These are bits a sample, for 10,000 km of the demo's line:

| Profile | Never flushed | Every kilometre | Every 100 m |
|-|-|-|-|
| Heights to 0.25 mm, two twists, two dips and cross level | 2.41 | 2.92 | 8.44 |
| Heights to 0.25 mm, and no formulas | 1.96 | 1.97 | 3.81 |
| No rounding | 16.99 | 17.00 | 20.11 |

Each flush writes a short block, which has its own header and tables. It still rounds, but the next
samples could put a formula right on a limit, so it leaves about the last span of your longest
formula with limits exact. That's 14 m in the first row. A flush after every sample takes about 94
bytes a sample. The bench under "Size and speed" prints this table's figures.

## Report gaps and defects

- **A gap** lies between neighbouring samples whose markers differ by more than `longest_step`. The
  report doesn't judge a formula where it would read across one.
- **A defect** is a group of places where one formula exceeds one limit. A place joins the one before
  it if they're neighbouring samples or at most `joining_distance` apart, and no gap lies between
  them. Its `peak` is the value furthest past the limit, which is exactly `peak.sum / peak.divisor`.
- **Entries are in the order in which they end.** In a tie, a gap is first, and then defects go by
  your order of formulas and limits.
- **For a whole run,** call `report`, or push samples into a `Reporter` in pieces of any size, on the
  train or from a `Decoder`'s `visit`. Each `push` returns the entries that are ready, and `finish`
  returns the rest. A piece whose markers go back is refused, and changes nothing.
- **For a stretch of an encoded run,** call `report_between`, or `read_report_between` for a file.
  You get each entry that shares a point with the stretch, whole, however far it reaches outside.
  Apart from a few headers, it only reads the blocks that are within about the joining distance and
  a formula's length of the stretch and those entries.
- **A stretch that shares no point with the run is refused,** with `OutsideRun`. So is a backward one,
  and any stretch of a run with no samples. A file that can't be read fails with `Unreadable` instead.
- **A report tells nothing of track beyond the run's first and last markers.** A stretch may reach
  past them, and that part then has no entries, not even a gap. So compare your stretch with
  `run_ends(bytes)`, or with `read_run_ends` for a file, which makes at most five reads. They give the
  `first` and `last` markers of a finished run, or none if it has no samples.

**Only the formulas and limits that the run was encoded with are sure to match the measurements.**
With those, the decoded run has the same gaps and defects. A peak's value can be off by the formula's
tolerance, and **a peak's marker can move within its defect.** With any other formula or limit,
rounding can hide a defect or make one up. The file doesn't hold your profile, so nothing warns you.

## Size and speed

These are for 10,000 km of the demo's made-up line, which is 40 million samples, on one core of a
shared Xeon, where times vary by a third. A sample is a marker and both heights, and takes 128 bits
raw. No real track has been tried.

| Profile | Bits a sample | To encode one | To decode one |
|-|-|-|-|
| Heights to 0.25 mm, two twists, two dips and cross level | 2.41 | 310 ns | 26 ns |
| Heights to 0.25 mm, and no formulas | 1.96 | 160 ns | 26 ns |
| No rounding | 16.99 | 70 ns | 24 ns |

The process peaked at 1.4 MB for both 50 km and 10,000 km. Encoding slows as formulas get more terms,
to nearly 1 ms a sample at the most, which is 65,535.

    stet build bench/main.stet -o tmp/bench && tmp/bench 10000

A report with those five formulas takes about 160 ns a sample. With one more, which made the whole
line a single defect, the process peaked at 1.3 MB or less for both 50 km and 10,000 km. That covered
a `Reporter`, a stretch of the whole file, and a stretch of one marker in the middle of that defect.

## What's proved, and what isn't

The claims are in the terms of [geometry/meaning.stet](geometry/meaning.stet), which says what the
promises mean, [codec/layout.stet](codec/layout.stet), which says what a file's bytes mean, and
[report/meaning.stet](report/meaning.stet), which says what gaps and defects are.
[proved.stet](proved.stet) joins them from end to end.

**Checked on every block.** Before the encoder hands over a block, it decodes it and audits the
result against your measurements. If that ever failed, it would panic and not write the block. So
the proofs show that what it writes is right, and not that it always gets to the end.

**The promises only cover the formulas and limits that a run was encoded with.** With any others,
`exceedances` or a report can find different faults in the decoded run than in your measurements.

**Proved of encoding,** for calls that return:
- A finished run can be decoded. The decoded run has the same markers, has every height and formula
  within tolerance, and exceeds the same limits at the same places, across all its block boundaries.
  That holds however the samples and the bytes are split up, and wherever the run was flushed.
- After a flush, a `Decoder` gives every sample that was accepted, in order and just once, with those
  same promises kept. Neither it nor `decode` takes the bytes so far for a finished run.
- A flush with nothing held back, as in a new encoder or straight after a flush, returns no bytes and
  changes nothing.
- Samples are refused exactly when a marker would go back, even across a flush. A `push` that's
  refused changes nothing.
- Between calls, an encoder holds at most one block of samples and three times the span of your
  longest formula.
- `twist`, `dip` and `cross_level` build the measures that their names say, with your tolerance and
  limits. `either_way` gives both limits for each size, and no others.
- `exceedances` lists every place where a limit is exceeded, and no other. It lists each once for each
  limit, even one that your formula repeats. So it finds the same faults in the decoded run as in the
  original.

**Proved of decoding:**
- `decode`, or a `Decoder` that's finished with no block owed, succeeds exactly when every frame is
  whole, is well formed and passes its checksums, and the run ends with its last frame. So a run
  that's cut short anywhere, or has anything after it, is refused.
- If a `Decoder`'s `finish` succeeds, the calls of your `visit` that succeeded had the whole run, in
  order, with each sample just once, whichever other calls failed. Once a whole run has been pushed,
  one retry in which `visit` doesn't fail is enough for `finish` to succeed.
- For any finished, undamaged run, `decode_between` gives just what `decode` has in that stretch.
- `decode_between` never calls a run unfinished if its first header is all there and fails its
  checksum.
- No bytes, even forged ones, can make `decode` or `decode_between` panic or loop forever. They can
  still run out of memory, since samples can take hundreds of times the size of their file. Use a
  `Decoder` or `read_between` for a file that you don't trust.
- Nor can any bytes make `run_ends` panic or loop forever. The markers that it gives are only tested.
- A `Decoder` holds the latest piece that you pushed, and less than one frame (128 KiB and a header)
  from before it. If your `visit` fails, it also keeps all that was still to be decoded, and at most
  as much again. After a fault, it takes no more bytes.

**Proved of reports,** for calls that return and runs of up to 2^48 samples:
- `report`, or a `Reporter` however the samples are split up, gives each of the run's gaps and
  defects just once, with the right markers, count and peak, and gives nothing else. So every judged
  place that exceeds a limit is inside a defect whose peak is at least as bad.
- Samples are refused exactly when a marker would go back. A `push` that's refused changes nothing.
- The whole decoded run has the same gaps as the measurements. For each formula that it was encoded
  with, it has the same defects too, apart from their peaks' markers and values. Each value is
  within the formula's tolerance.
- No bytes, even forged ones, can make `report_between` loop forever, or panic unless its count of
  samples overflows 64 bits. Which entries a stretch gives, and when it's refused, is only tested.

**Proved of the whole package:** every loop ends, no index is out of range, and no arithmetic
overflows unless it's meant to wrap. Only the counts of frames and of a report's samples are left to
a check at run time.

**Checked at run time.** These are all the reasons for which it calls `panic`. The first three
would be bugs in the encoder, and a reader can only meet the last two:
- A new block doesn't decode, or fails the audit.
- The search leaves a formula out of bounds, or rounds a height out of 32 bits.
- A division that's done in floats is further off than it can be. That's checked in two places.
- A run passes 2^48 bytes, which is 256 TiB.
- A report passes 2^63 samples.

**Only tested:**
- That the encoder never meets the first three of those panics, and that its result is small. The
  search is compared with a plain version, and whole runs are judged by separate code.
  [test/extremes.stet](test/extremes.stet) does that with numbers of every size, with flushes and
  without. That includes a flush's leaving room for whatever is measured next.
- That no block is larger than your block size, that a run which stops at a flush is reported as
  unfinished and not as some other fault, and that a run which is never flushed, and doesn't linger
  near a limit, has the same bytes as before there was a flush. Its speed was compared by hand.
- That ordinary track packs about as usual after a stop at a limit.
- That a block which an older version wrote still decodes to the same samples. The proofs take the
  inside of a block to mean whatever today's decoder makes of it.
- That the checksums notice a changed byte, a dropped frame or a part of another run, and which
  fault is then reported. They catch accidents, and not forgery. In an older "TRK1" file, they can
  miss a part of another run.
- That `visit` has had all the whole blocks before a fault, and none after it. That's proved of the
  decoder's own record of what it gave, but only tied to `visit` for runs that are whole.
- That `push` fails with your `visit`'s own error, and that the calls which fail are offered just
  the block that's owed.
- That a `Decoder`'s time is in proportion to the file's size and the number of your `visit`'s
  failures, whether you retry with no bytes or with the next ones.
- That decoding by distance reports an unfinished file or damage in what it reads, names byte 4 for
  a damaged first header, and needs only a few reads.
- That `exceedances` gives its places in order, and a place's limits in your order.
- That `read_between` gives the same samples as `decode_between`. They share the proved search.
- The order of a report's entries. It's only proved among the gaps, and among one limit's defects.
  Random runs are compared with [a plain report](tests/plain_report.stet).
- That a stretch's report has just the entries of the whole run's that touch it, whole and in order,
  and that it reads only what's near them.
- That a stretch's report is refused just when the stretch shares no point with the run.
- That `run_ends` and `read_run_ends` give the first and last markers, in at most five reads, and
  report an unfinished run or damage in what they read.
- That a stretch's report fails on an unfinished run, damage in what it reads or a failure of your
  own, and that the entries before a failure are right. If the file is replaced as it reads, it
  doesn't mix the two runs.
- That a new project can add the package with no error, and that the example above builds there and
  prints what it says. [test/add_package.sh](test/add_package.sh) takes it from this page.
- That such a project can release a program that makes every public call, and the demo.
  [slow/release.sh](slow/release.sh) does that. It takes minutes, so `stet test` doesn't run it.

**Reading a stretch doesn't check the whole file.** It can succeed though other parts are damaged. If
a run was written over an older one with the same first block, it can even give the older run's
track. To check a whole file, use `decode` or a `Decoder`.

The total memory was measured by hand. [NOTES.md](NOTES.md) has the rules in full.
