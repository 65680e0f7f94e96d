# trackgeo

This Stet package compresses an inspection train's measurements of two rails. Track is judged by
formulas such as twist and dip, in which the errors of rounding each height by itself would add up.
So the package searches for rounded heights that are cheap to store and respect all your formulas.

In the decoded run, every height and every formula is within its tolerance, your limits are exceeded
at exactly the same places, and every distance marker is unchanged. A report then says where each
defect is, how bad it is, and which track wasn't measured.

## Use it

Add it to your project with `stet add DIR rail/trackgeo`, where DIR is this folder. This program
encodes a run, and then looks for faults in one stretch of it.

```stet
import rail/trackgeo { Criteria, Profile, Sample, dip, either_way, twist }

fn main() {
  // Heights are in micrometres here, and distances in millimetres. The left rail sags at 100 m.
  run = List.filled_by(800, i => {
    sag = if i == 400 { 7000 } else { 0 }
    Sample { distance: 250 * i, left: i32(i * i % 300 - sag), right: i32(i * 7 % 200) }
  })

  // Twist over 12 samples may be off by 200, and is a fault beyond 6,000 either way.
  short_twist = twist(12, 200, either_way([6000]))
  formulas = [short_twist, dip(:left, 20, 200, [:above(5000)])]
  bytes = trackgeo.encode(Profile { height_tolerance: 250, formulas }, run)

  // `exceedances` needs all that the formula reads, so the stretch is padded by its length.
  (from, to, padding) = (100_000, 110_000, 12 * 250)
  padded = trackgeo.decode_between(bytes, from - padding, to + padding)
  for fault in trackgeo.exceedances(short_twist, padded) {
    if from <= fault.distance <= to {
      Console.print("twist is {fault.limit} at {fault.distance} mm")
    }
  }

  // Samples over 250 mm apart have a gap between them, and exceedances within 1 m are one defect.
  criteria = Criteria { formulas, longest_step: 250, joining_distance: 1000 }
  for entry in trackgeo.report_between(criteria, bytes, 100_000, 100_000) {
    match entry {
      :gap(gap) => Console.print("nothing was measured from {gap.first} to {gap.last} mm")
      :defect(defect) => {
        name = formulas[defect.formula].name
        Console.print("{name} is {defect.limit} from {defect.first} to {defect.last} mm")
        Console.print("  places: {defect.places}, peak: {defect.peak} at {defect.peak_at} mm")
      }
    }
  }
}
```

It prints:

    twist is below(-6000) at 100000 mm
    twist is above(6000) at 103000 mm
    twist over 12 is below(-6000) from 100000 to 100000 mm
      places: 1, peak: -6961 at 100000 mm
    left dip over 40 is above(5000) from 100000 to 100000 mm
      places: 1, peak: 13939/2 at 100000 mm

`twist`, `dip` and `cross_level` each build a `Formula`, and you can write your own. It's a weighted
sum of heights over a divisor, and its offsets count samples. Markers may repeat but never go back,
so a train that runs toward lower markers has to negate them.

[trackgeo.stet](trackgeo.stet) is the whole interface, and [NOTES.md](NOTES.md) has the finer rules.
[demo/main.stet](demo/main.stet) records 20 km to a file and reports on it:

    stet build demo/main.stet -o tmp/demo && tmp/demo

### Record a long run

Push samples into an `Encoder`, append the bytes that it returns to your file, and call `finish` at
the end. It holds back about a kilometre of track, which a power cut would lose, so `flush` it at a
stop and sync the file.

```stet
// Returns the next bytes to append to the run's file.
pub fn record(edit encoder: trackgeo.Encoder, samples: [Sample], has_stopped: Bool) -> List<u8> {
  var bytes = encoder.push(samples)
  if has_stopped { bytes += encoder.flush() }
  bytes
}
```

The run goes on after a flush. If the file stops there, only a `Decoder` can read it, and its
`finish` says that the run is unfinished.

### Read it back

A `Decoder` takes bytes in pieces of any size, and calls your `visit` with each block of samples. If
`visit` fails, the `push` has still taken its bytes, so retry with `decoder.push([], visit)`, which
offers the whole of that block again. Call `finish` at the end.

To look up a stretch of a finished file, give `read_between` a function that reads part of the file.
It only reads a few headers and the blocks that it needs.

### Report gaps and defects

A gap lies between neighbouring samples whose markers differ by more than `longest_step`. A defect
is a group of places where one formula exceeds one limit. A place joins the one before it if they're
neighbours or at most `joining_distance` apart, and no gap lies between them. A defect's `peak` is
its value that's furthest past the limit.

For a whole run, call `report`, or push samples into a `Reporter`. For a stretch of an encoded run,
call `report_between`, or `read_report_between` for a file. You get the whole of each entry that
shares a point with the stretch, and it needs no padding. A stretch that shares no point with the
run, such as a backward one, fails with `OutsideRun`. A file that can't be read fails with
`Unreadable`.

## Cautions

These can hide a defect, or move it:
- **Only the formulas and limits that a run was encoded with are safe.** With any others, rounding
  can hide a defect or make one up. The file doesn't hold your profile or units, so nothing warns
  you.
- **Track on each side of a gap goes unjudged,** wherever a formula would read across the gap, and
  the gap's entry doesn't show that. One lost sample can therefore hide a defect. A longer
  `longest_step` avoids that.
- **A standing train that keeps sampling can hide a defect,** since its repeated samples shorten the
  track that a formula spans.
- **A twist's place depends on the train's direction.** It's at the later end of its base, so runs
  in opposite directions report one twist a base apart.
- **A peak's marker can move** anywhere within its defect in the decoded run.
- **A report tells nothing of track beyond the run's first and last markers,** not even as a gap.
  Compare your stretch with `run_ends`, or with `read_run_ends` for a file.
- **`exceedances` doesn't judge a place where the formula would read past your samples,** so pad a
  stretch by the formula's length on each side. It does read across gaps, and can find false faults
  there.

These can cost you track, accuracy or space:
- **Samples that you save from a cut run must be encoded again with no rounding,** which is a
  `height_tolerance` of 0. Rounding them twice has given an error of 389 against a tolerance of 250.
- **A lost append or a damaged first header can put all later track out of reach.** The fault is
  reported, but a `Decoder` stops there, and lookups can fail anywhere in the file.
- **Reading a stretch doesn't check the whole file.** It can succeed though other parts are damaged.
  If a run was written over an older one with the same first block, it can even give the older run's
  track. To check a whole file, use `decode` or a `Decoder`.
- **A small file can decode to more than fits in memory.** Use a `Decoder` or `read_between` for one
  that you don't trust.
- **Frequent flushes hardly round if a long formula has limits,** since a flush leaves about that
  formula's length exact. Adding a dip on a 70 m chord to the demo's profile takes 17.8 bits a
  sample with a flush every 100 m, against 2.5 with none.

## Size and speed

These figures are for 10,000 km of the demo's made-up line, and no real track has been tried. A
sample takes 128 bits raw. The times are for one core of a shared Xeon, and vary by a third.

| Profile | Bits a sample | Flushed every km | Every 100 m | To encode one | To decode one |
|-|-|-|-|-|-|
| Heights to 0.25 mm, and five formulas | 2.41 | 2.92 | 8.44 | 310 ns | 26 ns |
| Heights to 0.25 mm, and no formulas | 1.96 | 1.97 | 3.81 | 160 ns | 26 ns |
| No rounding | 16.99 | 17.00 | 20.11 | 70 ns | 24 ns |

    stet build bench/main.stet -o tmp/bench && tmp/bench 10000

Encoding slows as formulas get more terms, to nearly 1 ms a sample with 65,535. A report with the
five formulas takes about 160 ns a sample. Measured by hand, streaming or reporting on a run took at
most 1.4 MB, for both 50 km and 10,000 km.

## What's proved, and what's only tested

[proved.stet](proved.stet) states the promises from end to end, in the terms of
[geometry/meaning.stet](geometry/meaning.stet), [codec/layout.stet](codec/layout.stet) and
[report/meaning.stet](report/meaning.stet).

**Accuracy is checked on every block.** The encoder decodes each block and audits it against your
measurements before it hands it over. It would panic if that failed, or any other check on its own
work. So the proofs show that what it writes is right, and not that it always gets to the end.

**These are proved,** for calls that return:
- A finished run decodes with the promises at the top of this page kept, however its samples and
  bytes were split up, and wherever it was flushed.
- After a flush, a `Decoder` gives every sample that was accepted, with the same promises, and the
  bytes don't pass for a finished run. A flush with nothing held back changes nothing.
- An `Encoder` or a `Reporter` refuses samples exactly when a marker would go back, and that `push`
  changes nothing.
- `twist`, `dip`, `cross_level` and `either_way` build what their names say. `exceedances` lists
  each place and limit that's exceeded just once, and nothing else.
- `decode` succeeds exactly when every frame is well formed and passes its checksums, and the run
  ends with its last frame. So does a `Decoder`'s `finish`, unless `visit` failed in the last `push`.
  Whenever it succeeds, the calls of `visit` that succeeded had each sample just once, in order.
- For a finished, undamaged run, `decode_between` gives just what `decode` has in that stretch. It
  never calls a run unfinished if the first header is all there and fails its checksum.
- A whole run's report has each gap and defect just once, with the right markers, count and peak,
  and has nothing else, for up to 2^48 samples. For the formulas that a run was encoded with, the
  decoded run's report differs only in its peaks, and their values by at most the formula's
  tolerance.
- Between calls, an `Encoder` holds at most a block and three spans of your longest formula. A
  `Decoder` holds your latest piece and less than a frame (128 KiB and a header) more. After `visit`
  fails, it may hold twice what was left to decode.

It's also proved that every loop ends, no index is out of range and no arithmetic overflows by
accident, apart from counts that are checked as it runs. Even forged bytes can't make `decode`,
`decode_between`, `run_ends` or `report_between` panic, unless a report passes 2^63 samples. An
`Encoder` or a `Decoder` panics if a run passes 2^48 bytes.

**These are only tested:**
- The encoder's own checks never fail, no block is larger than your block size, and the file is
  small, even after a stop at a limit.
- A file that an older version wrote decodes to the same samples.
- The checksums notice a changed byte, a dropped frame or a part of another run, and the right fault
  is reported. They don't stop forgery, and in a "TRK1" file they can miss a part of another run.
- A `Decoder` gives all the whole blocks before a fault and none after, and passes on your `visit`'s
  own failure. Its time is in proportion to the file's size and the number of those failures.
- `read_between` agrees with `decode_between`, and the markers from `run_ends` are right. Both make
  few reads, and report an unfinished run or damage in what they read.
- Exceedances and a report's entries are in order.
- A stretch's report has just the entries that touch it, is refused just when it should be, and
  reads only what's near. Those before a failure are right, even if the file is replaced as it's
  read.
- A new project can add the package and run the example above, and can release a program that makes
  every public call. That release takes minutes, so only [slow/release.sh](slow/release.sh) tries
  it.
