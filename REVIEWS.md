# Reviews

The bugs below have been fixed, apart from the second review's third. So have that review's gaps 1
and 3. The owner accepts the rest.

## 2027-01-08, of 17e8bb5

I found two bugs. Neither loses a sample or breaks a tolerance.

### Bugs
1. **Retrying a `Decoder` takes time that grows with the square of the file's size.**
   - Input: encode 10,000 km of the demo's line (`Train.new(1)`, `line.profile()`) with a flush every
     400 samples, which is 42 MB. Push it all into a `Decoder` at once. Let `visit` take one block
     and then fail, as with a full queue, and retry by `push([], visit)` as README.md says.
   - Right: a few seconds. It takes 1.7 s if `visit` never fails, and each block is only offered twice.
   - It did: 129 s, with the right count of samples. 1,250, 2,500 and 5,000 km took 2.2, 8.4 and 33 s.
     With room for ten blocks between failures, 10,000 km took 16 s.
2. **`exceedances` gives a fault twice if a formula lists its limit twice.** This one is minor.
   - Input: `exceedances(cross_level(0, either_way([5, 5])), [Sample { distance: 0, left: 6, right: 0 }])`.
   - Right: one exceedance. README.md says that it lists each place "just once for each limit", and
     `report` counts that limit once, and gives one defect.
   - It did: two identical exceedances.

### Gaps for the owner to decide
README.md or NOTES.md allows each of these. I tried them, and they could hurt a user.
1. **A lookup can pass off an older run's track, and an early flush makes that easier.** Two runs each
   start with the sample (0, 0, 0) and a flush, so their first blocks are the same. Today's 5 km is
   written over yesterday's finished 20 km without truncating it, and the power is cut. At 10 km and
   18 km, `decode_between` gives yesterday's samples with no error, and at 18 km `report_between`
   gives three entries. A `Decoder` reports the damage, and so do lookups without that first flush.
   Rule 7 says "never". Should each run have an identity of its own?
2. **A standing train can hide a defect, if it keeps sampling.** The left rail rises 700 a sample from
   sample 40 to 52, with markers 250 apart. `twist(12, 200, either_way([6000]))` has a defect with a
   peak of 8,400. With sample 46 repeated 12 more times, marker and all, the report is empty, since
   offsets count samples. Should repeated markers count once, or be reported?
3. **Track beside a gap isn't judged, and its report looks clean.** On that same ramp, make the step
   after sample 46 be 251, with a longest step of 250. The whole report is just a gap of 251, and the
   report from 12,000 to 14,000 is empty, though `exceedances` finds 7 places.
4. **Saving a run after a power cut can break its promises.** Lookups refuse the file, and nothing can
   finish it. Encoding the decoded samples with the same profile rounds them again. On 20 km of the
   demo's line, 2,280 samples were then off by more than 250, and the worst by 402. Encoding them with
   no rounding is safe, but takes 15 bits a sample. README.md doesn't warn of this.
5. **Nothing warns of a limit that the run wasn't encoded with.** On the same 20 km, a twist limit of
   4,000 has 1,007 exceedances. The decoded run missed 60 of them, and made up 85.
6. **With a long formula that has limits, a flush hardly rounds.** Add a dip on a 70 m chord to the
   demo's profile. A flush every 100 m then takes 17.8 bits a sample, against 2.4 with no flush. With
   a 200 m chord it takes 20.1, which is the same as no rounding.
7. **An old "TRK1" file can mix two runs.** One run's first block and another's second decoded as a
   good run.
8. **A small file can fill memory.** 92 KB of level track decoded to 66 MB. NOTES.md says 85 KB.

### What else I tried, and found right
- 41,000 random runs with flushes, offsets up to 8,192, limits set on measured values, and markers and
  heights at the ends of their ranges. I judged every promise, and compared lookups and stretches'
  reports with the whole run's. For offsets up to 64, I compared that with the plain report too.
- Every flipped bit and every cut of a flushed file, zeros after a flush, a new run appended to an
  unfinished one, and the same run twice. `decode` or a `Decoder` refused each, and no lookup was wrong.
- Sizes and times for tolerances from 0 to a million, block sizes from 1, formulas of 800 terms, 76
  twists at once, track held at a limit, and one flush at each of about 470 places.
- README.md's sizes, on 1,000 km, and its example after adding the package over two older copies.

## 2027-01-08, of 348c153

This second review looked where the first didn't, above all at shipping a program that uses the
package. I found one serious bug and two minor ones. None loses a sample or breaks a tolerance.

### Bugs
1. **A program that calls `read_between` or `read_report_between` can't be released.** Those are the
   only ways to read a stretch without loading the whole file.
   - Input: run `stet new app tool empty`, and there `stet add DIR rail/trackgeo`. Put this in
     src/main.stet, and run `stet release`. I used stet 20270105-b000e3838.
     ```stet
     import rail/trackgeo { Profile, Sample }

     fn main() {
       run = [Sample { distance: 0, left: 6, right: 0 }]
       bytes = trackgeo.encode(Profile { height_tolerance: 0 }, run)
       trackgeo.read_between(
         bytes.size,
         0,
         0,
         (offset, size) => copy bytes[offset..offset + size],
         samples => Console.print("{samples.size}"),
       )
     }
     ```
   - Right: a release that prints 1, as the program from `stet build` does. SPEC.md asks for a package
     that other programs import, and that decodes by distance. README.md says to use these calls.
   - It did: "FAILED: 2 errors. Nothing was built." They're `unproved`, at codec/lookup.stet:57 and
     :206, and each says "Its author needs to fix it." An empty cache or `--thorough` doesn't help.
     `read_report_between` fails at :206 alone, and so does the demo, copied into that project.
   - `stet add`, `stet prove --thorough` and slow/add_demo.sh all pass, so only a release shows it.
2. **A stop right at a limit can make the next 30 km over four times as large.** This one is minor, as
   the sensors have to be very quiet: I saw it with noise of 1 unit, and not of 0 or 2.
   - Input: with `line.profile()`, encode 4,096 samples with the marker 0, the left height
     104,999 + i % 3 and the right height 0, and then 30 km from `Train.new(1)`.
   - Right: about 38,000 bytes. The two parts take 787 and 37,366 as runs of their own, and the whole
     takes 36,868 if the stop's left heights are 10 lower. SPEC.md says that it favors cheap codes.
   - It did: 171,451 bytes. On a longer run, 32 blocks of ordinary track took about 5,800 bytes each,
     before they fell to the usual 1,230.
3. **In this repository, a lookup inside `read_report_between`'s `visit` doesn't compile.** This one is
   minor, as the same code builds and runs in a project that has added the package.
   - Input: a program in a subfolder here, like the demo, whose `visit` calls `read_between` to fetch
     each defect's samples. `report_between` does the same.
   - Right: it builds. Nothing in README.md or NOTES.md limits what `visit` may call.
   - It did: `stet build` failed with `other-route` at codec/lookup.stet:110, "This breaks a claim
     about `read`".

### Gaps for the owner to decide
Unless one says otherwise, these are on 20 km of the demo's line, with its profile.
1. **Track beyond a run's ends looks clean.** The report from 30 km to 50 km is empty, with no gap and
   no error. So is one of a run with no samples. README.md says that a report tells "which track wasn't
   measured", and a lookup doesn't say where the run starts or ends.
2. **One bad append, or one bit, can put all the later track out of reach.** The fault is reported,
   but nothing can read the sound blocks after it. I flushed every kilometre.
   - If the third kilometre's append is lost, or is partly written and then retried, a `Decoder` gives
     2 km of the 20. Lookups call the finished run cut short, even for its first 100 m.
   - With a bit flipped in byte 32, neither a `Decoder` nor a lookup at 10 km gives a sample. In a run
     that stops at a flush, a bit in byte 100 does the same.
3. **A stretch whose ends are swapped looks clean.** That's easy to do with negated markers, which
   NOTES.md suggests. From −1 km to −5 km gave no entries, and from −5 km to −1 km gave 17.
4. **A twist's place depends on the train's direction.** On level track, step the left rail up by
   30,000 at 100 m. Twist over 56 has a defect from 100 to 113.75 m, or from 86 to 99.75 m if the run is
   reversed and its markers negated. Nothing warns that the two won't overlap.
5. **A peak's marker can move a long way.** With the cross level's limits at 90,000, one peak moved from
   6,777 m to 7,217 m in the decoded run, still inside its defect.
6. **`exceedances` on unpadded stretches misses faults with no warning.** README.md says to pad, but its
   example doesn't. Taking the line 20 m at a time found 49 of the left dip's 100 exceedances.
7. **The demo's `read_at` doesn't compile with a `catch e` on the call,** since it fails with
   `Unreadable` too. The error is `type-shape`. It works if the call is in a function of its own.

### What else I tried, and found right
- Releases, in a user's project, of README.md's example, `decode`, `decode_between`, `report_between`,
  and a flushed `Encoder` feeding a retried `Decoder` and a `Reporter`.
- A lookup of every marker in a run of 1,048,575 blocks, with ties across blocks and negative markers.
  Each was right, and took at most 218 reads.
- Each reader inside another's `visit`, a `read_at` that fails with an `Unreadable` of its own, a real
  file replaced during a report, and a run whose heights are another run's bytes.
- An `Encoder`, a `Decoder` and a `Reporter` on 1,000 km, in pieces from 1 to the whole. None took
  much over 2 s.
- The promises, on coarse, dead and garbled sensors, spikes to the least i32, steep gradients and
  jittery markers. The size of what follows a flush, for blocks of 256 to 4,096 and chords up to 800 m.
