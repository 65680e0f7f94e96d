# Reviews

## 2027-01-08, of 17e8bb5

I found two bugs. Neither loses a sample or breaks a tolerance.

### Bugs
1. **Retrying a `Decoder` takes time that grows with the square of the file's size.**
   - Input: encode 10,000 km of the demo's line (`Train.new(1)`, `line.profile()`) with a flush every
     400 samples, which is 42 MB. Push it all into a `Decoder` at once. Let `visit` take one block
     and then fail, as with a full queue, and retry by `push([], visit)` as README.md says.
   - Right: a few seconds. It takes 1.7 s if `visit` never fails, and each block is only offered twice.
   - It did: 129 s, with the right count of samples. 1,250, 2,500 and 5,000 km took 2.2, 8.4 and 33 s.
     With room for ten blocks between failures, 10,000 km took 16 s.
2. **`exceedances` gives a fault twice if a formula lists its limit twice.** This one is minor.
   - Input: `exceedances(cross_level(0, either_way([5, 5])), [Sample { distance: 0, left: 6, right: 0 }])`.
   - Right: one exceedance. README.md says that it lists each place "just once for each limit", and
     `report` counts that limit once, and gives one defect.
   - It did: two identical exceedances.

### Gaps for the owner to decide
README.md or NOTES.md allows each of these. I tried them, and they could hurt a user.
1. **A lookup can pass off an older run's track, and an early flush makes that easier.** Two runs each
   start with the sample (0, 0, 0) and a flush, so their first blocks are the same. Today's 5 km is
   written over yesterday's finished 20 km without truncating it, and the power is cut. At 10 km and
   18 km, `decode_between` gives yesterday's samples with no error, and at 18 km `report_between`
   gives three entries. A `Decoder` reports the damage, and so do lookups without that first flush.
   Rule 7 says "never". Should each run have an identity of its own?
2. **A standing train can hide a defect, if it keeps sampling.** The left rail rises 700 a sample from
   sample 40 to 52, with markers 250 apart. `twist(12, 200, either_way([6000]))` has a defect with a
   peak of 8,400. With sample 46 repeated 12 more times, marker and all, the report is empty, since
   offsets count samples. Should repeated markers count once, or be reported?
3. **Track beside a gap isn't judged, and its report looks clean.** On that same ramp, make the step
   after sample 46 be 251, with a longest step of 250. The whole report is just a gap of 251, and the
   report from 12,000 to 14,000 is empty, though `exceedances` finds 7 places.
4. **Saving a run after a power cut can break its promises.** Lookups refuse the file, and nothing can
   finish it. Encoding the decoded samples with the same profile rounds them again. On 20 km of the
   demo's line, 2,280 samples were then off by more than 250, and the worst by 402. Encoding them with
   no rounding is safe, but takes 15 bits a sample. README.md doesn't warn of this.
5. **Nothing warns of a limit that the run wasn't encoded with.** On the same 20 km, a twist limit of
   4,000 has 1,007 exceedances. The decoded run missed 60 of them, and made up 85.
6. **With a long formula that has limits, a flush hardly rounds.** Add a dip on a 70 m chord to the
   demo's profile. A flush every 100 m then takes 17.8 bits a sample, against 2.4 with no flush. With
   a 200 m chord it takes 20.1, which is the same as no rounding.
7. **An old "TRK1" file can mix two runs.** One run's first block and another's second decoded as a
   good run.
8. **A small file can fill memory.** 92 KB of level track decoded to 66 MB. NOTES.md says 85 KB.

### What else I tried, and found right
- 41,000 random runs with flushes, offsets up to 8,192, limits set on measured values, and markers and
  heights at the ends of their ranges. I judged every promise, and compared lookups and stretches'
  reports with the whole run's. For offsets up to 64, I compared that with the plain report too.
- Every flipped bit and every cut of a flushed file, zeros after a flush, a new run appended to an
  unfinished one, and the same run twice. `decode` or a `Decoder` refused each, and no lookup was wrong.
- Sizes and times for tolerances from 0 to a million, block sizes from 1, formulas of 800 terms, 76
  twists at once, track held at a limit, and one flush at each of about 470 places.
- README.md's sizes, on 1,000 km, and its example after adding the package over two older copies.
