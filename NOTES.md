# Notes

## Rules that must always hold
1. The decoded run has each of my samples just once, in order, with its marker unchanged. Its heights
   and formulas are within their tolerances, and it exceeds my limits at exactly the places where my
   measurements did. That holds where blocks meet, and across a flush, whatever I measure after it.
2. With the formulas that it was encoded with, the decoded run has the same gaps and defects as my
   measurements. Only a peak's marker and value may differ, the value by at most the formula's
   tolerance.
3. After a flush, the bytes that I've been given hold every sample that the encoder has accepted.
4. A stretch has just the samples that the whole run has there. Its report has just those entries of
   the whole run's that touch it, unchanged and in order, and any that I got before a failure are
   whole and right. That report never succeeds if the stretch shares no point with the run.
5. No exceedance is listed twice, and none is missed.
6. A long run takes no more memory to encode or decode than a short one. Nor does a report take more
   for a longer run, stretch or defect, apart from entries that I keep. If my `visit` keeps failing,
   that needs me to retry without new bytes.
7. `decode` and a `Decoder` never pass off a damaged or unfinished file as good track, even one that
   holds parts of two runs. A lookup or a stretch's report only notices faults in the parts that it
   uses, but its answer is all from one run, which has the same first block as the file. In a "TRK1"
   file, any of them can miss that parts of two runs are mixed.
8. If a `Decoder`'s `finish` succeeds, then the calls of my `visit` that succeeded had the whole
   run, in order, with each sample just once, whichever other calls failed.
9. If I follow README.md, I can add the package, in a new project or over an older copy, run its
   example, and release a program that uses any of its public calls, with no error at any step.
10. A file that any version wrote stays readable, so a new layout needs a new signature.

## Other rules of formulas and encoding
- A formula doesn't interpolate, and a measure such as "the worst twist over any base up to 19 m" has
  to be declared as one formula for each base.
- A value that equals a limit doesn't exceed it. It has to be strictly above or below.
- A limit that a formula lists twice counts once, in its first position, both in `exceedances` and
  in a report. A formula that's listed twice is reported twice.
- In encoding, a formula spans a gap in the markers.
- A tolerance is a limit and not a target. No height moves by more than 32,767 units, whatever its
  tolerance, and less if a formula's weights are huge.
- An encoder holds back up to a block (4,096 samples unless it's told fewer) and the longest
  formula's span. Those samples are lost if it's neither flushed nor finished.
- What a flush costs in size stays in the blocks that it writes. Later ones pack about as usual.
- Where a formula with limits reads samples on both sides of a flush, those before it add no error to
  that formula, since the later ones could put it right on a limit.
- Files are written as "TRK2".

## Other rules of decoding
- `decode` and `decode_between` have no limit on their results. About 90 KB of level track becomes
  66 MB.
- A `Decoder` only reports a fault once it has given the blocks before it. Every later `push` or
  `finish` then reports the same one.
- Both ends of a stretch are included. Asking for its samples isn't an error if it has none, even if
  it's backward or outside the run. If a lookup fails, `visit` may have had the start of the stretch.
- Where a lookup would say that the run is unfinished, but the first header is all there and fails
  its checksum, it reports damage at byte 4.
- Asking for a run's ends is a lookup. It uses the first header, the last block and the last frame,
  and reports damage if their markers go back.

## Other rules of a report
- A formula isn't judged at a place if a gap, or an end of the run, lies between that place and a
  sample that it reads. A term reads its sample even if its weight is 0.
- If several places have a defect's peak value, the earliest is its peak. The value prints in lowest
  terms, as 11/2 or 6950.
- Entries are in the order of their last samples, and a gap's is the one after it. In a tie, a gap
  is first, and then defects go by the order of the formulas, and then of their limits.
- A `Reporter` gives a defect once no later place could join it. It judges a place only when it has
  the samples that the furthest-reaching formula reads after it, so entries lag by that many.
- An entry can touch a stretch that holds no sample, and a stretch inside a gap is within the run.
- A stretch is only refused once the file has been read for it, so an unfinished run, or damage in
  what was read, is reported instead.
- A stretch's report reads the stretch and its entries, and up to the joining distance, a formula's
  span and a sample or two beyond them, in whole blocks. It notices damage in any of those, and
  markers that go back count as damage.
