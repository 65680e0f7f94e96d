# Notes

## Rules that must always hold
1. No decoded height is further from my measurement than the height tolerance.
2. None of my formulas is off by more than its tolerance, anywhere, even where two blocks meet.
3. The decoded run exceeds each of my limits at exactly the places where the original did.
4. Every distance marker comes back exactly, and no sample is lost, added or moved.
5. Asking for a stretch of track gives me just what decoding the whole run gives for that stretch.
6. A long run takes no more memory to encode or decode than a short one. Nor does a report take more
   for a longer run, stretch or defect, apart from entries that I keep.
7. A damaged or unfinished file is reported, and is never passed off as good track. That includes
   one that holds parts of two runs.
8. If a `Decoder`'s `finish` succeeds, then the calls of my `visit` that succeeded had the whole
   run, in order, with each sample just once, whichever other calls failed.
9. If I follow README.md, I can add the package, in a new project or over an older copy, and run its
   example, with no error at any step.
10. The report for a stretch has just those entries of the whole run's report that touch it,
    unchanged and in order. Any entries that I got before a failure are whole and right.
11. With the formulas that it was encoded with, the decoded run has the same gaps and defects as my
    measurements. Only a peak's marker and value may differ, the value by at most the formula's
    tolerance.
12. After a flush, the bytes that I've been given hold every sample that the encoder has accepted, in
    order, and each just once. Rules 1 to 4 hold across a flush, whatever I measure after it.
13. A run that's never flushed has the same bytes as before there was a flush, and is no slower to
    encode, unless it lingers near a limit, for over a tenth of a block or of its first 1,024 samples.
14. A program that uses any of the package's public calls can be released from a project that has
    added it.
15. A stretch's report never succeeds for a stretch that shares no point with the run, which spans its
    first marker to its last.
16. No exceedance is listed twice, and none is missed.

## Other rules
- A formula is a weighted sum of heights over a divisor. A measure such as "the worst twist over any
  base up to 19 m" has to be declared as one formula for each base.
- A formula's offsets count samples, and it doesn't interpolate. In encoding and in `exceedances`,
  it spans a gap in the markers. In a report, it doesn't.
- A value that equals a limit doesn't exceed it. It has to be strictly above or below.
- A limit that a formula lists twice counts once, in its first position, both in `exceedances` and
  in a report.
- Markers may repeat, and never go back. A train that runs toward lower markers can negate them.
- A lookup needs a finished run, so after a power cut only a `Decoder` can read the file.
- `decode` and `decode_between` have no limit on their results. 85 KB of level track becomes 66 MB.
- The file doesn't hold the profile or the units. Decoding needs neither, so the team keeps them.
- A tolerance is a limit and not a target. No height moves by more than 32,767 units, whatever its
  tolerance, and less if a formula's weights are huge.
- An encoder holds back up to a block (4,096 samples unless it's told fewer) and the longest
  formula's span. Those samples are lost if it's neither flushed nor finished.
- A flush doesn't end the run, and markers may not go back across it. If nothing is held back, it
  returns no bytes and changes nothing. No block is ever larger than the block size.
- A flush still rounds. But where a formula with limits reads samples on both sides of it, those
  before it add no error to that formula, since the later ones could put it right on a limit. So a
  flush leaves about the last span of the longest such formula exact.
- What a flush costs in size stays in the blocks that it writes. Later ones pack about as usual.
- Ordinary track packs about as usual after a stop at a limit, with a flush or without.
- A lookup only notices damage in the parts that it uses. Its answer is all from one run, which has
  the same first block as the file. If it fails, `visit` may have had the start of the stretch.
- Where a lookup would say that the run is unfinished, but the first header is all there and fails
  its checksum, it reports damage at byte 4.
- Files are written as "TRK2". In an older "TRK1" file, parts of two runs can go unnoticed.
- A `Decoder` gives all the whole blocks before a cut or damage, and none after it. It only reports
  a fault once they've been given. Every later `push` or `finish` then reports the same one, and it
  takes no more bytes.
- A block counts as given only once `visit` has returned from it without failing. Until then, each
  `push` starts with that block, and keeps all its bytes, with no limit. So rule 6 needs a caller
  whose `visit` keeps failing to retry without new bytes.
- A `Decoder`'s time is in proportion to the file's size and the number of failures of `visit`,
  however it's retried. After such a failure, it may hold twice the bytes that are left to decode.
- A run may be at most 2^48 bytes (256 TiB). An `Encoder` or a `Decoder` panics past that.
- Both ends of a stretch are included. Asking for its samples isn't an error if it has none, even if
  it's backward or outside the run.
- Asking for a run's ends is a lookup. It uses the first header, the last block and the last frame,
  and reports damage if their markers go back.
- A file that any version wrote has to stay readable, so a new layout needs a new signature.

## Other rules of a report
- Neighbouring samples have a gap between them if their markers differ by more than the longest step.
- A formula isn't judged at a place if a gap, or an end of the run, lies between that place and a
  sample that it reads. A term reads its sample even if its weight is 0.
- A defect is a group of judged places where one formula exceeds one limit. Each joins the one before
  it if no gap lies between them, and they're neighbours or at most the joining distance apart.
- A peak is the value furthest past the limit, and the earliest in a tie. It's the formula's sum over
  its divisor, and it prints in lowest terms, as 11/2 or 6950.
- A formula that's listed twice is reported twice.
- Entries are in the order of their last samples, and a gap's is the one after it. In a tie, a gap
  is first, and then defects go by the order of the formulas, and then of their limits.
- How the samples are split makes no difference. A piece whose markers go back changes nothing.
- A `Reporter` gives a defect once no later place could join it. It judges a place only when it has
  the samples that the furthest-reaching formula reads after it, so entries lag by that many.
- An entry touches a stretch if its span shares a point with it, even if the stretch holds no sample.
- A stretch is only refused once the file has been read for it, so an unfinished run, or damage in
  what was read, is reported instead. A stretch inside a gap is within the run.
- A stretch's report reads the stretch and its entries, and up to the joining distance, a formula's
  span and a sample or two beyond them, in whole blocks. It notices damage in any of those.
- If the markers go back in the blocks that it reads, which no encoder writes, it reports damage.
