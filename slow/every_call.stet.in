// Makes every public call, for release.sh. Each one that takes functions is given three kinds: ones
// that can't fail, ones that call the package again, and ones that read a file.
//
// It isn't a .stet file, since a lookup inside a stretch's report only compiles in a user's project.

must terminate

import io
import rail/trackgeo { Criteria, Decoder, Encoder, Formula, Profile, Reporter, Sample, Unreadable }

// Each of these three returns how many samples and entries it was given.
fn without_failures(criteria: Criteria, bytes: [u8]) -> Int {
  var count = 0, decoder = Decoder.new()
  decoder.push(bytes, block => count += block.size)
  decoder.finish()
  _ = trackgeo.read_run_ends(bytes.size, (offset, size) => copy bytes[offset..offset + size])
  trackgeo.read_between(
    bytes.size,
    0,
    500,
    (offset, size) => copy bytes[offset..offset + size],
    samples => count += samples.size,
  )
  trackgeo.read_report_between(
    criteria,
    bytes.size,
    0,
    500,
    (offset, size) => copy bytes[offset..offset + size],
    _ => count += 1,
  )
  count
}

fn part_of(bytes: [u8], offset: Size, size: Size) -> List<u8> {
  _ = trackgeo.decode_between(bytes, 0, 0)
  copy (bytes.slice(offset, offset + size) else fail Unreadable.unfinished)
}

fn nested(criteria: Criteria, bytes: [u8]) -> Int {
  var count = 0, decoder = Decoder.new()
  decoder.push(bytes, _ => count += trackgeo.decode(bytes).size)
  _ = trackgeo.read_run_ends(bytes.size, (offset, size) => part_of(bytes, offset, size))
  trackgeo.read_between(
    bytes.size,
    0,
    500,
    (offset, size) => part_of(bytes, offset, size),
    _ => count += trackgeo.decode_between(bytes, 0, 500).size,
  )
  trackgeo.read_report_between(
    criteria,
    bytes.size,
    0,
    500,
    (offset, size) => part_of(bytes, offset, size),
    _ => count += trackgeo.report_between(criteria, bytes, 0, 500).size,
  )
  count
}

data CutShort {}

fn read_at(file: io.File, offset: Size, size: Size) -> List<u8> {
  file.read_exact(offset, size) else fail CutShort {}
}

fn from_file(criteria: Criteria, path: Path) -> Int {
  file = io.open(path)
  var count = 0, decoder = Decoder.new()
  decoder.push(io.read(path), block => {
    _ = read_at(file, 0, 1)
    count += block.size
  })
  _ = trackgeo.read_run_ends(file.size(), (offset, size) => read_at(file, offset, size))
  trackgeo.read_between(
    file.size(),
    0,
    500,
    (offset, size) => read_at(file, offset, size),
    samples => for _ in samples { count += 1 },
  )
  trackgeo.read_report_between(
    criteria,
    file.size(),
    0,
    500,
    (offset, size) => read_at(file, offset, size),
    entry => if entry.touches(0, 500) { count += 1 },
  )
  count
}

fn main() {
  level = trackgeo.cross_level(0, trackgeo.either_way([5]))
  formulas: List<Formula> = [level, trackgeo.twist(1, 0), trackgeo.dip(:left, 1, 0)]
  profile = Profile { height_tolerance: 0, formulas }
  criteria = Criteria { formulas, longest_step: 250, joining_distance: 0 }
  run = List.filled_by(3, i => Sample { distance: 250 * i, left: i32(3 * i), right: 0 })
  Console.print("{level.behind()} {level.ahead()} {level.limits[0].is_exceeded(6, 1)}")

  var encoder = Encoder.new(profile), reporter = Reporter.new(criteria)
  var bytes = encoder.push(run), entries = reporter.push(run)
  bytes += encoder.flush()
  bytes += encoder.finish()
  entries += reporter.finish()
  stretch = trackgeo.report_between(criteria, trackgeo.encode(profile, run), 0, 500)
  Console.print("{entries == trackgeo.report(criteria, run)} {entries == stretch}")
  Console.print("{trackgeo.exceedances(level, run).size} {trackgeo.run_ends(bytes)?.last == 500}")

  Console.print("{without_failures(criteria, bytes)} {nested(criteria, bytes)}")
  io.with_temp_folder(folder => {
    path: Path = "{folder}/run.trk"
    io.save(path, bytes)
    Console.print("{from_file(criteria, path)}")
  })
}
