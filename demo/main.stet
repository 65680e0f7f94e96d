// Records 20 km of track to a file as a train measures it, and reports on it along the way. Then it
// asks the file for the report of one stretch.

import io
import trackgeo { Criteria, Encoder, Entry, Reporter }
import ./line { Train, samples_per_km }

const criteria = Criteria {
  formulas: line.profile().formulas,
  longest_step: 250,
  joining_distance: 1000,
}

// Returns the report of the measurements.
fn record(path: Path, km: Int) -> List<Entry> {
  var entries = List<Entry>()
  io.save_with(path, fill: write => {
    var train = Train.new(1), encoder = Encoder.new(line.profile())
    var reporter = Reporter.new(criteria)
    for _ in 0..km {
      // The sensors drop out for 75 m.
      samples =
        train.measure(samples_per_km).filter(s => not (12_075_000 < s.distance < 12_150_000))
      write(encoder.push(samples))
      entries += reporter.push(samples)
    }

    write(encoder.finish())
    entries += reporter.finish()
  })

  entries
}

// A reading function needs a failure of its own. If it failed with the package's `Unreadable`, a
// `catch e` on the call that it's given to wouldn't compile.
data FileShrank {}

FileShrank is Shown {
  fn text(self) -> Text { "the file got shorter as it was being read" }
}

fn read_at(file: io.File, offset: Size, size: Size) -> List<u8> {
  file.read_exact(offset, size) else fail FileShrank {}
}

// Reads only the parts of the file that it needs.
fn print_stretch(file: io.File, from: Int, to: Int) {
  trackgeo.read_report_between(
    criteria,
    file.size(),
    from,
    to,
    (offset, size) => read_at(file, offset, size),
    entry => Console.print("  {describe(entry)}"),
  )
}

fn metres(marker: Int) -> Text { "{F64(marker) / 1000.0} m" }

fn describe(entry: Entry) -> Text {
  match entry {
    :gap(gap) => "{metres(gap.first)} to {metres(gap.last)}: not measured"
    :defect(defect) =>
      "{metres(defect.first)} to {metres(defect.last)}: {criteria.formulas[defect.formula].name} "
        + "is {defect.limit} at {defect.places.with_noun("place", "places")}, "
        + "with a peak of {defect.peak} at {metres(defect.peak_at)}"
  }
}

fn main() {
  (from, to) = (12_000_000, 12_100_000)
  io.with_temp_folder(folder => {
    path: Path = "{folder}/run.trk"
    measured = record(path, 20)
    file = io.open(path)
    Console.print("20 km took {file.size()} bytes, and its report has {measured.size} entries.")

    Console.print("Decoded, from {metres(from)} to {metres(to)}:")
    print_stretch(file, from, to)

    Console.print("As measured:")
    for entry in measured {
      if entry.touches(from, to) { Console.print("  {describe(entry)}") }
    }
  })
}
