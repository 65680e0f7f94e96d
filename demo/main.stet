// Records 20 km of track to a file as a train measures it, and then looks up one stretch.

import io
import trackgeo { Encoder, Sample }
import ./line { Train, samples_per_km }

fn record(path: Path, km: Int) {
  io.save_with(path, fill: write => {
    var train = Train.new(1), encoder = Encoder.new(line.profile())
    for _ in 0..km { write(encoder.push(train.measure(samples_per_km))) }
    write(encoder.finish())
  })
}

// Reads only the parts of the file that it needs.
fn look_up(file: io.File, from: Int, to: Int) -> List<Sample> {
  var samples = List<Sample>()
  trackgeo.read_between(
    file.size(),
    from,
    to,
    (offset, size) => file.read_exact(offset, size) else fail trackgeo.Unreadable.unfinished,
    found => samples.extend(found),
  )
  samples
}

fn print_faults(samples: [Sample]) {
  for formula in line.profile().formulas {
    places = trackgeo.exceedances(formula, samples).map(found => F64(found.distance) / 1000.0)
    if not places.is_empty() {
      Console.print("  {formula.name} is over a limit at {places} m")
    }
  }
}

fn main() {
  io.with_temp_folder(folder => {
    path: Path = "{folder}/run.trk"
    record(path, 20)
    file = io.open(path)
    Console.print("20 km took {file.size()} bytes, down from {20 * samples_per_km * 16}.")

    Console.print("Decoded, from 12,000 m to 12,100 m:")
    print_faults(look_up(file, 12_000_000, 12_100_000))
  })

  // A train with the same seed measures the same track.
  var train = Train.new(1)
  Console.print("As measured:")
  print_faults(
    train.measure(20 * samples_per_km).filter(s => 12_000_000 <= s.distance <= 12_100_000)
  )
}
