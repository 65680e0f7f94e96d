// A made-up railway line to try the package on, and a team's profile for it. Heights are in
// micrometres and distances in millimetres, with a sample every 250 mm.

import math { tau }
import random
import trackgeo { Profile, Sample, cross_level, dip, either_way, twist }

pub const samples_per_km = 4000

pub fn profile() -> Profile {
  Profile {
    height_tolerance: 250,
    formulas: [
      twist(12, 200, either_way([6000, 9000])),           // Over 3 m.
      twist(56, 300, either_way([28_000])),               // Over 14 m.
      dip(:left, 20, 200, [:above(5000), :above(8000)]),  // On a 10 m chord.
      dip(:right, 20, 200, [:above(5000), :above(8000)]),
      cross_level(250, either_way([105_000])),
    ],
  }
}

// Random unevenness, mostly near one wavelength.
type Wave { wavelength: F64, push: F64, now: F64 = 0.0, before: F64 = 0.0 }

fn Wave.next(edit self, edit rng: random.Rng) -> F64 {
  damping = 1.0 - 0.4 / @wavelength
  next = 2.0 * damping * (tau * 0.25 / @wavelength).cos() * @now - damping * damping * @before
  (@before, @now) = (@now, next + @push * rng.normal())
  @now
}

pub type Train {
  rng: random.Rng,
  count: Int = 0,
  both: Wave = Wave { wavelength: 20.0, push: 25.0 },
  left: Wave = Wave { wavelength: 6.0, push: 40.0 },
  right: Wave = Wave { wavelength: 6.0, push: 40.0 },
}

pub fn Train.new(seed: Int) -> Train { Train { rng: random.new(seed) } }

// Measures the next stretch of the line.
pub fn Train.measure(edit self, count: Size) -> List<Sample> { List.filled_by(count, _ => @next()) }

fn Train.next(edit self) -> Sample {
  metres = F64(@count) / 4.0

  // Every 2 km, the left rail ramps up by 100 mm for a curve. Every 730 m, it has a dipped joint.
  cant = 100_000.0 * ((400.0 - (F64(@count % 8000) / 4.0 - 1000.0).abs()) / 100.0).clamp(0.0, 1.0)
  joint = 7000.0 * max(1.0 - (F64(@count % 2920) / 4.0 - 365.0).abs() / 1.5, 0.0)
  level = 30_000.0 * (metres / 300.0).sin() + @both.next(edit @rng)
  left = level + cant - joint + @left.next(edit @rng) + 25.0 * @rng.normal()
  right = level + @right.next(edit @rng) + 25.0 * @rng.normal()
  @count += 1
  Sample { distance: 250 * (@count - 1), left: micrometres(left), right: micrometres(right) }
}

fn micrometres(height: F64) -> i32 {
  i32(height.round().to_int(-1_000_000, 1_000_000) else panic("the line stays within a metre"))
}
