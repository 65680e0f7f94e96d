// Draws stops at a limit, and checks that the track after each one packs about as usual.

import random { Rng }
import trackgeo { Formula, Limit, Profile, Sample, Term }
import ../demo/line { Train, samples_per_km }
import ../tests/flushing

const level = 105_000

fn any_of(edit rng: Rng, choices: [Int]) -> Int { choices[rng.below(choices.size)] }

// The demo's cross level, in any unit, with or without its other formulas.
fn any_profile(edit rng: Rng) -> Profile {
  limits: List<Limit> = [:above(level), :below(i32(any_of(edit rng, [-level, level])))]
  plain = trackgeo.cross_level(u32(any_of(edit rng, [250, 250, 1 << 30])), limits)
  divisor = any_of(edit rng, [1, 1000])
  terms = plain.terms.map(term => Term { ..term, weight: i16(term.weight * divisor) })
  others = line.profile().formulas.filter(formula => formula.name != plain.name)
  scaled = Formula { ..plain, terms, divisor }
  Profile {
    height_tolerance: 250,
    formulas: if rng.chance(0.8) { others + [scaled] } else { [scaled] },
  }
}

fn any_stop(edit rng: Rng) -> List<Sample> {
  middle = level + any_of(edit rng, [0, 0, 1, -1, -10])
  noise = any_of(edit rng, [0, 1, 1, 2, 5, 25])
  right_noise = any_of(edit rng, [0, noise])
  List.filled_by(rng.below(12_000), _ => Sample {
    distance: 0,
    left: i32(middle + rng.between(-noise, noise)),
    right: i32(rng.between(-right_noise, right_noise)),
  })
}

// The argument is how many stops to try.
fn main() {
  var train = Train.new(1)
  track = train.measure(15 * samples_per_km)
  approach = track.map(sample => Sample { ..sample, distance: sample.distance - 15_000_000 })
  for seed in 0..(Env.args().first()?.to_int() else 60) {
    var rng = random.new(seed)
    profile = any_profile(edit rng)
    block_size = any_of(edit rng, [4096, rng.between(64, 4096)])
    before = approach.last_items(rng.below(10_000)) + any_stop(edit rng)
    flushes: List<Int> = if rng.chance(0.3) { [before.size] } else { [] }
    added = flushing.record(profile, before + copy track, flushes, block_size).size
      - flushing.record(profile, before, flushes, block_size).size
    usual = trackgeo.encode(profile, track, block_size).size
    if 10 * added > 11 * usual {
      panic("seed {seed}: the track took {added} bytes, and not {usual}")
    }
  }
}
