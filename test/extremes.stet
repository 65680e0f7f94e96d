// The encoder panics if the search breaks a promise or one of its own assumptions, which isn't
// proved impossible. This tries to make it do so, with numbers of every size that the types allow.

import random { Rng }
import trackgeo { Formula, Limit, Profile, Rail, Sample, Term }
import ../tests/flushing
import ../tests/judge

// A number below 2^bits. Each width is as likely as any other, and so is the largest of that width.
fn magnitude(edit rng: Rng, bits: Int) -> Int {
  limit = 1 << rng.between(0, bits)
  if rng.chance(0.3) { limit - 1 } else { rng.below(limit) }
}

fn signed(edit rng: Rng, bits: Int) -> Int {
  size = magnitude(edit rng, bits)
  if rng.chance(0.5) { size } else { -1 - size }
}

fn any_formula(edit rng: Rng) -> Formula {
  weight_bits = rng.between(1, 15)
  terms = List.filled_by(magnitude(edit rng, 4), _ => Term {
    rail: Rail.all[rng.below(2)],
    offset: i16(signed(edit rng, 5)),
    weight: i16(signed(edit rng, weight_bits)),
  })

  limits = List.filled_by(rng.below(4), _ => {
    level = i32(signed(edit rng, 31))
    if rng.chance(0.5) { Limit.above(level) } else { Limit.below(level) }
  })

  divisor = max(magnitude(edit rng, if rng.chance(0.5) { 2 } else { 30 }), 1)
  Formula { name: "extreme", terms, divisor, tolerance: u32(magnitude(edit rng, 32)), limits }
}

// The rails wander, stay at an end of their range when they reach it, and sometimes jump.
fn any_run(edit rng: Rng, count: Size) -> List<Sample> {
  roughness = magnitude(edit rng, 32)
  var heights = [0, 0], distance = signed(edit rng, 62)
  List.filled_by(count, i => {
    distance += magnitude(edit rng, 48)
    for edit height in heights {
      if i == 0 or rng.chance(0.01) { height = signed(edit rng, 33) }
      height = (height + rng.between(-roughness, roughness)).clamp(-(1 << 31), (1 << 31) - 1)
    }

    Sample { distance, left: i32(heights[0]), right: i32(heights[1]) }
  })
}

fn check(name: Str, profile: Profile, run: [Sample], bytes: [u8]) {
  decoded = trackgeo.decode(bytes)
  if judge.first_fault(profile, run, decoded) is some(fault) { panic("{name}: {fault}") }
}

// The argument is how many runs to try.
fn main() {
  for seed in 0..(Env.args().first()?.to_int() else 3000) {
    var rng = random.new(seed)
    profile = Profile {
      height_tolerance: u32(magnitude(edit rng, if rng.chance(0.8) { 16 } else { 32 })),
      formulas: List.filled_by(rng.below(4), _ => any_formula(edit rng)),
    }

    run = any_run(edit rng, magnitude(edit rng, 13))
    block_size = 1 + magnitude(edit rng, 12)
    stops = flushing.random_stops(edit rng, 1 + magnitude(edit rng, 5), run)
    check("seed {seed}", profile, run, trackgeo.encode(profile, run, block_size))
    check("seed {seed}, flushed", profile, run, flushing.record(profile, run, stops, block_size))
  }
}
