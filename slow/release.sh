#!/bin/sh
# Releases programs from a project that has added the package, and runs them. The guards of a call
# that takes a function are proved again there, for that function, and only a release demands it.
# Run it from the package's top. It's too slow to be part of test/add_package.sh.
set -eu

package=$PWD
scratch=$(mktemp -d)
trap 'rm -rf "$scratch"' EXIT

stet new "$scratch/app" tool empty
cd "$scratch/app"
stet add "$package" rail/trackgeo

fail() {
  echo "$1" >&2
  exit 1
}

# Releases src/main.stet, and checks that it prints these lines.
release_prints() {
  stet release
  out/main >../printed
  printf '%s\n' "$@" | diff - ../printed
}

cat >src/main.stet <<'END'
import rail/trackgeo { Profile, Sample }

fn main() {
  run = [Sample { distance: 0, left: 6, right: 0 }]
  bytes = trackgeo.encode(Profile { height_tolerance: 0 }, run)
  trackgeo.read_between(
    bytes.size,
    0,
    0,
    (offset, size) => copy bytes[offset..offset + size],
    samples => Console.print("{samples.size}"),
  )
}
END
release_prints 1

cat >src/main.stet <<'END'
import rail/trackgeo { Criteria, Formula, Profile, Sample }

fn main() {
  heights: List<i32> = [0, 6, 8, 8, 5, 0, 7, 0, 0, -6, -9, 0]
  run = List.filled_by(heights.size, i => Sample { distance: 250 * i, left: heights[i], right: 0 })
  formulas: List<Formula> = [trackgeo.cross_level(0, trackgeo.either_way([5]))]
  bytes = trackgeo.encode(Profile { height_tolerance: 0, formulas }, run)
  trackgeo.read_report_between(
    Criteria { formulas, longest_step: 250, joining_distance: 0 },
    bytes.size,
    0,
    2750,
    (offset, size) => copy bytes[offset..offset + size],
    entry => {
      :defect(defect) = entry else return
      trackgeo.read_between(
        bytes.size,
        defect.first,
        defect.last,
        (offset, size) => copy bytes[offset..offset + size],
        samples => Console.print("{samples.size}"),
      )
    },
  )
}
END
release_prints 3 1 2

cp "$package/slow/every_call.stet.in" src/main.stet
calls=$(stet doc rail/trackgeo --quiet | sed -nE 's/^. pub fn ([A-Za-z]+\.)?([a-z_]+).*/\2/p')
[ -n "$calls" ] || fail "stet doc listed no calls"
for call in $calls; do
  grep -q "\.$call(" src/main.stet || fail "slow/every_call.stet.in doesn't call $call"
done
stet needs src/main.stet --fix
release_prints "0 0 true" "true true" "1 true" "7 7" 7

for file in main.stet line.stet; do
  sed 's|^import trackgeo|import rail/trackgeo|' "$package/demo/$file" >"src/$file"
done
stet needs src/main.stet --fix
stet prove
stet build
built=$(tmp/main)
release_prints "$built"
