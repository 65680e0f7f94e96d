#!/bin/sh
# Proves the demo in a project that has added the package, since a report's guards are proved again
# for each user's own closures. Run it from the package's top. With an empty cache, it's too slow
# to be part of test/add_package.sh.
set -eu

package=$PWD
scratch=$(mktemp -d)
trap 'rm -rf "$scratch"' EXIT

stet new "$scratch/app" tool empty
cd "$scratch/app"
stet add "$package" rail/trackgeo
for file in main.stet line.stet; do
  sed 's|^import trackgeo|import rail/trackgeo|' "$package/demo/$file" >"src/$file"
done
stet needs src/main.stet --fix
stet prove
