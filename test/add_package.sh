#!/bin/sh
# Follows README.md in a new project. The package's guards are proved again there, with less help
# from its claims, so that can fail even though `stet prove` passes here.
set -eu

package=$PWD
scratch=$(mktemp -d)
trap 'rm -rf "$scratch"' EXIT

fail() {
  echo "$1" >&2
  exit 1
}

stet new "$scratch/app" tool empty
cd "$scratch/app"

code=0
stet add "$package" rail/trackgeo >../added 2>&1 || code=$?
cat ../added
[ "$code" = 0 ] || fail "stet add exited with $code"
[ "$(tail -n 1 ../added)" = "add: passed." ] || fail "stet add didn't end by saying that it passed"
if grep -q -e "error:" -e "NOT PROVED" ../added; then fail "stet add reported an error"; fi

cat >../expected <<END
twist is below(-6000) at 100000 mm
twist is above(6000) at 103000 mm
twist over 12 is below(-6000) from 100000 to 100000 mm
  places: 1, peak: -6961 at 100000 mm
left dip over 40 is above(5000) from 100000 to 100000 mm
  places: 1, peak: 13939/2 at 100000 mm
END
sed -n '/^It prints:$/,/^[^ ]/s/^    //p' "$package/README.md" >../promised
diff ../expected ../promised || fail "README.md says that its example prints something else"

sed -n '/^```stet$/,/^```$/p' "$package/README.md" | grep -v '^```' >src/main.stet
stet build
tmp/main >../printed 2>&1
diff ../promised ../printed || fail "the example doesn't print what README.md says"

# Retries have to work through the added copy too, with a failure that's the user's own.
mkdir tests
for file in retry.tests files.stet runs.stet; do
  sed 's|^import trackgeo|import rail/trackgeo|' "$package/tests/$file" >"tests/$file"
done
stet test tests/retry.tests
