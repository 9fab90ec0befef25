#!/bin/sh
# Adds the package to a new program, as users do, and releases the demo and README.md's examples.
set -eu

package=$PWD
program=$(mktemp -d)
trap 'rm -rf "$program"' EXIT
cd "$program"

stet new . tool empty
stet add "$package" plugins/withdrawable

# If one of the package's guards needs a claim, or a `pub fn` has a `proved require`, a release
# proves the claims again for the user's types, which is slow and may fail.
release() {
  stet release
  if grep -E 'that claims prove|Stet proved [0-9]+ claim' out/main.report; then
    echo "the release relied on the package's claims" >&2
    exit 1
  fi
}

sed 's|^import withdrawable|import plugins/withdrawable|' "$package/demo/main.stet" > src/main.stet
release

# Takes the example's number, and what it should print.
example() {
  awk -v wanted="$1" '/^```/ { inside = /stet/ && ++seen == wanted; next } inside' \
    "$package/README.md" > src/main.stet
  release
  out/main > printed
  printf "$2" | diff - printed
}

example 1 '[]\nsave is now disk\n'
example 2 'upgraded: find, open\nrolled back: open, find\n'
example 3 'safe mode: log, save\nback to normal: save, log\n'
