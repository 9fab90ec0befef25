#!/bin/sh
# Releases the demo and README.md's examples, in a program that imports the package.
. support/importer.sh

use_program demo/main.stet
release_without_proving

# Takes the example's number, and then the lines that it should print.
example() {
  awk -v wanted="$1" '/^```/ { inside = /stet/ && ++seen == wanted; next } inside' \
    "$package/README.md" > src/main.stet
  shift
  release_without_proving
  expect_printed "$@"
}

example 1 '[]' 'save is now disk'
example 2 'upgraded: find, open' 'rolled back: open, find'
example 3 'safe mode: log, save' 'back to normal: save, log'
