#!/bin/sh
# Releases a program that says `must not panic`. Its types have few values, which makes the search
# for its proofs longest.
. support/importer.sh

use_no_panic_program <<'END'
type Plugin = core | git | theme
type Menu = Registry<Plugin, u8, Text>

const core: Plugin = :core
const bundle: List<Entry<u8, Text>> = [Entry { key: 1, value: "disk" }]
const upgrade: List<Entry<u8, Text>> = [Entry { key: 1, value: "lens" }]
END

stet release
expect_printed 1

# README.md gives this as the way round a search that gives up, so it mustn't need those proofs.
sed 's/^must not panic$/must only panic explicitly/' src/main.stet > explicit
mv explicit src/main.stet
release_without_proving
