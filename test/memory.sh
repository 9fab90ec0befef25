#!/bin/sh
# Releases a program where owners move across keys that stay registered, and checks its peak memory.
set -eu

package=$PWD
program=$(mktemp -d)
trap 'rm -rf "$program"' EXIT
cd "$program"

stet new . tool empty
stet add "$package" plugins/withdrawable
sed 's|^import withdrawable|import plugins/withdrawable|' "$package/bench/visitors.stet" > src/main.stet
stet check --fix
stet release

out/main withdraw
out/main replace
