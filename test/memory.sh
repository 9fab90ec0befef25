#!/bin/sh
# Releases a program where owners move across keys that stay registered, and checks its peak memory.
. support/importer.sh

use_program support/visitors.stet
cp "$package/support/checks.stet" src/
stet check --fix
stet release

out/main withdraw
out/main replace
