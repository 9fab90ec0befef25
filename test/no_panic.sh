#!/bin/sh
# Releases a program that says `must not panic`, which has to rule out each of the package's panics
# for its own types. These types have few values, which makes the search longest.
set -eu

package=$PWD
program=$(mktemp -d)
trap 'rm -rf "$program"' EXIT
cd "$program"

stet new . tool empty
stet add "$package" plugins/withdrawable

cat > src/main.stet <<'END'
must not panic

import plugins/withdrawable { Entry, Registry, UnknownOwner }

type Plugin = core | git | theme

fn main() {
  var menu = Registry<Plugin, u8, Text>.new()
  _ = menu.register(:core, [Entry { key: 1, value: "disk" }])
  _ = menu.suspend(:core)
  for plugin in menu.owners() {
    saved = menu.bundle(plugin) else fail UnknownOwner {}
    _ = menu.replace(plugin, [Entry { key: 1, value: "lens" }])
    _ = menu.replace(plugin, saved)
  }

  _ = menu.resume(:core)
  _ = menu.suspend_all([:core])
  _ = menu.resume_all([:core])
  for key in menu.visible_keys() { Console.print("{key}") }
  _ = menu.withdraw(:core)
}
END

stet release
out/main > printed
printf '1\n' | diff - printed

# README.md gives this as the way round a search that gives up, so it mustn't need those proofs.
sed 's/^must not panic$/must only panic explicitly/' src/main.stet > explicit
mv explicit src/main.stet
stet release
if grep -E 'that claims prove|Stet proved [0-9]+ claim' out/main.report; then
  echo "the release relied on the package's claims" >&2
  exit 1
fi
