#!/bin/sh
# Releases a program that says `must not panic`, which has to rule out each of the package's panics
# for its own types. It takes about a minute. Run it from the top of the project.
set -eu

package=$PWD
program=$(mktemp -d)
trap 'rm -rf "$program"' EXIT
cd "$program"

stet new . tool empty
stet add "$package" plugins/withdrawable

cat > src/main.stet <<'END'
must not panic

import plugins/withdrawable { Entry, Registry, UnknownOwner }

data Plugin { name: Text, version: Int }
type Slot = open | save | quit

fn main() {
  var menu = Registry<Plugin, Slot, Int>.new()
  core = Plugin { name: "core", version: 1 }
  _ = menu.register(core, [Entry { key: :save, value: 1 }, Entry { key: :open, value: 2 }])
  _ = menu.suspend(core)
  for plugin in menu.owners() {
    saved = menu.bundle(plugin) else fail UnknownOwner {}
    _ = menu.replace(plugin, [Entry { key: :quit, value: 3 }])
    _ = menu.replace(plugin, saved)
  }

  _ = menu.resume(core)
  _ = menu.suspend_all([core])
  _ = menu.resume_all([core])
  for key in menu.visible_keys() { Console.print(key.name) }
  _ = menu.withdraw(core)
}
END

stet release
out/main > printed
printf 'save\nopen\n' | diff - printed
