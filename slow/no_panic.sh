#!/bin/sh
# Does as test/no_panic.sh, for other programs. Each release proves the package's claims again, and
# together they take over a minute, so this is kept out of the gate. Run it from the top of the
# project, after any change to the code or its proofs.
. support/importer.sh

use_no_panic_program <<'END'
data Plugin { name: Text, version: Int }
type Slot = open | save | quit
type Menu = Registry<Plugin, Slot, Int>

const core = Plugin { name: "core", version: 1 }
const bundle: List<Entry<Slot, Int>> = [
  Entry { key: :save, value: 1 },
  Entry { key: :open, value: 2 },
]
const upgrade: List<Entry<Slot, Int>> = [Entry { key: :quit, value: 3 }]
END

stet release
expect_printed save open

# With optional owners, the search for the proof of `Stack.place_for` is close to its limit.
use_no_panic_program <<'END'
type Menu = Registry<Text?, (Int, Text), Int?>

const core: Text? = some("core")
const bundle: List<Entry<(Int, Text), Int?>> = [Entry { key: (1, "save"), value: some(1) }]
const upgrade: List<Entry<(Int, Text), Int?>> = [Entry { key: (2, "quit"), value: none }]
END

stet release
expect_printed '(1, "save")'

# The proofs about `replace` can give up on stored functions, so the other calls mustn't need them.
# Maps are here because it takes a search to show that their `==` goes both ways.
cat > src/main.stet <<'END'
must not panic

import plugins/withdrawable { Entry, Registry }

fn is_large(size: Int) -> Bool { size > 9 }

fn main() {
  var filters = Registry<Text, Text, fn(Int) -> Bool>.new()
  _ = filters.register("core", [Entry { key: "large", value: is_large(_) }])
  _ = filters.suspend("core")
  _ = filters.resume("core")
  for key in filters.withdraw("core") { Console.print(key) }

  var shortcuts = Registry<Text, Text, Map<Text, Int>>.new()
  _ = shortcuts.register("core", [Entry { key: "keys", value: Map() }])
  for key in shortcuts.withdraw("core") { Console.print(key) }
}
END

stet release
expect_printed large keys
