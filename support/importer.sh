# The scripts source this from the top of the project. It adds the package to a new program, as users
# do, and leaves them in that program's folder.
set -eu

package=$PWD
program=$(mktemp -d)
trap 'rm -rf "$program"' EXIT
cd "$program"

stet new . tool empty
stet add "$package" plugins/withdrawable

# Takes the path of one of the package's own programs, and makes it this one's main.
use_program() {
  sed 's|^import withdrawable|import plugins/withdrawable|' "$package/$1" > src/main.stet
}

# Writes a program that says `must not panic` and makes every change, so that its release has to rule
# out each of the package's panics for its own types. Standard input declares the type Menu, its
# owner `core`, and that owner's `bundle` and `upgrade`. The program prints the bundle's keys.
use_no_panic_program() {
  cat > src/main.stet <<END
must not panic

import plugins/withdrawable { Entry, Registry, UnknownOwner }

$(cat)

fn main() {
  var menu = Menu.new()
  _ = menu.register(core, bundle)
  _ = menu.suspend(core)
  for plugin in menu.owners() {
    saved = menu.bundle(plugin) else fail UnknownOwner {}
    _ = menu.replace(plugin, upgrade)
    _ = menu.replace(plugin, saved)
  }

  _ = menu.resume(core)
  _ = menu.suspend_all([core])
  _ = menu.resume_all([core])
  for key in menu.visible_keys() { Console.print("{key}") }
  _ = menu.withdraw(core)
}
END
}

# If one of the package's guards needs a claim, or a `pub fn` has a `proved require`, a release
# proves the claims again for the user's types, which is slow and may fail.
release_without_proving() {
  stet release
  if grep -E 'that claims prove|Stet proved [0-9]+ claim' out/main.report; then
    echo "the release relied on the package's claims" >&2
    exit 1
  fi
}

# Takes the lines that the released program should print.
expect_printed() {
  out/main > printed
  printf '%s\n' "$@" | diff - printed
}
