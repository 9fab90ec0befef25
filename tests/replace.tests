// Worked examples of replacing a bundle.
import withdrawable { Entry, Refusal, UnknownOwner }
import ./helpers { Menu, entries, entry, exclusive, hidden_owners, listed }

test "a replacement isn't a new registration" {
  var menu = Menu.new()
  _ = menu.register("core", entries(["open", "save"], "core"))
  _ = menu.register("git", entries(["save", "commit"], "git"))
  expect menu.replace("core", entries(["open", "save"], "core")) == []
  expect menu.get("save") == "git" and listed(menu) == ["open", "save", "commit"]
  expect menu.owners() == ["core", "git"]
  expect menu.replace("core", entries(["open", "save"], "v2")) == ["open"]
  expect menu.hidden("save").map(rival => rival.value) == ["v2"]
  expect menu.withdraw("git") == ["save", "commit"] and menu.get("save") == "v2"
}

test "the new bundle's changed keys come before the dropped ones, in an upgrade and a rollback" {
  var menu = Menu.new()
  _ = menu.register("core", entries(["open", "save", "print", "quit"], "core"))
  _ = menu.register("git", [entry("commit", "git")])
  saved = menu.bundle("core") else panic("core is registered")
  expect menu.replace("core", [entry("quit", "v2"), entry("find", "core"), entry("save", "core")])
    == ["quit", "find", "open", "print"]
  expect listed(menu) == ["quit", "find", "save", "commit"]
  expect menu.replace("core", saved) == ["open", "print", "quit", "find"]
  expect listed(menu) == ["open", "save", "print", "quit", "commit"]
}

test "an owner keeps its place for ties, on a new key and when its priority changes" {
  var menu = Menu.new()
  _ = menu.register("a", [entry("save", "a", 5)])
  _ = menu.register("b", [])
  _ = menu.register("c", [entry("save", "c", 5)])
  expect menu.replace("b", [entry("save", "b", 5)]) == []
  expect hidden_owners(menu, "save") == ["b", "a"]
  expect menu.replace("b", [entry("save", "b", 6)]) == ["save"]
  expect hidden_owners(menu, "save") == ["c", "a"]
  expect menu.replace("b", [entry("save", "b", 5)]) == ["save"] and menu.get("save") == "c"
  expect hidden_owners(menu, "save") == ["b", "a"]
  expect menu.withdraw("c") == ["save"] and menu.get("save") == "b"
}

test "a suspended owner stays suspended, but its new claims hold at once" {
  var menu = Menu.new()
  _ = menu.register("core", [entry("save", "core")])
  _ = menu.register("cloud", [entry("save", "cloud", 5)])
  _ = menu.suspend("cloud")
  expect menu.replace("cloud", [exclusive("sync", "cloud"), entry("save", "v2", 5)]) == []
  expect menu.status("cloud") == :suspended and listed(menu) == ["save"]
  expect menu.owners() == ["core", "cloud"]
  expect menu.register("spy", [entry("sync", "spy")]) fails :claimed("sync", "cloud")
  expect menu.resume("cloud") == ["sync", "save"] and menu.get("save") == "v2"
}

test "the old bundle still stands after a replacement fails" {
  var menu = Menu.new()
  _ = menu.register("vault", [exclusive("encrypt", "vault")])
  _ = menu.register("core", entries(["open", "save"], "core"))
  _ = menu.register("git", [entry("save", "git", -1)])
  _ = menu.suspend("git")
  original = entries(["open", "save"], "core")

  expect menu.replace("core", [entry("open", "v2"), entry("encrypt", "core")]) fails :claimed(
    "encrypt",
    "vault",
  )
  expect menu.bundle("core") == original and menu.get("open") == "core"
  expect menu.replace("core", [exclusive("save", "core")]) fails :in_use("save", "git")
  expect menu.bundle("core") == original and menu.get("open") == "core"
  expect menu.replace("core", entries(["open", "open"], "core")) fails :repeated_key("open")
  expect menu.bundle("core") == original and menu.get("open") == "core"
  expect menu.replace("ghost", entries(["open", "open"], "ghost")) fails UnknownOwner {}
  expect menu.bundle("ghost") is none
}

test "an owner's own claim is never in its way, and one that it drops is freed at once" {
  var menu = Menu.new()
  _ = menu.register("vault", [entry("encrypt", "vault")])
  expect menu.replace("vault", [exclusive("encrypt", "vault")]) == []
  expect menu.replace("vault", [exclusive("encrypt", "v2")]) == ["encrypt"]
  expect menu.register("spy", [entry("encrypt", "spy")]) fails :claimed("encrypt", "vault")
  saved = menu.bundle("vault") else panic("vault is registered")
  expect menu.replace("vault", []) == ["encrypt"]
  expect menu.bundle("vault") is some([]) and menu.owners() == ["vault"]
  expect menu.register("spy", [entry("encrypt", "spy")]) == ["encrypt"]
  expect menu.replace("vault", saved) fails :in_use("encrypt", "spy")
}

test "dropping a key to reveal an equal value isn't a change" {
  var menu = Menu.new()
  _ = menu.register("core", [entry("save", "disk")])
  _ = menu.register("theme", [entry("save", "disk", 5), entry("open", "theme")])
  expect menu.replace("theme", [entry("open", "theme", 9)]) == []
  expect menu.winner("save")?.owner == "core"
  _ = menu.withdraw("core")
  _ = menu.register("core", [entry("save", "disk")])
  expect menu.owners() == ["theme", "core"]
  expect menu.replace("theme", [entry("save", "theme")]) == ["open"] and menu.get("save") == "disk"
}

// The inner match has no `else`, so it only compiles while a Refusal has just these cases.
fn outcome(edit menu: Menu, owner: Str, take bundle: List<Entry<Text, Text>>) -> Text {
  _ = menu.replace(owner, bundle) catch failure {
    return match failure {
      UnknownOwner(_) => "unknown"
      Refusal(refusal) => match refusal {
        :already_registered | :repeated_key(_) => "malformed"
        :claimed(_, rival) | :in_use(_, rival) => "blocked by {rival}"
      }
    }
  }

  "replaced"
}

test "a caller can tell an unknown owner from a refusal" {
  var menu = Menu.new()
  _ = menu.register("vault", [exclusive("encrypt", "vault")])
  _ = menu.register("core", [])
  expect outcome(edit menu, "ghost", [entry("encrypt", "ghost")]) == "unknown"
  expect outcome(edit menu, "core", [entry("encrypt", "core")]) == "blocked by vault"
}
