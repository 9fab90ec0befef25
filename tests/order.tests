// Worked examples of the order of the visible keys.
import withdrawable { Entry }
import ./helpers { Menu, entries, listed }

// Registers keys at priority 0, with the owner's name for each value.
fn load(edit menu: Menu, owner: Str, keys: [Str]) { _ = menu.register(owner, entries(keys, owner)) }

test "withdrawing an owner leaves the others' keys in their order" {
  var menu = Menu.new()
  load(edit menu, "spell", ["check"])
  load(edit menu, "core", ["open", "save", "quit"])
  expect listed(menu) == ["check", "open", "save", "quit"]
  expect menu.withdraw("spell") == ["check"]
  expect listed(menu) == ["open", "save", "quit"]
}

test "a key moves when the owner that placed it leaves, and that isn't a change" {
  var menu = Menu.new()
  load(edit menu, "early", ["quit"])
  load(edit menu, "core", ["open", "save", "quit"])
  expect listed(menu) == ["quit", "open", "save"]
  expect menu.withdraw("early") == []
  expect listed(menu) == ["open", "save", "quit"]
}

test "overriding a key doesn't move it" {
  var menu = Menu.new()
  load(edit menu, "core", ["open", "save", "quit"])
  _ = menu.register("cloud", [
    Entry { key: "sync", value: "cloud" },
    Entry { key: "quit", value: "cloud", priority: 5 },
    Entry { key: "open", value: "cloud", priority: 5 },
  ])

  expect listed(menu) == ["open", "save", "quit", "sync"]
  expect menu.withdraw("core") == ["save"]
  expect listed(menu) == ["sync", "quit", "open"]
}

test "a suspended owner's entries still fix their keys' places" {
  var menu = Menu.new()
  load(edit menu, "spell", ["check", "save"])
  load(edit menu, "core", ["open", "save", "quit"])
  expect listed(menu) == ["check", "save", "open", "quit"]
  expect menu.suspend("spell") == ["check"]
  expect listed(menu) == ["save", "open", "quit"]
  expect menu.resume("spell") == ["check"]
  expect listed(menu) == ["check", "save", "open", "quit"]
}

test "an owner that registers again has its keys listed last" {
  var menu = Menu.new()
  load(edit menu, "a", ["x"])
  load(edit menu, "b", ["y"])
  load(edit menu, "c", ["z"])
  _ = menu.withdraw("a")
  load(edit menu, "a", ["x"])
  expect listed(menu) == ["y", "z", "x"]
}

test "a refused bundle has no effect on the order" {
  var menu = Menu.new()
  _ = menu.register("vault", [Entry { key: "encrypt", value: "vault", is_exclusive: true }])
  expect load(edit menu, "spy", ["quit", "encrypt"]) fails :claimed("encrypt", "vault")
  load(edit menu, "core", ["open", "quit"])
  expect listed(menu) == ["encrypt", "open", "quit"]
}

test "priorities and empty bundles play no part in the order" {
  var menu = Menu.new()
  _ = menu.register("core", [
    Entry { key: "open", value: "core" },
    Entry { key: "save", value: "core", priority: 9 },
    Entry { key: "quit", value: "core", priority: -1 },
  ])

  load(edit menu, "idle", [])
  _ = menu.register("git", [Entry { key: "commit", value: "git", priority: 99 }])
  expect listed(menu) == ["open", "save", "quit", "commit"]
  _ = menu.suspend("core")
  expect listed(menu) == ["commit"]
}
