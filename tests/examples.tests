// Worked examples, which see the package as its users do.
import withdrawable { Contender, Entry, Refusal, Registry, UnknownOwner }
import ./helpers { Menu, entry, exclusive, hidden_owners }

test "a key that nobody offers shows nothing" {
  menu = Menu.new()
  expect menu.get("save") is none and menu.winner("save") is none
}

test "the highest priority wins, whenever it was registered" {
  var menu = Menu.new()
  expect menu.register("core", [entry("save", "disk")]) == ["save"]
  expect menu.register("theme", [entry("save", "cloud", Int.max_value())]) == ["save"]
  expect menu.register("fallback", [entry("save", "box", Int.min_value())]) == []
  expect menu.get("save") == "cloud" and menu.winner("save")?.owner == "theme"
}

test "the latest registration breaks a tie" {
  var menu = Menu.new()
  _ = menu.register("core", [entry("save", "disk", 5)])
  expect menu.register("theme", [entry("save", "cloud", 5)]) == ["save"]
  expect menu.get("save") == "cloud"
}

test "changed keys come in the bundle's order, without those that lost" {
  var menu = Menu.new()
  _ = menu.register("core", [entry("cut", "scissors"), entry("open", "folder", 9)])
  bundle = [entry("save", "cloud"), entry("open", "door"), entry("cut", "knife")].list()
  expect menu.register("theme", bundle) == ["save", "cut"]
}

test "a new winner with an equal value isn't a change" {
  var menu = Menu.new()
  _ = menu.register("core", [entry("save", "disk")])
  expect menu.register("theme", [entry("save", "disk", 1)]) == []
  expect menu.winner("save")?.owner == "theme"
}

test "a Map with the same entries in another order isn't a change, but is the one that's shown" {
  var shortcuts = Registry<Text, Text, Map<Text, Int>>.new()
  forward = Map<Text, Int>.of_pairs([("a", 1), ("b", 2)])
  backward = Map<Text, Int>.of_pairs([("b", 2), ("a", 1)])
  _ = shortcuts.register("core", [Entry { key: "keys", value: forward }])
  expect shortcuts.register("theme", [Entry { key: "keys", value: backward }]) == []
  expect shortcuts.get("keys")?.keys() == ["b", "a"]
  expect shortcuts.withdraw("theme") == []
  expect shortcuts.get("keys")?.keys() == ["a", "b"]
}

test "an owner has one bundle, even if that is empty" {
  var menu = Menu.new()
  expect menu.register("core", []) == []
  expect menu.register("core", [entry("save", "disk")]) fails :already_registered
  expect menu.get("save") is none
}

test "a bundle that names a key twice is refused whole" {
  var menu = Menu.new()
  bundle = [entry("open", "folder"), entry("save", "disk"), entry("save", "cloud", 1)].list()
  expect menu.register("core", bundle) fails :repeated_key("save")
  expect menu.get("open") is none
  expect menu.register("core", [entry("open", "folder")]) == ["open"]
}

// Three owners tie on "save", so they rank "seasonal", "theme", "core".
fn three_deep() -> Menu {
  var menu = Menu.new()
  _ = menu.register("core", [entry("save", "disk"), entry("open", "folder")])
  _ = menu.register("theme", [entry("save", "cloud")])
  _ = menu.register("seasonal", [entry("save", "pumpkin")])
  menu
}

test "withdrawing the winner reveals the next in line" {
  var menu = three_deep()
  expect menu.withdraw("seasonal") == ["save"] and menu.get("save") == "cloud"
  expect menu.withdraw("theme") == ["save"] and menu.get("save") == "disk"
  expect menu.withdraw("core") == ["save", "open"] and menu.get("save") is none
}

test "a value that was withdrawn while hidden never comes back" {
  var menu = three_deep()
  expect menu.withdraw("theme") == [] and menu.get("save") == "pumpkin"
  expect menu.withdraw("seasonal") == ["save"] and menu.get("save") == "disk"
}

test "revealing an equal value isn't a change" {
  var menu = three_deep()
  _ = menu.register("copycat", [entry("save", "pumpkin")])
  expect menu.withdraw("copycat") == []
}

test "an owner that registers again is the latest" {
  var menu = three_deep()
  _ = menu.withdraw("core")
  expect menu.register("core", [entry("save", "tape")]) == ["save"]
  expect menu.get("save") == "tape" and menu.get("open") is none
}

test "only a registered owner can be withdrawn, suspended or resumed" {
  var menu = three_deep()
  _ = menu.withdraw("theme")
  owner = each("stranger", "theme")
  expect menu.status(owner) is none
  expect menu.withdraw(owner) fails UnknownOwner {}
  expect menu.suspend(owner) fails UnknownOwner {}
  expect menu.resume(owner) fails UnknownOwner {}
}

test "a suspended owner's values are hidden until it's resumed" {
  var menu = three_deep()
  expect menu.suspend("seasonal") == ["save"] and menu.get("save") == "cloud"
  expect menu.suspend("core") == ["open"] and menu.get("open") is none
  expect menu.status("core") == :suspended and menu.status("theme") == :active
  expect menu.resume("core") == ["open"] and menu.get("open") == "folder"
  expect menu.resume("seasonal") == ["save"] and menu.get("save") == "pumpkin"
}

test "resuming isn't a new registration" {
  var menu = three_deep()
  _ = menu.suspend("seasonal")
  _ = menu.register("newcomer", [entry("save", "star")])
  expect menu.resume("seasonal") == [] and menu.get("save") == "star"
  expect menu.withdraw("newcomer") == ["save"] and menu.get("save") == "pumpkin"
}

test "suspensions aren't counted" {
  var menu = three_deep()
  expect menu.resume("seasonal") == []
  expect menu.suspend("seasonal") == ["save"]
  expect menu.suspend("seasonal") == []
  expect menu.resume("seasonal") == ["save"]
}

test "a suspended owner is still registered, and can be withdrawn" {
  var menu = three_deep()
  _ = menu.suspend("seasonal")
  expect menu.register("seasonal", []) fails :already_registered
  expect menu.withdraw("seasonal") == [] and menu.get("save") == "cloud"
  expect menu.register("seasonal", [entry("save", "snow")]) == ["save"]
}

test "a withdrawn owner's bundle goes back only by registering, as the latest and active" {
  var menu = Menu.new()
  _ = menu.register("git", [entry("save", "tick"), entry("log", "tree")])
  _ = menu.register("theme", [entry("save", "cloud")])
  _ = menu.suspend("git")
  saved = menu.bundle("git") else panic("git is registered")
  expect menu.withdraw("git") == []
  expect menu.replace("git", saved) fails UnknownOwner {}
  expect menu.suspend_all(["theme", "git"]) fails UnknownOwner {}
  expect menu.status("theme") == :active
  expect menu.register("git", saved) == ["save", "log"]
  expect menu.status("git") == :active and menu.get("save") == "tick"
  expect menu.owners() == ["theme", "git"]
}

test "the few that stay when a crowd leaves keep their places and their statuses" {
  var menu = Menu.new()
  crowd = List.filled_by(20, number => "o{number}")
  for owner in crowd { _ = menu.register(owner, [entry("save", owner)]) }
  _ = menu.suspend("o19")
  for owner in crowd {
    if owner is "o3" | "o11" | "o19" { continue }
    changed: List<Text> = if owner == "o18" { ["save"] } else { [] }
    expect menu.withdraw(owner) == changed
  }

  expect menu.get("save") == "o11"
  expect hidden_owners(menu, "save") == ["o19", "o3"]
  expect menu.resume("o19") == ["save"] and menu.get("save") == "o19"
}

test "hidden contenders are listed in the order that they would be revealed" {
  var menu = three_deep()
  _ = menu.register("fallback", [entry("save", "box", -1)])
  expect hidden_owners(menu, "save") == ["theme", "core", "fallback"]
  expect menu.hidden("open") == [] and menu.hidden("print") == []
}

test "suspended contenders are listed as hidden, in their places" {
  var menu = three_deep()
  _ = menu.suspend("seasonal")
  expect menu.hidden("save") == [
    Contender { owner: "seasonal", value: "pumpkin", priority: 0, is_suspended: true },
    Contender { owner: "core", value: "disk", priority: 0 },
  ]
}

test "a key isn't visible while all of its contenders are suspended" {
  var menu = three_deep()
  expect menu.visible_keys() == Set<Text>.of(["open", "save"])
  _ = menu.suspend("core")
  expect menu.visible_keys() == Set<Text>.of(["save"])
  expect menu.hidden("open").map(contender => contender.value) == ["folder"]
}

test "a bundle that offers a claimed key is refused whole, whatever its priority" {
  var menu = three_deep()
  expect menu.register("vault", [exclusive("lock", "padlock")]) == ["lock"]
  rival = each(entry("lock", "key", 99), entry("lock", "key", -99), exclusive("lock", "key"))
  expect menu.register("rival", [entry("save", "star"), rival]) fails :claimed("lock", "vault")
  expect menu.get("save") == "pumpkin" and menu.status("rival") is none
  expect menu.get("lock") == "padlock" and menu.hidden("lock") == []
}

test "a key that others offer can't be claimed" {
  var menu = three_deep()
  expect menu.register("vault", [exclusive("save", "safe")]) fails :in_use("save", "seasonal")
  expect menu.get("save") == "pumpkin"
}

test "a bundle with several faults is refused for the first" {
  var menu = three_deep()
  _ = menu.register("vault", [exclusive("lock", "padlock")])
  free = entry("print", "page")
  taken = entry("lock", "key")
  greedy = exclusive("open", "door")
  expect menu.register("core", [free, free, taken]) fails :already_registered
  expect menu.register("rival", [free, free, taken]) fails :repeated_key("print")
  expect menu.register("rival", [free, taken, free, greedy]) fails :claimed("lock", "vault")
  expect menu.register("rival", [free, greedy, taken, free]) fails :in_use("open", "core")

  // The second entry both repeats the key and claims one that is in use.
  expect menu.register("rival", [entry("open", "door"), greedy]) fails :repeated_key("open")
}

test "a key that is in use names its strongest contender, even if that isn't the winner" {
  var menu = three_deep()
  _ = menu.register("fallback", [entry("save", "box", -1)])
  _ = menu.suspend("seasonal")
  expect menu.register("vault", [exclusive("save", "safe")]) fails :in_use("save", "seasonal")
}

test "a suspended owner keeps its claims, and still stands in the way of others'" {
  var menu = three_deep()
  _ = menu.register("vault", [exclusive("lock", "padlock")])
  expect menu.suspend("vault") == ["lock"] and menu.suspend("core") == ["open"]
  expect menu.register("rival", [entry("lock", "key")]) fails :claimed("lock", "vault")
  expect menu.register("rival", [exclusive("open", "door")]) fails :in_use("open", "core")
  expect menu.resume("vault") == ["lock"]
}

test "withdrawing an owner frees its claims, but doesn't revive a refused bundle" {
  var menu = Menu.new()
  _ = menu.register("vault", [exclusive("lock", "padlock")])
  expect menu.register("rival", [entry("lock", "key")]) fails :claimed("lock", "vault")
  expect menu.withdraw("vault") == ["lock"] and menu.get("lock") is none
  expect menu.register("rival", [exclusive("lock", "key")]) == ["lock"]
}

test "a copy of a registry changes apart from the original" {
  var original = Menu.new()
  _ = original.register("core", [entry("save", "disk")])
  _ = original.register("git", [entry("save", "tick")])
  var copied = copy original
  expect copied.withdraw("git") == ["save"]
  expect copied.register("vault", [exclusive("lock", "padlock")]) == ["lock"]
  expect original.get("save") == "tick" and original.owners() == ["core", "git"]
  expect original.register("spy", [entry("lock", "key")]) == ["lock"]
  expect copied.get("lock") == "padlock"
}

test "the empty text is an owner, a key and a value like any other" {
  var menu = Menu.new()
  expect menu.register("", [exclusive("", "")]) == [""]
  expect menu.get("") is some("")
  expect menu.register("spy", [entry("", "key")]) fails :claimed("", "")
  expect menu.suspend_all([""]) == [""]
  expect menu.get("") is none
}

test "owners are listed earliest first, even if they're suspended or have empty bundles" {
  var menu = three_deep()
  _ = menu.register("idle", [])
  _ = menu.suspend("theme")
  expect menu.owners() == ["core", "theme", "seasonal", "idle"]
  _ = menu.withdraw("core")
  _ = menu.register("core", [])
  expect menu.owners() == ["theme", "seasonal", "idle", "core"]
}

test "a bundle reads back as it was accepted, whether it's winning, hidden or suspended" {
  var menu = three_deep()
  bundle = [exclusive("lock", "padlock"), entry("save", "safe", -1), entry("open", "door")].list()
  _ = menu.register("vault", bundle)
  expect menu.bundle("vault") == bundle
  _ = menu.suspend("vault")
  expect menu.bundle("vault") == bundle
  _ = menu.withdraw("vault")
  expect menu.bundle("vault") is none
}

fn message(refusal: Refusal<Text, Text>) -> Text { "{refusal}" }

test "a failure explains itself" {
  expect message(:already_registered) == "the owner is already registered"
  expect message(:repeated_key("save")) == "the bundle has more than one entry for save"
  expect message(:claimed("lock", "vault")) == "vault has claimed lock as exclusive"
  expect message(:in_use("save", "core"))
    == "save can't be claimed as exclusive, since core offers it"
  expect "{UnknownOwner {}}" == "the owner isn't registered"
}

test "a value of none hides the others, and differs from having no value" {
  var shortcuts = Registry<Text, Text, Char?>.new()
  expect shortcuts.register("unbinder", [Entry { key: "save", value: none, priority: 1 }])
    == ["save"]
  expect shortcuts.register("core", [Entry { key: "save", value: 's' }]) == []
  expect shortcuts.get("save") is some(none)
}
