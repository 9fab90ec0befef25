// Worked examples, which see the package as its users do.
import withdrawable { Contender, Entry, Refusal, Registry, UnknownOwner }

type Icons = Registry<Text, Text, Text>

fn entry(key: Str, value: Str, priority: Int = 0) -> Entry<Text, Text> {
  Entry { key, value, priority }
}

test "a key that nobody offers shows nothing" {
  icons = Icons.new()
  expect icons.get("save") is none and icons.winner("save") is none
}

test "the highest priority wins, whenever it was registered" {
  var icons = Icons.new()
  expect icons.register("core", [entry("save", "disk")]) == ["save"]
  expect icons.register("theme", [entry("save", "cloud", Int.max_value())]) == ["save"]
  expect icons.register("fallback", [entry("save", "box", Int.min_value())]) == []
  expect icons.get("save") == "cloud" and icons.winner("save")?.owner == "theme"
}

test "the latest registration breaks a tie" {
  var icons = Icons.new()
  _ = icons.register("core", [entry("save", "disk", 5)])
  expect icons.register("theme", [entry("save", "cloud", 5)]) == ["save"]
  expect icons.get("save") == "cloud"
}

test "changed keys come in the bundle's order, without those that lost" {
  var icons = Icons.new()
  _ = icons.register("core", [entry("cut", "scissors"), entry("open", "folder", 9)])
  bundle = [entry("save", "cloud"), entry("open", "door"), entry("cut", "knife")].list()
  expect icons.register("theme", bundle) == ["save", "cut"]
}

test "a new winner with an equal value isn't a change" {
  var icons = Icons.new()
  _ = icons.register("core", [entry("save", "disk")])
  expect icons.register("theme", [entry("save", "disk", 1)]) == []
  expect icons.winner("save")?.owner == "theme"
}

test "a Map with the same entries in another order isn't a change, but is the one that's shown" {
  var shortcuts = Registry<Text, Text, Map<Text, Int>>.new()
  forward = Map<Text, Int>.of_pairs([("a", 1), ("b", 2)])
  backward = Map<Text, Int>.of_pairs([("b", 2), ("a", 1)])
  _ = shortcuts.register("core", [Entry { key: "keys", value: forward }])
  expect shortcuts.register("theme", [Entry { key: "keys", value: backward }]) == []
  expect shortcuts.get("keys")?.keys() == ["b", "a"]
  expect shortcuts.withdraw("theme") == []
  expect shortcuts.get("keys")?.keys() == ["a", "b"]
}

test "an owner has one bundle, even if that is empty" {
  var icons = Icons.new()
  expect icons.register("core", []) == []
  expect icons.register("core", [entry("save", "disk")]) fails :already_registered
  expect icons.get("save") is none
}

test "a bundle that names a key twice is refused whole" {
  var icons = Icons.new()
  bundle = [entry("open", "folder"), entry("save", "disk"), entry("save", "cloud", 1)].list()
  expect icons.register("core", bundle) fails :repeated_key("save")
  expect icons.get("open") is none
  expect icons.register("core", [entry("open", "folder")]) == ["open"]
}

// Three owners tie on "save", so they rank "seasonal", "theme", "core".
fn three_deep() -> Icons {
  var icons = Icons.new()
  _ = icons.register("core", [entry("save", "disk"), entry("open", "folder")])
  _ = icons.register("theme", [entry("save", "cloud")])
  _ = icons.register("seasonal", [entry("save", "pumpkin")])
  icons
}

test "withdrawing the winner reveals the next in line" {
  var icons = three_deep()
  expect icons.withdraw("seasonal") == ["save"] and icons.get("save") == "cloud"
  expect icons.withdraw("theme") == ["save"] and icons.get("save") == "disk"
  expect icons.withdraw("core") == ["save", "open"] and icons.get("save") is none
}

test "a value that was withdrawn while hidden never comes back" {
  var icons = three_deep()
  expect icons.withdraw("theme") == [] and icons.get("save") == "pumpkin"
  expect icons.withdraw("seasonal") == ["save"] and icons.get("save") == "disk"
}

test "revealing an equal value isn't a change" {
  var icons = three_deep()
  _ = icons.register("copycat", [entry("save", "pumpkin")])
  expect icons.withdraw("copycat") == []
}

test "an owner that registers again is the latest" {
  var icons = three_deep()
  _ = icons.withdraw("core")
  expect icons.register("core", [entry("save", "tape")]) == ["save"]
  expect icons.get("save") == "tape" and icons.get("open") is none
}

test "only a registered owner can be withdrawn, suspended or resumed" {
  var icons = three_deep()
  _ = icons.withdraw("theme")
  owner = each("stranger", "theme")
  expect icons.status(owner) is none
  expect icons.withdraw(owner) fails UnknownOwner {}
  expect icons.suspend(owner) fails UnknownOwner {}
  expect icons.resume(owner) fails UnknownOwner {}
}

test "a suspended owner's values are hidden until it's resumed" {
  var icons = three_deep()
  expect icons.suspend("seasonal") == ["save"] and icons.get("save") == "cloud"
  expect icons.suspend("core") == ["open"] and icons.get("open") is none
  expect icons.status("core") == :suspended and icons.status("theme") == :active
  expect icons.resume("core") == ["open"] and icons.get("open") == "folder"
  expect icons.resume("seasonal") == ["save"] and icons.get("save") == "pumpkin"
}

test "resuming isn't a new registration" {
  var icons = three_deep()
  _ = icons.suspend("seasonal")
  _ = icons.register("newcomer", [entry("save", "star")])
  expect icons.resume("seasonal") == [] and icons.get("save") == "star"
  expect icons.withdraw("newcomer") == ["save"] and icons.get("save") == "pumpkin"
}

test "suspensions aren't counted" {
  var icons = three_deep()
  expect icons.resume("seasonal") == []
  expect icons.suspend("seasonal") == ["save"]
  expect icons.suspend("seasonal") == []
  expect icons.resume("seasonal") == ["save"]
}

test "a suspended owner is still registered, and can be withdrawn" {
  var icons = three_deep()
  _ = icons.suspend("seasonal")
  expect icons.register("seasonal", []) fails :already_registered
  expect icons.withdraw("seasonal") == [] and icons.get("save") == "cloud"
  expect icons.register("seasonal", [entry("save", "snow")]) == ["save"]
}

test "a withdrawn owner's bundle goes back only by registering, as the latest and active" {
  var icons = Icons.new()
  _ = icons.register("git", [entry("save", "tick"), entry("log", "tree")])
  _ = icons.register("theme", [entry("save", "cloud")])
  _ = icons.suspend("git")
  saved = icons.bundle("git") else panic("git is registered")
  expect icons.withdraw("git") == []
  expect icons.replace("git", saved) fails UnknownOwner {}
  expect icons.suspend_all(["theme", "git"]) fails UnknownOwner {}
  expect icons.status("theme") == :active
  expect icons.register("git", saved) == ["save", "log"]
  expect icons.status("git") == :active and icons.get("save") == "tick"
  expect icons.owners() == ["theme", "git"]
}

test "the few that stay when a crowd leaves keep their places and their statuses" {
  var icons = Icons.new()
  crowd = List.filled_by(20, number => "o{number}")
  for owner in crowd { _ = icons.register(owner, [entry("save", owner)]) }
  _ = icons.suspend("o19")
  for owner in crowd {
    if owner is "o3" | "o11" | "o19" { continue }
    changed: List<Text> = if owner == "o18" { ["save"] } else { [] }
    expect icons.withdraw(owner) == changed
  }

  expect icons.get("save") == "o11"
  expect icons.hidden("save").map(contender => contender.owner) == ["o19", "o3"]
  expect icons.resume("o19") == ["save"] and icons.get("save") == "o19"
}

test "hidden contenders are listed in the order that they would be revealed" {
  var icons = three_deep()
  _ = icons.register("fallback", [entry("save", "box", -1)])
  expect icons.hidden("save").map(contender => contender.owner) == ["theme", "core", "fallback"]
  expect icons.hidden("open") == [] and icons.hidden("print") == []
}

test "suspended contenders are listed as hidden, in their places" {
  var icons = three_deep()
  _ = icons.suspend("seasonal")
  expect icons.hidden("save") == [
    Contender { owner: "seasonal", value: "pumpkin", priority: 0, is_suspended: true },
    Contender { owner: "core", value: "disk", priority: 0 },
  ]
}

test "a key isn't visible while all of its contenders are suspended" {
  var icons = three_deep()
  expect icons.visible_keys() == Set<Text>.of(["open", "save"])
  _ = icons.suspend("core")
  expect icons.visible_keys() == Set<Text>.of(["save"])
  expect icons.hidden("open").map(contender => contender.value) == ["folder"]
}

fn exclusive(key: Str, value: Str) -> Entry<Text, Text> { Entry { key, value, is_exclusive: true } }

test "a bundle that offers a claimed key is refused whole, whatever its priority" {
  var icons = three_deep()
  expect icons.register("vault", [exclusive("lock", "padlock")]) == ["lock"]
  rival = each(entry("lock", "key", 99), entry("lock", "key", -99), exclusive("lock", "key"))
  expect icons.register("rival", [entry("save", "star"), rival]) fails :claimed("lock", "vault")
  expect icons.get("save") == "pumpkin" and icons.status("rival") is none
  expect icons.get("lock") == "padlock" and icons.hidden("lock") == []
}

test "a key that others offer can't be claimed" {
  var icons = three_deep()
  expect icons.register("vault", [exclusive("save", "safe")]) fails :in_use("save", "seasonal")
  expect icons.get("save") == "pumpkin"
}

test "a bundle with several faults is refused for the first" {
  var icons = three_deep()
  _ = icons.register("vault", [exclusive("lock", "padlock")])
  free = entry("print", "page")
  taken = entry("lock", "key")
  greedy = exclusive("open", "door")
  expect icons.register("core", [free, free, taken]) fails :already_registered
  expect icons.register("rival", [free, free, taken]) fails :repeated_key("print")
  expect icons.register("rival", [free, taken, free, greedy]) fails :claimed("lock", "vault")
  expect icons.register("rival", [free, greedy, taken, free]) fails :in_use("open", "core")

  // The second entry both repeats the key and claims one that is in use.
  expect icons.register("rival", [entry("open", "door"), greedy]) fails :repeated_key("open")
}

test "a key that is in use names its strongest contender, even if that isn't the winner" {
  var icons = three_deep()
  _ = icons.register("fallback", [entry("save", "box", -1)])
  _ = icons.suspend("seasonal")
  expect icons.register("vault", [exclusive("save", "safe")]) fails :in_use("save", "seasonal")
}

test "a suspended owner keeps its claims, and still stands in the way of others'" {
  var icons = three_deep()
  _ = icons.register("vault", [exclusive("lock", "padlock")])
  expect icons.suspend("vault") == ["lock"] and icons.suspend("core") == ["open"]
  expect icons.register("rival", [entry("lock", "key")]) fails :claimed("lock", "vault")
  expect icons.register("rival", [exclusive("open", "door")]) fails :in_use("open", "core")
  expect icons.resume("vault") == ["lock"]
}

test "withdrawing an owner frees its claims, but doesn't revive a refused bundle" {
  var icons = Icons.new()
  _ = icons.register("vault", [exclusive("lock", "padlock")])
  expect icons.register("rival", [entry("lock", "key")]) fails :claimed("lock", "vault")
  expect icons.withdraw("vault") == ["lock"] and icons.get("lock") is none
  expect icons.register("rival", [exclusive("lock", "key")]) == ["lock"]
}

test "a copy of a registry changes apart from the original" {
  var original = Icons.new()
  _ = original.register("core", [entry("save", "disk")])
  _ = original.register("git", [entry("save", "tick")])
  var copied = copy original
  expect copied.withdraw("git") == ["save"]
  expect copied.register("vault", [exclusive("lock", "padlock")]) == ["lock"]
  expect original.get("save") == "tick" and original.owners() == ["core", "git"]
  expect original.register("spy", [entry("lock", "key")]) == ["lock"]
  expect copied.get("lock") == "padlock"
}

test "the empty text is an owner, a key and a value like any other" {
  var icons = Icons.new()
  expect icons.register("", [exclusive("", "")]) == [""]
  expect icons.get("") is some("")
  expect icons.register("spy", [entry("", "key")]) fails :claimed("", "")
  expect icons.suspend_all([""]) == [""]
  expect icons.get("") is none
}

test "owners are listed earliest first, even if they're suspended or have empty bundles" {
  var icons = three_deep()
  _ = icons.register("idle", [])
  _ = icons.suspend("theme")
  expect icons.owners() == ["core", "theme", "seasonal", "idle"]
  _ = icons.withdraw("core")
  _ = icons.register("core", [])
  expect icons.owners() == ["theme", "seasonal", "idle", "core"]
}

test "a bundle reads back as it was accepted, whether it's winning, hidden or suspended" {
  var icons = three_deep()
  bundle = [exclusive("lock", "padlock"), entry("save", "safe", -1), entry("open", "door")].list()
  _ = icons.register("vault", bundle)
  expect icons.bundle("vault") == bundle
  _ = icons.suspend("vault")
  expect icons.bundle("vault") == bundle
  _ = icons.withdraw("vault")
  expect icons.bundle("vault") is none
}

fn message(refusal: Refusal<Text, Text>) -> Text { "{refusal}" }

test "a failure explains itself" {
  expect message(:already_registered) == "the owner is already registered"
  expect message(:repeated_key("save")) == "the bundle has more than one entry for save"
  expect message(:claimed("lock", "vault")) == "vault has claimed lock as exclusive"
  expect message(:in_use("save", "core"))
    == "save can't be claimed as exclusive, since core offers it"
  expect "{UnknownOwner {}}" == "the owner isn't registered"
}

test "a NaN counts as changed when its winner changes, and only then" {
  var gains = Registry<Text, Text, F64>.new()
  not_a_number = Entry<Text, F64> { key: "gain", value: 0.0 / 0.0 }
  expect gains.register("core", [not_a_number]) == ["gain"]
  expect gains.register("mixer", [not_a_number]) == ["gain"]
  expect gains.withdraw("core") == []
}

test "a value of none hides the others, and differs from having no value" {
  var shortcuts = Registry<Text, Text, Char?>.new()
  expect shortcuts.register("unbinder", [Entry { key: "save", value: none, priority: 1 }])
    == ["save"]
  expect shortcuts.register("core", [Entry { key: "save", value: 's' }]) == []
  expect shortcuts.get("save") is some(none)
}

// A Command can be compared, but its Handle keeps it from being copied.
unique type Handle {}
type Command { name: Text, handle: Handle }

Command is Equal {
  fn equals(self, other: Command) -> Bool { @name == other.name }
}

test "every call but hidden and bundle works for values that can't be copied" {
  var commands = Registry<Text, Text, Command>.new()
  value = Command { name: "disk", handle: Handle {} }
  expect commands.register("core", [Entry { key: "save", value }]) == ["save"]
  expect commands.get("save")?.name == "disk" and commands.winner("save")?.owner == "core"
  expect commands.visible_keys().keys() == ["save"] and commands.status("core") == :active
  expect commands.owners() == ["core"]
  expect commands.suspend("core") == ["save"] and commands.resume("core") == ["save"]
  expect commands.suspend_all(["core"]) == ["save"] and commands.resume_all(["core"]) == ["save"]
  upgrade = Command { name: "cloud", handle: Handle {} }
  expect commands.replace("core", [Entry { key: "save", value: upgrade }]) == ["save"]
  expect commands.withdraw("core") == ["save"]
}

test "a value that can't be copied is still compared with the one from before a safe mode" {
  var commands = Registry<Int, Text, Command>.new()
  for owner, name in ["disk", "cloud", "disk"] {
    _ = commands.register(owner, [
      Entry { key: "save", value: Command { name, handle: Handle {} } },
    ])
  }

  expect commands.suspend_all([2, 1]) == [] and commands.resume_all([1, 2]) == []
}
