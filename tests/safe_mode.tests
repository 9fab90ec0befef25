// Worked examples of suspending or resuming several owners in one call.
import withdrawable { UnknownOwner }
import ./helpers { Menu, entries, entry, exclusive, hidden_owners, listed }

fn editor() -> Menu {
  var menu = Menu.new()
  _ = menu.register("core", entries(["open", "save"], "core"))
  _ = menu.register("git", entries(["save", "commit"], "git"))
  _ = menu.register("theme", entries(["icon", "save"], "theme"))
  menu
}

test "the owners' changed keys are joined, and each comes once" {
  var menu = editor()
  expect menu.suspend_all(["theme", "git"]) == ["icon", "save", "commit"]
  expect listed(menu) == ["open", "save"] and menu.get("save") == "core"
  expect hidden_owners(menu, "save") == ["theme", "git"]
  expect menu.resume_all(["git", "theme"]) == ["save", "commit", "icon"]
  expect listed(menu) == ["open", "save", "commit", "icon"] and menu.get("save") == "theme"
}

test "a key stands with the first owner that changes it, and not the first that offers it" {
  var menu = editor()
  expect menu.suspend_all(["git", "theme"]) == ["commit", "icon", "save"]
  expect menu.resume_all(["theme", "git"]) == ["icon", "save", "commit"]
  expect menu.get("save") == "theme" and hidden_owners(menu, "save") == ["git", "core"]
}

test "an unknown owner fails the call, and the owners before it are left alone" {
  var menu = editor()
  expect menu.suspend_all(["git", "ghost"]) fails UnknownOwner {}
  expect menu.status("git") == :active and menu.get("commit") == "git"
  _ = menu.suspend("git")
  expect menu.resume_all(["git", "ghost"]) fails UnknownOwner {}
  expect menu.status("git") == :suspended
}

test "the list may be empty, repeat an owner, or name one that already has the status" {
  var menu = editor()
  expect menu.suspend_all([]) == [] and menu.resume_all([]) == []
  _ = menu.suspend("theme")
  expect menu.suspend_all(["theme", "git", "git"]) == ["save", "commit"]
  expect menu.resume_all(["core", "git", "git"]) == ["save", "commit"]
  expect menu.status("theme") == :suspended and menu.get("save") == "git"
}

test "every owner can be suspended at once" {
  var menu = editor()
  expect menu.suspend_all(menu.owners()) == ["open", "commit", "icon", "save"]
  expect listed(menu) == [] and menu.owners() == ["core", "git", "theme"]
  expect menu.resume_all(["theme", "git", "core"]) == ["icon", "save", "commit", "open"]
  expect listed(menu) == ["open", "save", "commit", "icon"]
}

test "owners that are suspended together keep their claims, and can be upgraded" {
  var menu = editor()
  encrypt = exclusive("encrypt", "vault")
  _ = menu.register("vault", [encrypt])
  _ = menu.register("idle", [])
  expect menu.suspend_all(["idle", "vault"]) == ["encrypt"] and menu.status("idle") == :suspended
  expect menu.register("spy", entries(["encrypt"], "spy")) fails :claimed("encrypt", "vault")
  expect menu.replace("vault", [entry("sign", "vault"), encrypt]) == []
  expect menu.resume_all(["vault", "idle"]) == ["sign", "encrypt"]
}

test "a key that one owner changes and the next changes back isn't reported" {
  // The theme may have nothing else, so that none of its keys is reported.
  own: List<Text> = each(["icon"], [])
  var menu = Menu.new()
  _ = menu.register("core", [entry("save", "disk")])
  _ = menu.register("git", [entry("save", "commit"), entry("log", "tree")])
  _ = menu.register("theme", own.map(key => entry(key, "disk")) + [entry("save", "disk")])
  expect menu.suspend_all(["theme", "git"]) == own + ["log"] and menu.get("save") == "disk"
  expect menu.resume_all(["git", "theme"]) == ["log"] + own and menu.get("save") == "disk"

  // If it then changes a third time, it stands where it first changed.
  expect menu.suspend_all(["theme", "git", "core"]) == own + ["save", "log"]
}
