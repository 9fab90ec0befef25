// Values that can't be copied. They're moved into a call, so one that fails has nowhere to leave
// them.
import withdrawable { Entry, Registry, UnknownOwner }

port Handles {
  close(id: Int)
}

type FakeHandles { closed: List<Int> = [] }

FakeHandles is Handles {
  fn close(edit self, id: Int) { @closed.push(id) }
}

with Handles = FakeHandles {}

// A Command can be compared, but its Handle keeps it from being copied.
unique type Handle { id: Int } cleanup Handles.close(id)
type Command { handle: Handle }

Command is Equal {
  fn equals(self, other: Command) -> Bool { @handle.id == other.handle.id }
}

type Commands = Registry<Text, Text, Command>

fn offer(key: Str, id: Int, is_exclusive: Bool = false) -> Entry<Text, Command> {
  Entry { key, value: Command { handle: Handle { id } }, is_exclusive }
}

test "every call but hidden and bundle works for values that can't be copied" {
  var commands = Commands.new()
  expect commands.register("core", [offer("save", 1)]) == ["save"]
  expect commands.get("save")?.handle.id == 1 and commands.winner("save")?.owner == "core"
  expect commands.visible_keys().keys() == ["save"] and commands.status("core") == :active
  expect commands.owners() == ["core"]
  expect commands.suspend("core") == ["save"] and commands.resume("core") == ["save"]
  expect commands.suspend_all(["core"]) == ["save"] and commands.resume_all(["core"]) == ["save"]
  expect commands.replace("core", [offer("save", 2)]) == ["save"]
  expect commands.withdraw("core") == ["save"]
}

test "a value that can't be copied is still compared with the one from before a safe mode" {
  var commands = Registry<Int, Text, Command>.new()
  for owner, id in [1, 2, 1] { _ = commands.register(owner, [offer("save", id)]) }
  expect commands.suspend_all([2, 1]) == [] and commands.resume_all([1, 2]) == []
}

fn with_claim() -> Commands {
  var commands = Commands.new()
  _ = commands.register("core", [offer("x", 1, is_exclusive: true)])
  commands
}

test "a refused bundle's handles are each closed once, even those that didn't clash" {
  var commands = with_claim()
  expect commands.register("spy", [offer("d", 2), offer("x", 3)]) fails :claimed("x", "core")
  expect Handles.closed.sorted() == [2, 3]
  expect commands.owners() == ["core"] and commands.get("x")?.handle.id == 1
}

test "a refused replacement closes the new bundle's handles, and not the old one's" {
  var commands = with_claim()
  _ = commands.register("spy", [offer("d", 2)])
  expect commands.replace("spy", [offer("d", 3), offer("x", 4)]) fails :claimed("x", "core")
  expect Handles.closed.sorted() == [3, 4]
  expect commands.get("x")?.handle.id == 1 and commands.get("d")?.handle.id == 2
}

test "every other way to fail uses up the offered values too" {
  var commands = with_claim()
  _ = commands.register("git", [offer("d", 2)])
  expect commands.register("core", [offer("e", 3)]) fails :already_registered
  expect commands.register("spy", [offer("e", 4), offer("e", 5)]) fails :repeated_key("e")
  expect commands.replace("core", [offer("d", 6, is_exclusive: true)]) fails :in_use("d", "git")
  expect commands.replace("spy", [offer("e", 7)]) fails UnknownOwner {}
  expect Handles.closed.sorted() == [3, 4, 5, 6, 7]
  expect commands.get("x")?.handle.id == 1 and commands.get("d")?.handle.id == 2
}

test "a handle is closed once, when its entry is replaced or withdrawn, or the registry is dropped" {
  {
    var commands = Commands.new()
    _ = commands.register("core", [offer("save", 1), offer("open", 2)])
    _ = commands.register("git", [offer("save", 3)])
    _ = commands.suspend_all(["core", "git"])
    _ = commands.resume_all(["core", "git"])
    expect Handles.closed == []
    expect commands.replace("core", [offer("save", 4)]) == ["open"]
    expect Handles.closed.sorted() == [1, 2]
    expect commands.withdraw("git") == ["save"]
    expect Handles.closed.sorted() == [1, 2, 3]
    expect commands.get("save")?.handle.id == 4
  }

  expect Handles.closed.sorted() == [1, 2, 3, 4]
}
