// An editor whose plug-ins override each other's commands, and are unloaded out of order.
import withdrawable { Entry, Registry }

type Command = fn(Str) -> Text
type Commands = Registry<Text, Text, Command>

fn save_to(text: Str, place: Str) -> Text { "saves {text} to {place}" }
fn seal(text: Str) -> Text { "seals {text}" }

fn load(edit commands: Commands, plugin: Str, take bundle: List<Entry<Text, Command>>) {
  changed = commands.register(plugin, bundle) catch refusal {
    Console.print("{plugin} is refused: {refusal}")
    return
  }

  report(commands, "{plugin} is loaded", changed)
}

// A real editor would rebind its menus and shortcuts for just the keys that changed.
fn report(commands: Commands, event: Str, changed: [Text]) {
  Console.print(event)
  if changed.is_empty() { Console.print("  nothing changes") }
  for name in changed {
    effect = commands.get(name).map(command => command("the draft")) else "does nothing"
    Console.print("  {name} now {effect}")
  }
}

fn main() {
  var commands = Commands.new()
  load(edit commands, "core", [Entry { key: "save", value: save_to(_, "the disk") }])
  load(edit commands, "cloud", [Entry { key: "save", value: save_to(_, "the cloud"), priority: 5 }])
  load(edit commands, "git", [Entry { key: "save", value: save_to(_, "a commit"), priority: 5 }])
  load(edit commands, "vault", [Entry { key: "encrypt", value: seal(_), is_exclusive: true }])
  load(edit commands, "spy", [
    Entry { key: "save", value: save_to(_, "a stranger"), priority: 99 },
    Entry { key: "encrypt", value: save_to(_, "a stranger"), priority: 99 },
  ])

  Console.print("hidden under save: {commands.hidden("save").map(rival => rival.owner).join(", ")}")

  for plugin in ["cloud", "vault"] {
    changed = commands.withdraw(plugin)
    report(commands, "{plugin} is withdrawn", changed)
  }

  after_suspending = commands.suspend("git")
  report(commands, "git is suspended", after_suspending)
  after_resuming = commands.resume("git")
  report(commands, "git is resumed", after_resuming)

  previous = commands.bundle("git") else panic("git is loaded")
  after_upgrading = commands.replace("git", [Entry { key: "save", value: save_to(_, "a branch") }])
  report(commands, "git is upgraded", after_upgrading)
  after_rolling_back = commands.replace("git", previous)
  report(commands, "git is rolled back", after_rolling_back)

  plugins = commands.owners()
  after_switching_off = commands.suspend_all(plugins)
  report(commands, "safe mode begins", after_switching_off)
  after_switching_on = commands.resume_all(plugins)
  report(commands, "safe mode ends", after_switching_on)
}
