// A hundred owners visit each of 10,000 lasting keys in turn. There are never more than 10,100
// entries, which take about 5 MB. test/memory.sh releases this and runs it.
import unix { Process }
import withdrawable { Entry, Registry }
import ./checks { insist }

type Menu = Registry<Text, Text, Text>

const memory_limit = 10_000_000

fn visit_and_withdraw(edit menu: Menu, keys: [Text], visitors: [Text]) {
  for key in keys {
    for owner in visitors { _ = menu.register(owner, [Entry { key, value: owner }]) }
    for owner in visitors { _ = menu.withdraw(owner) }
  }

  insist(menu.owners() == ["core"], "core is the only owner")
  insist(keys.all(key => shows(menu, key, "core", 0)), "each key shows core's value alone")
}

fn move_by_replacing(edit menu: Menu, keys: [Text], visitors: [Text]) {
  for owner in visitors { _ = menu.register(owner, []) }
  for key in keys {
    for owner in visitors { _ = menu.replace(owner, [Entry { key, value: owner }]) }
  }

  insist(shows(menu, "k9999", "o99", 100), "the last key has all the visitors")
  insist(shows(menu, "k0", "core", 0), "the first key shows core's value alone")
}

fn shows(menu: Menu, key: Str, value: Str, hidden_count: Int) -> Bool {
  menu.get(key) == value and menu.hidden(key).size == hidden_count
}

fn main() {
  keys = List.filled_by(10_000, number => "k{number}")
  visitors = List.filled_by(100, number => "o{number}")
  var menu = Menu.new()
  _ = menu.register("core", keys.map(key => Entry<Text, Text> { key, value: "core" }))
  match Env.args() {
    ["withdraw"] => visit_and_withdraw(edit menu, keys, visitors)
    ["replace"] => move_by_replacing(edit menu, keys, visitors)
    else => panic("say withdraw or replace")
  }

  :ok(_, _, peak) = Process.resource_usage() else panic("the system reports the peak")
  Console.print("peak: {peak.with_commas()} bytes")
  insist(peak < memory_limit, "the peak stays under 10 MB")
}
