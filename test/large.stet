// Runs every call on large registries: many keys, one huge bundle, a deep stack, and many owners.
import withdrawable { Entry, Registry }

// Every owner offers its own number for every key, and all the priorities tie.
fn exercise(owner_count: Size, key_count: Size) {
  started = Clock.monotonic()
  var registry = Registry<Int, Text, Int>.new()
  keys = List.filled_by(key_count, number => "command.{number}")
  for owner in 0..owner_count {
    changed = registry.register(owner, keys.map(key => Entry<Text, Int> { key, value: owner }))
    insist(changed == keys, "the latest owner takes every key")
  }

  latest = owner_count - 1
  insist(keys.all(key => registry.hidden(key).size == latest), "all the others are hidden")
  insist(registry.visible_keys().keys() == keys, "every key is visible, in the bundles' order")

  for owner in reverse 0..owner_count {
    insist(registry.suspend(owner) == keys, "suspending the winner changes every key")
  }

  insist(registry.visible_keys().is_empty(), "no key is visible while everyone is suspended")
  for owner in 0..owner_count {
    insist(registry.resume(owner) == keys, "resuming a later owner changes every key")
  }

  for owner in 0..latest {
    insist(registry.withdraw(owner).is_empty(), "withdrawing a hidden owner changes nothing")
  }

  insist(keys.all(key => registry.get(key) == latest), "the latest owner still wins")
  insist(registry.withdraw(latest) == keys, "withdrawing the last owner changes every key")
  Console.print("owners {owner_count}, keys {key_count}: {Clock.monotonic() - started}")
}

// Each owner has a key of its own. This would take hours if a change visited the other owners.
fn come_and_go(owner_count: Size) {
  started = Clock.monotonic()
  var registry = Registry<Int, Text, Int>.new()
  for owner in 0..owner_count {
    _ = registry.register(owner, [Entry { key: "{owner}", value: 0 }])
  }

  owners = List.filled_by(owner_count, owner => owner)
  leavers = owners.filter(owner => owner % 2 == 1)
  for owner in leavers {
    _ = registry.withdraw(owner)
    _ = registry.register(owner, [Entry { key: "{owner}", value: 0 }])
  }

  expected = (owners.filter(owner => owner % 2 == 0) + leavers).map(owner => "{owner}")
  insist(registry.visible_keys().keys() == expected, "those that registered again come last")
  Console.print("owners {owner_count}, each with its own key: {Clock.monotonic() - started}")
}

fn insist(holds: Bool, rule: Str) {
  if not holds { panic("expected that {rule}") }
}

fn main() {
  exercise(100, 10_000)
  exercise(1, 1_000_000)
  exercise(10_000, 1)
  come_and_go(1_000_000)
}
