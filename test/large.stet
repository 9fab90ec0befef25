// Runs every call on large registries: many keys, one huge bundle, a deep stack, and many owners.
import withdrawable { Entry, Registry }
import ../support/checks { insist }

// Every owner offers its own number for every key, and all the priorities tie.
fn exercise(owner_count: Size, key_count: Size) {
  started = Clock.monotonic()
  var registry = Registry<Int, Text, Int>.new()
  keys = List.filled_by(key_count, number => "command.{number}")
  for owner in 0..owner_count {
    changed = registry.register(owner, keys.map(key => Entry<Text, Int> { key, value: owner }))
    insist(changed == keys, "the latest owner takes every key")
  }

  latest = owner_count - 1
  insist(keys.all(key => registry.hidden(key).size == latest), "all the others are hidden")
  insist(registry.visible_keys().keys() == keys, "every key is visible, in the bundles' order")

  for owner in 0..owner_count {
    saved = registry.bundle(owner) else panic("every owner is registered")
    expected = if owner == latest { key_count } else { 0 }
    insist(registry.replace(owner, saved).is_empty(), "reloading a bundle changes nothing")
    insist(registry.replace(owner, []).size == expected, "only the winner's keys are missed")
    insist(registry.replace(owner, saved).size == expected, "an owner goes back to its place")
  }

  for owner in reverse 0..owner_count {
    insist(registry.suspend(owner) == keys, "suspending the winner changes every key")
  }

  insist(registry.visible_keys().is_empty(), "no key is visible while everyone is suspended")
  for owner in 0..owner_count {
    insist(registry.resume(owner) == keys, "resuming a later owner changes every key")
  }

  owners = registry.owners()
  insist(registry.suspend_all(owners.reversed()) == keys, "a safe mode reports each key once")
  insist(registry.resume_all(owners) == keys, "leaving a safe mode reports each key once")

  for owner in 0..latest {
    insist(registry.withdraw(owner).is_empty(), "withdrawing a hidden owner changes nothing")
  }

  insist(keys.all(key => registry.get(key) == latest), "the latest owner still wins")
  insist(registry.withdraw(latest) == keys, "withdrawing the last owner changes every key")
  Console.print("owners {owner_count}, keys {key_count}: {Clock.monotonic() - started}")
}

// Each owner has a key of its own. This would take hours if a change visited the other owners.
fn come_and_go(owner_count: Size) {
  started = Clock.monotonic()
  var registry = Registry<Int, Text, Int>.new()
  for owner in 0..owner_count {
    _ = registry.register(owner, [Entry { key: "{owner}", value: 0 }])
  }

  owners = List.filled_by(owner_count, owner => owner)
  leavers = owners.filter(owner => owner % 2 == 1)
  for owner in leavers {
    _ = registry.withdraw(owner)
    _ = registry.register(owner, [Entry { key: "{owner}", value: 0 }])
  }

  expected = (owners.filter(owner => owner % 2 == 0) + leavers).map(owner => "{owner}")
  insist(registry.visible_keys().keys() == expected, "those that registered again come last")
  insist(registry.suspend_all(registry.owners()) == expected, "a safe mode joins every key")
  for owner in owners {
    insist(registry.resume_all([owner]) == ["{owner}"], "a short list changes only its own keys")
  }

  Console.print("owners {owner_count}, each with its own key: {Clock.monotonic() - started}")
}

// Each owner in turn ties with the first and the last on one key, and then drops it. This would
// take hours if breaking a tie visited the owners in between.
fn tie_from_afar(owner_count: Size) {
  started = Clock.monotonic()
  var registry = Registry<Int, Text, Int>.new()
  for owner in 0..owner_count { _ = registry.register(owner, []) }

  latest = owner_count - 1
  for owner in [latest, 0] {
    _ = registry.replace(owner, [Entry { key: "save", value: owner }])
  }

  for owner in 1..latest {
    _ = registry.replace(owner, [Entry { key: "save", value: owner }])
    insist(registry.hidden("save").map(it => it.owner) == [owner, 0], "it lands between the two")
    insist(registry.bundle(owner)?.size == 1, "its bundle reads back")
    _ = registry.replace(owner, [])
  }

  insist(registry.owners() == List.filled_by(owner_count, owner => owner), "no owner has moved")
  Console.print("owners {owner_count}, each replaced twice: {Clock.monotonic() - started}")
}

fn main() {
  exercise(100, 10_000)
  exercise(1, 1_000_000)
  exercise(10_000, 1)
  come_and_go(1_000_000)
  tie_from_afar(1_000_000)
}
