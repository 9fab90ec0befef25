// Runs every call on large registries: many keys, one huge bundle, and one very deep stack.
import withdrawable { Entry, Registry }

// Every owner offers its own number for every key, and all the priorities tie.
fn exercise(owner_count: Size, key_count: Size) {
  started = Clock.monotonic()
  var registry = Registry<Int, Text, Int>.new()
  keys = List.filled_by(key_count, number => "command.{number}")
  for owner in 0..owner_count {
    changed = registry.register(owner, keys.map(key => Entry<Text, Int> { key, value: owner }))
    insist(changed == keys, "the latest owner takes every key")
  }

  latest = owner_count - 1
  insist(keys.all(key => registry.hidden(key).size == latest), "all the others are hidden")
  insist(registry.visible_keys().size == key_count, "every key is visible")

  for owner in reverse 0..owner_count {
    insist(registry.suspend(owner) == keys, "suspending the winner changes every key")
  }

  for owner in 0..owner_count {
    insist(registry.resume(owner) == keys, "resuming a later owner changes every key")
  }

  for owner in 0..latest {
    insist(registry.withdraw(owner).is_empty(), "withdrawing a hidden owner changes nothing")
  }

  insist(keys.all(key => registry.get(key) == latest), "the latest owner still wins")
  insist(registry.withdraw(latest) == keys, "withdrawing the last owner changes every key")
  Console.print("owners {owner_count}, keys {key_count}: {Clock.monotonic() - started}")
}

fn insist(holds: Bool, rule: Str) {
  if not holds { panic("expected that {rule}") }
}

fn main() {
  exercise(100, 10_000)
  exercise(1, 1_000_000)
  exercise(10_000, 1)
}
