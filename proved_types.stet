// The types for which each call's claims are proved. A generic function is only proved for the
// types that it's called with, so this makes every call with each of them.
part of proved

pub data Gain { channel: Text, level: F64 }

// Two levels can each equal a third, and yet differ from each other.
pub type Level { notch: u8 }

Level is Equal {
  fn equals(self, other: Level) -> Bool { -1 <= Int(@notch) - Int(other.notch) <= 1 }
}

// Floats, and records that hold them, are here because they don't always equal themselves, and
// levels because their `==` isn't transitive.
pub fn use_texts(owner: Text, entry: Entry<Text, Text>) { make_every_call(owner, entry) }
pub fn use_floats(owner: Int, entry: Entry<Int, F64>) { make_every_call(owner, entry) }
pub fn use_records(owner: Text, entry: Entry<Int, Gain>) { make_every_call(owner, entry) }
pub fn use_levels(owner: Int, entry: Entry<Int, Level>) { make_every_call(owner, entry) }

pub type Plugin = core | git | theme

// A program that says `must not panic` proves the claims again for its own types. The search is
// longest for types that have few values, so this keeps the proofs short enough for those.
pub fn use_small_types(owner: Plugin, entry: Entry<u8, Text>) { make_every_call(owner, entry) }

fn make_every_call<Owner: Key + Copy + Owned, K: Key + Copy + Owned, Value: Equal + Copy + Owned>(
  owner: Owner,
  entry: Entry<K, Value>,
) {
  var registry = Registry<Owner, K, Value>.new()
  _ = registry.register(owner, [entry])
  _ = registry.get(entry.key)
  _ = registry.winner(entry.key)
  _ = registry.hidden(entry.key)
  _ = registry.status(owner)
  _ = registry.owners()
  _ = registry.bundle(owner)
  _ = registry.visible_keys()
  _ = registry.replace(owner, [entry])
  _ = registry.suspend(owner)
  _ = registry.resume(owner)
  _ = registry.suspend_all([owner])
  _ = registry.resume_all([owner])
  _ = registry.withdraw(owner)
}
