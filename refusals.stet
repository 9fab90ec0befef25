// Why a bundle is refused. This only reads, so a call can ask before it changes anything.
part of withdrawable

// Returns the first reason to refuse one of a bundle's entries, if there is one. Whatever the owner
// offers now doesn't count.
fn Registry.refusal(self, owner: Owner, bundle: [Entry<K, Value>]) -> Refusal<Owner, K>? {
  claim (result is none) == @fits(owner, bundle)
  claim if result is some(reason) { @is_first_fault(reason, owner, bundle) }
  claim if result is some(reason) { @blames_fairly(reason, bundle) }
  claim if result is some(reason) { not blames(reason, owner) }

  var seen = Set<K>()
  for at, entry in bundle {
    invariant every key: K { seen.has(key) == bundle[..at].any(done => done.key == key) }
    invariant @fits(owner, bundle[..at])

    // An importer that says `must not panic` needs this step if its keys are u8.
    prove seen.has(entry.key) == bundle[..at].any(done => done.key == entry.key)

    // Both entries would be equally recent, so a tie between them would have no winner.
    if not seen.add(entry.key) { return :repeated_key(entry.key) }
    if @clash(owner, entry) is some(clash) { return clash }
  }

  none
}

// Suspended contenders count here, so that resuming an owner can never cause a clash.
fn Registry.clash(self, owner: Owner, entry: Entry<K, Value>) -> Refusal<Owner, K>? {
  claim (result is none) == has_room_for(@rivals(owner, entry.key), entry)
  claim result == clash_in(@rivals(owner, entry.key), entry)
  claim if result is some(reason) { @blames_fairly(reason, [entry]) }
  claim if result is some(reason) { not blames(reason, owner) }

  // An exclusive contender is alone in its stack, so only the first rival needs looking at.
  rival = try (try @stacks.get(entry.key)).contenders.first_where(other => other.owner != owner)
  if rival.is_exclusive { return :claimed(entry.key, rival.owner) }
  if entry.is_exclusive { return :in_use(entry.key, rival.owner) }
  none
}
