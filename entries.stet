// The loops that take an owner's entries to their keys' stacks, or read its keys. Those that do
// only part of a change are given the stacks, since a Registry's claims don't hold partway through.
part of withdrawable

// Returns where an owner's entry for a key of its bundle is: the key's slot among the stacks, and
// the owner's place in that stack. It's inline for the same reason as `Stack.position`.
inline fn locate<Owner: Key + Owned, K: Key, Value: Equal + Owned>(
  stacks: Map<K, Stack<Owner, Value>>,
  owner: Owner,
  key: K,
) -> (Int, Int) {
  slot = stacks.position(key) else panic("each key in an accepted bundle has a stack")
  stack = stacks.value_at(slot)
  place = stack.position(owner) else panic("an owner is in the stack of each key in its bundle")
  (slot, place)
}

// Adds each entry of the latest owner to its key's stack. Returns the bundle's keys, and then those
// of them whose visible value changed.
//
// This stays apart from `put_entries`, which is slower. Nor can the two share a loop under a flag.
// A program that says `must not panic` would then need that one's proofs even if it never replaced
// a bundle, and they give up on some values, such as stored functions. slow/no_panic.sh tests this.
fn add_entries<Owner: Key + Copy + Owned, K: Key + Copy + Owned, Value: Equal + Owned>(
  edit stacks: Map<K, Stack<Owner, Value>>,
  owner: Owner,
  take bundle: List<Entry<K, Value>>,
) -> (List<K>, List<K>) {
  proved require has_distinct_keys(bundle) and has_no_empty_stack(stacks)
  proved require every entry in bundle { has_room_for(ranking_in(stacks, entry.key), entry) }
  proved require every key: K {
    places_held(ranking_in(stacks, key), owner) == 0 and respects_claims(ranking_in(stacks, key))
  }

  claim never panics
  claim identical(result.0, keys_in(old bundle)) and has_no_repeats(result.0)
  claim lists_changes_in(result.1, old stacks, stacks)
  claim has_no_empty_stack(stacks)
  claim has_no_repeats(result.1) and keeps_order(result.1, result.0)
  claim every key: K { respects_claims(ranking_in(stacks, key)) }
  claim every key: K {
    identical(
      ranking_in(stacks, key),
      with_bundle(ranking_in(old stacks, key), key, owner, old bundle),
    )
  }

  var keys = List<K>(), changed = List<K>()
  for at, entry in take bundle {
    invariant lists_changes_in(changed, old stacks, stacks)
    invariant has_no_empty_stack(stacks)
    invariant has_no_repeats(changed) and keeps_order(changed, keys)
    invariant has_no_repeats(keys)
    invariant every key: K { respects_claims(ranking_in(stacks, key)) }
    invariant identical(keys, (old bundle)[..at].map(done => done.key))
    invariant every key: K {
      identical(
        ranking_in(stacks, key),
        with_bundle(ranking_in(old stacks, key), key, owner, (old bundle)[..at]),
      )
    }

    Entry { key, value, priority, is_exclusive } = take entry
    prove not keys.has(key)
    proof next_key_keeps_order(changed, keys, key)
    contender = Contender { owner, value, priority, is_exclusive }
    prove identical(ranking_in(stacks, key), ranking_in(old stacks, key))
    proof room_respects_claims(ranking_in(old stacks, key), (old bundle)[at], owner)
    spec before = stacks
    if stacks.get_or_insert(key, Stack()).add(contender) { changed.push(key) }
    prove differ_only_at(before, stacks, key)
    keys.push(key)
  }

  (keys, changed)
}

// Puts each of an owner's entries in its key's stack, in place of any that the owner had there.
// Returns the keys whose visible value changed.
fn put_entries<Owner: Key + Copy + Owned, K: Key + Copy + Owned, Value: Equal + Owned>(
  edit stacks: Map<K, Stack<Owner, Value>>,
  roster: Roster<Owner>,
  owner: Owner,
  status: Status,
  take bundle: List<Entry<K, Value>>,
) -> List<K> {
  proved require has_distinct_keys(bundle) and has_no_empty_stack(stacks)
  proved require every key: K { can_place(roster.order(), ranking_in(stacks, key), owner) }

  spec keys = keys_in(old bundle)

  claim never panics
  claim lists_replacements_in(result, owner, keys, old stacks, stacks)
  claim has_no_empty_stack(stacks)
  claim has_no_repeats(result) and keeps_order(result, keys)
  claim has_put(old stacks, stacks, roster.order(), owner, status, old bundle, keys)

  var changed = List<K>()
  for at, entry in take bundle {
    invariant lists_replacements_in(changed, owner, keys[..at], old stacks, stacks)
    invariant has_no_empty_stack(stacks)
    invariant has_no_repeats(changed) and keeps_order(changed, keys[..at])
    invariant has_put(old stacks, stacks, roster.order(), owner, status, old bundle, keys[..at])

    Entry { key, value, priority, is_exclusive } = take entry
    prove not keys[..at].has(key) and identical(keys[..at + 1], keys[..at] + [key])
    proof next_key_keeps_order(changed, keys[..at], key)
    prove identical(ranking_in(stacks, key), ranking_in(old stacks, key))
    is_suspended = status == :suspended
    contender = Contender { owner, value, priority, is_exclusive, is_suspended }
    prove identical(offer_in(old bundle, key, owner, status), some(contender))
    spec before = stacks
    if stacks.get_or_insert(key, Stack()).put(contender, roster) { changed.push(key) }
    prove differ_only_at(before, stacks, keys[at])
  }

  changed
}

// Takes an owner out of the stacks of these keys. Returns those whose visible value changed.
fn remove_entries<Owner: Key + Owned, K: Key + Copy + Owned, Value: Equal + Owned>(
  edit stacks: Map<K, Stack<Owner, Value>>,
  owner: Owner,
  keys: [K],
) -> List<K> {
  proved require has_no_repeats(keys) and has_no_empty_stack(stacks)
  proved require every key in keys { places_held(ranking_in(stacks, key), owner) == 1 }

  claim never panics
  claim lists_changes_in(result, old stacks, stacks)
  claim has_no_empty_stack(stacks)
  claim has_no_repeats(result) and keeps_order(result, keys)
  claim has_left(old stacks, stacks, owner, keys)

  var changed = List<K>()
  for at, key in keys {
    invariant lists_changes_in(changed, old stacks, stacks)
    invariant has_no_empty_stack(stacks)
    invariant has_no_repeats(changed) and keeps_order(changed, keys[..at])
    invariant has_left(old stacks, stacks, owner, keys[..at])

    proof occurs_once(keys, at)
    proof next_key_keeps_order(changed, keys[..at], key)
    prove identical(ranking_in(stacks, key), ranking_in(old stacks, key))
    prove places_held(ranking_in(stacks, key), owner) == 1
    spec before = stacks
    (slot, place) = locate(stacks, owner, key)
    edit stack = stacks.value_at(slot)
    if stack.remove(place) { changed.push(key) }
    if stack.contenders.is_empty() { _ = stacks.swap_remove(key) }
    prove differ_only_at(before, stacks, key)
  }

  changed
}

// Suspends or resumes one owner. Returns the keys whose visible value changed.
fn Registry.set_status(edit self, owner: Owner, status: Status) -> List<K> fails UnknownOwner {
  claim never panics
  claim fails == ((old self).status(owner) is none)
  claim if succeeds { @differs_only_in_status(old self, owner, status) }
  claim @has_new_keys(old self, owner, (old self).keys_of(owner))
  claim identical(@owner_order(), (old self).owner_order())
  claim if succeeds { lists_changes(result, @keys_of(owner), old self, self) }

  edit registration = @registrations.get(owner) else fail UnknownOwner {}
  registration.status = status

  var changed = List<K>()
  for at, key in registration.keys {
    invariant lists_changes_in(changed, old @stacks, @stacks)
    invariant has_no_empty_stack(@stacks)
    invariant has_no_repeats(changed) and keeps_order(changed, registration.keys[..at])
    invariant has_switched(old @stacks, @stacks, owner, status, registration.keys[..at])

    proof occurs_once(registration.keys, at)
    proof next_key_keeps_order(changed, registration.keys[..at], key)
    prove places_held(ranking_in(@stacks, key), owner) == 1
    prove identical(ranking_in(@stacks, key), (old self).ranking(key))
    proof owners_are_distinct(old self, key)
    spec before = @stacks
    (slot, handover) = switch_entry(edit @stacks, owner, status, key)
    stack = @stacks.value_at(slot)
    proof handover_shows_change((old self).ranking(key), stack.contenders)
    if handover is some(made) and stack.is_changed_by(made) { changed.push(key) }
    prove differ_only_at(before, @stacks, key)
  }

  proof switching_keeps_claims(old self, @stacks, owner, status)
  changed
}

// Suspends or resumes an owner's contender for one key. Returns the key's slot, and the handover if
// the key changed hands.
inline fn switch_entry<Owner: Key + Owned, K: Key, Value: Equal + Owned>(
  edit stacks: Map<K, Stack<Owner, Value>>,
  owner: Owner,
  status: Status,
  key: K,
) -> (Int, Handover?) {
  (slot, place) = locate(stacks, owner, key)
  (slot, stacks.value_at(slot).set_suspended(place, status == :suspended))
}

// Returns the wanted keys of these owners' bundles, each where it's first met.
fn Registry.keys_offered_by(self, owners: [Owner], is_wanted: pure fn(K) -> Bool) -> Set<K> {
  proved require every owner in owners { @registrations.has(owner) }

  claim never panics
  claim identical(members(result), without_repeats(@keys_of_all(owners).filter(is_wanted)))

  var keys = Set<K>()
  for done, owner in owners {
    invariant identical(
      members(keys),
      without_repeats(@keys_of_all(owners[..done]).filter(is_wanted)),
    )

    registration = @registrations.get(owner) else panic("each of these owners is registered")
    for at, key in registration.keys {
      invariant identical(
        members(keys),
        without_repeats((@keys_of_all(owners[..done]) + registration.keys[..at]).filter(is_wanted)),
      )

      proof meeting_next_wanted(@keys_of_all(owners[..done]), registration.keys, at, is_wanted)
      prove keys.has(key) == members(keys).has(key)
      if is_wanted(key) { keys.add(key) }
    }
  }

  keys
}
