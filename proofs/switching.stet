// The lemmas behind suspend_all and resume_all.
part of withdrawable

// One more owner's turn leaves what the terms say, and reports what they say.
internal proof fn taking_a_turn<Owner: Key + Copy + Owned, K: Key + Copy + Owned, Value: Equal + Owned>(
  start: Registry<Owner, K, Value>,
  before: Registry<Owner, K, Value>,
  after: Registry<Owner, K, Value>,
  owners: [Owner],
  at: Int,
  status: Status,
  changed: [K],
) {
  require 0 <= at < owners.size
  require before.differs_only_in_statuses(start, owners[..at], status)
  require after.differs_only_in_status(before, owners[at], status)
  require after.has_new_keys(before, owners[at], before.keys_of(owners[at]))
  require identical(after.owner_order(), before.owner_order())
  require lists_changes(changed, after.keys_of(owners[at]), before, after)

  claim after.differs_only_in_statuses(start, owners[..at + 1], status)
  claim identical(
    start.changes_in_turn(owners[..at + 1], status),
    start.changes_in_turn(owners[..at], status) + changed,
  )

  prove every key: K {
    identical(after.ranking(key), start.ranking_when(owners[..at + 1], status, key))
  } by {
    suspending_one_more(start.ranking(key), owners[..at], owners[at], status == :suspended)
  }

  filter_same(
    start.keys_of(owners[at]),
    key => changed.has(key),
    key => {
      shows_change(
        start.ranking_when(owners[..at], status, key),
        start.ranking_when(owners[..at + 1], status, key),
      )
    },
  )
}

// A key that has changed in the end was changed in some owner's turn, and so somebody offers it.
proof fn changes_are_met<Owner: Key + Copy + Owned, K: Key + Copy + Owned, Value: Equal + Owned>(
  start: Registry<Owner, K, Value>,
  owners: [Owner],
  status: Status,
  key: K,
) {
  spec is_met = start.changes_in_turn(owners, status).has(key)

  claim if shows_change(start.ranking(key), start.ranking_when(owners, status, key)) { is_met }
  claim if is_met { start.ranking(key).size > 0 }

  last = owners.last() else {
    prove identical(start.ranking_when(owners, status, key), start.ranking(key))
    return
  }

  earlier = owners[..owners.size - 1]
  prove identical(owners, earlier + [last])
  changes_are_met(start, earlier, status, key)
  suspending_one_more(start.ranking(key), earlier, last, status == :suspended)
  owners_are_distinct(start, key)
  no_change_twice(start.ranking(key), earlier, owners, status == :suspended)
  prove start.keys_of(last).has(key) == (places_held(start.ranking(key), last) > 0)

  spec is_changed =
    shows_change(start.ranking_when(earlier, status, key), start.ranking_when(owners, status, key))
  prove if is_changed { start.keys_of(last).has(key) }
  prove is_met == (start.changes_in_turn(earlier, status).has(key) or is_changed)
}

proof fn owners_are_distinct<Owner: Key + Copy + Owned, K: Key + Copy + Owned, Value: Equal + Owned>(
  registry: Registry<Owner, K, Value>,
  key: K,
) {
  claim has_distinct_owners(registry.ranking(key))

  single_places_are_distinct(registry.ranking(key))
}

// Switching the same owners back gives the ranking from before.
proof fn switching_back<Owner: Key + Copy + Owned, K: Key + Copy + Owned, Value: Equal + Owned>(
  start: Registry<Owner, K, Value>,
  owners: [Owner],
  status: Status,
  switched: Set<Owner>,
  key: K,
) {
  require start.are_switched(owners, status, switched)

  claim identical(
    with_switched(start.ranking_when(owners, status, key), switched),
    start.ranking(key),
  )

  prove every contender in start.ranking(key) {
    contender.is_suspended == (start.status(contender.owner) == :suspended)
  }
}

// Whether these owners are all registered, and the set has those of them that lack this status.
spec fn Registry.are_switched(self, owners: [Owner], status: Status, switched: Set<Owner>) -> Bool {
  (every owner in owners { @status(owner) is not none }) and every owner: Owner {
    switched.has(owner) == (owners.has(owner) and @status(owner) != status)
  }
}

spec fn Registry.shows_switch(self, key: K, switched: Set<Owner>) -> Bool {
  shows_change(with_switched(@ranking(key), switched), @ranking(key))
}

// Of the keys that were met, those that differ with the owners switched back are just the changes.
proof fn turns_add_up<Owner: Key + Copy + Owned, K: Key + Copy + Owned, Value: Equal + Owned>(
  start: Registry<Owner, K, Value>,
  after: Registry<Owner, K, Value>,
  owners: [Owner],
  status: Status,
  switched: Set<Owner>,
  met: [K],
) {
  require start.are_switched(owners, status, switched)
  require after.differs_only_in_statuses(start, owners, status)
  require identical(met, without_repeats(start.changes_in_turn(owners, status)))

  spec changed = met.filter(key => after.shows_switch(key, switched))

  claim every key in met { after.ranking(key).size > 0 } by {
    changes_are_met(start, owners, status, key)
  }

  claim lists_switches(changed, owners, status, start, after)

  prove every key: K {
    after.shows_switch(key, switched) == shows_change(start.ranking(key), after.ranking(key))
  } by {
    switching_back(start, owners, status, switched, key)
  }

  prove every key: K {
    if shows_change(start.ranking(key), after.ranking(key)) { met.has(key) }
  } by {
    changes_are_met(start, owners, status, key)
  }

  first_met_once(start.changes_in_turn(owners, status))
  filtering_keeps_order(met, key => after.shows_switch(key, switched))
}

// Each key that hasn't been met yet goes at the end.
spec fn with_keys<K: Equal>(met: [K], keys: [K]) -> [K] {
  last = keys.last() else return met
  earlier = with_keys(met, keys[..keys.size - 1])
  if earlier.has(last) { earlier } else { earlier + [last] }
}

proof fn meeting_more<K: Equal>(done: [K], keys: [K]) {
  claim identical(with_keys(without_repeats(done), keys), without_repeats(done + keys))

  if keys.size > 0 { meeting_more(done, keys[..keys.size - 1]) }
}

proof fn first_met_once<K: Equal>(keys: [K]) { claim has_no_repeats(without_repeats(keys)) }

proof fn filtering_keeps_order<K: Equal>(keys: [K], is_kept: fn(K) -> Bool) {
  require has_no_repeats(keys)

  spec kept = keys.filter(is_kept)

  claim has_no_repeats(kept) and keeps_order(kept, keys)
  claim every key: K { kept.has(key) == (keys.has(key) and is_kept(key)) }

  filter_same(keys, is_kept, key => kept.has(key))
}
