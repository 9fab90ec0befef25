// The terms that claims use for suspending or resuming several owners. None of this is compiled.
part of withdrawable

// Whether these owners now have this status, and nothing else has changed.
pub spec fn Registry.differs_only_in_statuses(
  self,
  before: Registry<Owner, K, Value>,
  owners: [Owner],
  status: Status,
) -> Bool {
  identical(@owner_order(), before.owner_order())
    and (every owner: Owner { identical(@keys_of(owner), before.keys_of(owner)) })
    and (every owner: Owner {
      @status(owner) == if owners.has(owner) { some(status) } else { before.status(owner) }
    })
    and every key: K {
      identical(@ranking(key), before.ranking_when(owners, status, key))
    }
}

// A key's ranking once these owners have this status.
pub spec fn Registry.ranking_when(
  self,
  owners: [Owner],
  status: Status,
  key: K,
) -> [Contender<Owner, Value>] {
  with_all_suspended(@ranking(key), owners, status == :suspended)
}

// The keys that would change if these owners were given this status one by one: the first one's, in
// its bundle's order, then the second's, and so on.
pub spec fn Registry.changes_in_turn(self, owners: [Owner], status: Status) -> [K] {
  last = owners.last() else return []
  earlier = owners[..owners.size - 1]
  @changes_in_turn(earlier, status) + @keys_of(last).filter(key => {
    shows_change(@ranking_when(earlier, status, key), @ranking_when(owners, status, key))
  })
}

// Whether a list has exactly the keys whose visible value differs between two registries, each
// once, and where a turn first changes it, or failing that where it's first met in the bundles.
pub spec fn lists_switches<Owner: Key + Copy + Owned, K: Key + Copy + Owned, Value: Equal + Owned>(
  changed: [K],
  owners: [Owner],
  status: Status,
  before: Registry<Owner, K, Value>,
  after: Registry<Owner, K, Value>,
) -> Bool {
  order = without_repeats(before.changes_in_turn(owners, status) + before.keys_of_all(owners))
  lists_changes(changed, order, before, after)
}

// The keys that would change if an owner were given this status, in its bundle's order.
spec fn Registry.changes_by(self, owner: Owner, status: Status) -> [K] {
  @changes_among(@keys_of(owner), owner, status)
}

spec fn Registry.changes_among(self, keys: [K], owner: Owner, status: Status) -> [K] {
  keys.filter(key => {
    shows_change(@ranking(key), with_suspended(@ranking(key), owner, status == :suspended))
  })
}

spec fn Registry.drifted_among(self, keys: [K], trails: Trails) -> [K] {
  keys.filter(key => has_drifted(@stacks, trails, key))
}

// A `proved require` can't call `trail_of` or `position`. Its proof would assume that the call
// returns, and then wouldn't count for an importer that says `must not panic`.
spec fn trail_in<K: Key, V>(stacks: Map<K, V>, trails: Trails, key: K) -> Trail? {
  slot = map_index(stacks.entry_list(), key)
  if slot >= 0 { trails.get(slot) } else { none }
}

// Whether each trail is up to date, and says truly whether a turn has changed its key.
spec fn are_trails<Owner: Key + Owned, K: Key, Value: Equal + Owned>(
  stacks: Map<K, Stack<Owner, Value>>,
  trails: Trails,
  changed_in_turn: [K],
) -> Bool {
  every key: K {
    if trail_in(stacks, trails, key) is some(trail) {
      trail.was_changed_in_turn == changed_in_turn.has(key)
        and trail.is_changed == changes_value(
          ranking_in(stacks, key),
          trail.first_winner,
          winning_place(ranking_in(stacks, key)),
        )
    } else {
      not changed_in_turn.has(key)
    }
  }
}

// Where a key's winner was when the trails began.
spec fn start_of<Owner: Key + Owned, K: Key, Value: Equal + Owned>(
  stacks: Map<K, Stack<Owner, Value>>,
  trails: Trails,
  key: K,
) -> Int {
  trail = trail_in(stacks, trails, key) else return winning_place(ranking_in(stacks, key))
  trail.first_winner
}

spec fn have_same_starts<Owner: Key + Owned, K: Key, Value: Equal + Owned>(
  old_stacks: Map<K, Stack<Owner, Value>>,
  old_trails: Trails,
  stacks: Map<K, Stack<Owner, Value>>,
  trails: Trails,
) -> Bool {
  every key: K {
    start_of(stacks, trails, key) == start_of(old_stacks, old_trails, key)
  }
}

// Whether the trails lead back to the winners of an earlier registry.
spec fn Registry.began_as(self, start: Registry<Owner, K, Value>, trails: Trails) -> Bool {
  every key: K {
    start_of(@stacks, trails, key) == winning_place(start.ranking(key))
  }
}
