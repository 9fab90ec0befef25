// The terms that claims use for suspending or resuming several owners. None of this is compiled.
part of withdrawable

// Whether these owners now have this status, and nothing else has changed.
pub spec fn Registry.differs_only_in_statuses(
  self,
  before: Registry<Owner, K, Value>,
  owners: [Owner],
  status: Status,
) -> Bool {
  identical(@owner_order(), before.owner_order())
    and (every owner: Owner { identical(@keys_of(owner), before.keys_of(owner)) })
    and (every owner: Owner {
      @status(owner) == if owners.has(owner) { some(status) } else { before.status(owner) }
    })
    and every key: K {
      identical(@ranking(key), before.ranking_when(owners, status, key))
    }
}

// A key's ranking once these owners have this status.
pub spec fn Registry.ranking_when(
  self,
  owners: [Owner],
  status: Status,
  key: K,
) -> [Contender<Owner, Value>] {
  with_all_suspended(@ranking(key), owners, status == :suspended)
}

// The keys that would change if these owners were given this status one by one: the first one's, in
// its bundle's order, then the second's, and so on.
pub spec fn Registry.changes_in_turn(self, owners: [Owner], status: Status) -> [K] {
  last = owners.last() else return []
  earlier = owners[..owners.size - 1]
  @changes_in_turn(earlier, status) + @keys_of(last).filter(key => {
    shows_change(@ranking_when(earlier, status, key), @ranking_when(owners, status, key))
  })
}

// Whether a list has exactly the keys whose visible value differs between two registries, each
// once, and where it's first met as the owners take their turns.
pub spec fn lists_switches<Owner: Key + Copy + Owned, K: Key + Copy + Owned, Value: Equal + Owned>(
  changed: [K],
  owners: [Owner],
  status: Status,
  before: Registry<Owner, K, Value>,
  after: Registry<Owner, K, Value>,
) -> Bool {
  lists_changes(changed, without_repeats(before.changes_in_turn(owners, status)), before, after)
}
