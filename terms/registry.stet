// The terms that claims use for a whole registry. None of this is compiled.
part of withdrawable

// All of a key's contenders, strongest first.
pub spec fn Registry.ranking(self, key: K) -> [Contender<Owner, Value>] { ranking_in(@stacks, key) }

spec fn ranking_in<Owner: Key + Owned, K: Key, Value: Equal + Owned>(
  stacks: Map<K, Stack<Owner, Value>>,
  key: K,
) -> [Contender<Owner, Value>] {
  if stacks.get(key) is some(found) { found.contenders } else { [] }
}

spec fn has_no_empty_stack<Owner: Key + Owned, K: Key, Value: Equal + Owned>(
  stacks: Map<K, Stack<Owner, Value>>,
) -> Bool {
  every key: K { stacks.has(key) == (ranking_in(stacks, key).size > 0) }
}

// Whether a list has exactly the keys whose visible value differs between two registries, each
// once, and in the order of a bundle's keys.
pub spec fn lists_changes<Owner: Key + Copy + Owned, K: Key + Copy + Owned, Value: Equal + Owned>(
  changed: [K],
  order: [K],
  before: Registry<Owner, K, Value>,
  after: Registry<Owner, K, Value>,
) -> Bool {
  (every key: K {
    changed.has(key) == shows_change(before.ranking(key), after.ranking(key))
  })
    and has_no_repeats(changed)
    and keeps_order(changed, order)
}

// Whether a list has exactly the keys that have changed so far, partway through a change.
spec fn lists_changes_in<Owner: Key + Owned, K: Key, Value: Equal + Owned>(
  changed: [K],
  before: Map<K, Stack<Owner, Value>>,
  after: Map<K, Stack<Owner, Value>>,
) -> Bool {
  every key: K {
    changed.has(key) == shows_change(ranking_in(before, key), ranking_in(after, key))
  }
}

// Whether a list has exactly the keys whose visible value a replacement changed, each once. Those
// in the new bundle come first, in its order, and then the dropped ones, in the old bundle's.
pub spec fn lists_replacements<Owner: Key + Copy + Owned, K: Key + Copy + Owned, Value: Equal + Owned>(
  changed: [K],
  owner: Owner,
  before: Registry<Owner, K, Value>,
  after: Registry<Owner, K, Value>,
) -> Bool {
  keys = after.keys_of(owner)
  (every key: K {
    changed.has(key) == shows_replacement(before.ranking(key), after.ranking(key), owner)
  })
    and has_no_repeats(changed)
    and keeps_order(changed, keys + missing_from(keys, before.keys_of(owner)))
}

// Whether a list has exactly the keys that have changed among those replaced so far.
spec fn lists_replacements_in<Owner: Key + Owned, K: Key, Value: Equal + Owned>(
  changed: [K],
  owner: Owner,
  done: [K],
  before: Map<K, Stack<Owner, Value>>,
  after: Map<K, Stack<Owner, Value>>,
) -> Bool {
  every key: K {
    changed.has(key)
      == (done.has(key)
        and shows_replacement(ranking_in(before, key), ranking_in(after, key), owner))
  }
}

// Whether the stacks of these keys have a bundle's entries, and the others are as they were.
spec fn has_put<Owner: Key + Owned, K: Key, Value: Equal + Owned>(
  before: Map<K, Stack<Owner, Value>>,
  after: Map<K, Stack<Owner, Value>>,
  order: [Owner],
  owner: Owner,
  status: Status,
  bundle: [Entry<K, Value>],
  keys: [K],
) -> Bool {
  every key: K {
    identical(
      ranking_in(after, key),
      if keys.has(key) {
        with_offer(ranking_in(before, key), owner, offer_in(bundle, key, owner, status), order)
      } else {
        ranking_in(before, key)
      },
    )
  }
}

// Whether an owner has left the stacks of these keys, and the others are as they were.
spec fn has_left<Owner: Key + Owned, K: Key, Value: Equal + Owned>(
  before: Map<K, Stack<Owner, Value>>,
  after: Map<K, Stack<Owner, Value>>,
  owner: Owner,
  keys: [K],
) -> Bool {
  every key: K {
    identical(
      ranking_in(after, key),
      if keys.has(key) { without(ranking_in(before, key), owner) } else { ranking_in(before, key) },
    )
  }
}

// Whether an owner has a status in the stacks of these keys, and the others are as they were.
spec fn has_switched<Owner: Key + Owned, K: Key, Value: Equal + Owned>(
  before: Map<K, Stack<Owner, Value>>,
  after: Map<K, Stack<Owner, Value>>,
  owner: Owner,
  status: Status,
  keys: [K],
) -> Bool {
  every key: K {
    identical(
      ranking_in(after, key),
      if keys.has(key) {
        with_suspended(ranking_in(before, key), owner, status == :suspended)
      } else {
        ranking_in(before, key)
      },
    )
  }
}

spec fn differ_only_at<Owner: Key + Owned, K: Key, Value: Equal + Owned>(
  before: Map<K, Stack<Owner, Value>>,
  after: Map<K, Stack<Owner, Value>>,
  key: K,
) -> Bool {
  every other: K {
    if other != key {
      after.has(other) == before.has(other)
        and identical(ranking_in(after, other), ranking_in(before, other))
    }
  }
}

// The keys of an owner's bundle, in the bundle's order.
pub spec fn Registry.keys_of(self, owner: Owner) -> [K] {
  if @registrations.get(owner) is some(registration) { registration.keys } else { [] }
}

// Whether an owner contends for an entry's key with that very value, priority and claim.
pub spec fn Registry.has_entry(self, owner: Owner, entry: Entry<K, Value>) -> Bool {
  any contender in @ranking(entry.key) {
    contender.owner == owner
      and identical(contender.value, entry.value)
      and contender.priority == entry.priority
      and contender.is_exclusive == entry.is_exclusive
  }
}

// Whether one owner's bundle now has these keys, and all the others have the ones they had before.
pub spec fn Registry.has_new_keys(
  self,
  before: Registry<Owner, K, Value>,
  owner: Owner,
  keys: [K],
) -> Bool {
  every other: Owner {
    identical(@keys_of(other), if other == owner { keys } else { before.keys_of(other) })
  }
}

pub spec fn keys_in<K, Value>(bundle: [Entry<K, Value>]) -> [K] { bundle.map(entry => entry.key) }

// The owners that are registered now, earliest registration first.
pub spec fn Registry.owner_order(self) -> [Owner] { @roster.order() }

// The keys of some owners' bundles, one bundle after another.
pub spec fn Registry.keys_of_all(self, owners: [Owner]) -> [K] {
  owners.flat_map(owner => @keys_of(owner))
}

// The keys that show a value, in order.
pub spec fn Registry.listing(self) -> [K] {
  without_repeats(@keys_of_all(@owner_order())).filter(key => shown(@ranking(key)) is not none)
}

// Whether one owner now has this status, and all the others have the ones they had before.
pub spec fn Registry.has_new_status(
  self,
  before: Registry<Owner, K, Value>,
  owner: Owner,
  status: Status?,
) -> Bool {
  every other: Owner {
    @status(other) == if other == owner { status } else { before.status(other) }
  }
}

// Whether that is the only change, so that every contender is still in its place.
pub spec fn Registry.differs_only_in_status(
  self,
  before: Registry<Owner, K, Value>,
  owner: Owner,
  status: Status,
) -> Bool {
  @has_new_status(before, owner, status) and every key: K {
    identical(@ranking(key), with_suspended(before.ranking(key), owner, status == :suspended))
  }
}

// A registration is accepted if its owner is new and its bundle fits.
pub spec fn Registry.accepts(self, owner: Owner, bundle: [Entry<K, Value>]) -> Bool {
  @status(owner) is none and @fits(owner, bundle)
}

// A bundle fits if it names no key twice, and none of its entries would share a key with another
// owner's where either of the two is exclusive.
pub spec fn Registry.fits(self, owner: Owner, bundle: [Entry<K, Value>]) -> Bool {
  has_distinct_keys(bundle)
    and every entry in bundle { has_room_for(@rivals(owner, entry.key), entry) }
}

// The other owners' contenders for a key, strongest first.
pub spec fn Registry.rivals(self, owner: Owner, key: K) -> [Contender<Owner, Value>] {
  without(@ranking(key), owner)
}

// Whether this is the first reason to refuse a registration. The owner comes before the entries.
pub spec fn Registry.is_first_reason(
  self,
  reason: Refusal<Owner, K>,
  owner: Owner,
  bundle: [Entry<K, Value>],
) -> Bool {
  if @status(owner) is not none { return reason is :already_registered }
  @is_first_fault(reason, owner, bundle)
}

// Whether this is what's wrong with the earliest entry that keeps a bundle from fitting.
pub spec fn Registry.is_first_fault(
  self,
  reason: Refusal<Owner, K>,
  owner: Owner,
  bundle: [Entry<K, Value>],
) -> Bool {
  any at, entry in bundle {
    @fits(owner, bundle[..at])
      and if bundle[..at].any(earlier => earlier.key == entry.key) {
        reason == :repeated_key(entry.key)
      } else {
        clash_in(@rivals(owner, entry.key), entry) == reason
      }
  }
}

// A clash names whoever holds the key as exclusive, or else the key's strongest contender.
spec fn clash_in<Owner, K, Value>(
  ranking: [Contender<Owner, Value>],
  entry: Entry<K, Value>,
) -> Refusal<Owner, K>? {
  if ranking.find_where(rival => rival.is_exclusive) is some(at) {
    :claimed(entry.key, ranking[at].owner)
  } else if entry.is_exclusive and ranking.size > 0 {
    :in_use(entry.key, ranking[0].owner)
  } else {
    none
  }
}

// Whether the owner that a clash blames really has the key in its bundle, as the refused one does.
// Otherwise a user might withdraw a plug-in that was never in the way.
pub spec fn Registry.blames_fairly(
  self,
  reason: Refusal<Owner, K>,
  bundle: [Entry<K, Value>],
) -> Bool {
  match reason {
    :claimed(key, rival) | :in_use(key, rival) =>
      @keys_of(rival).has(key) and keys_in(bundle).has(key)
    :already_registered | :repeated_key(_) => true
  }
}

// Whether a reason says that an owner stands in its own way.
spec fn blames<Owner: Equal, K>(reason: Refusal<Owner, K>, owner: Owner) -> Bool {
  match reason {
    :claimed(_, rival) | :in_use(_, rival) => rival == owner
    :already_registered => true
    :repeated_key(_) => false
  }
}

spec fn has_room_for<Owner, K, Value>(
  ranking: [Contender<Owner, Value>],
  entry: Entry<K, Value>,
) -> Bool {
  every rival in ranking { not rival.is_exclusive and not entry.is_exclusive }
}

spec fn respects_claims<Owner, Value>(ranking: [Contender<Owner, Value>]) -> Bool {
  every contender in ranking {
    if contender.is_exclusive { ranking.size == 1 }
  }
}

spec fn has_distinct_keys<K: Equal, Value>(bundle: [Entry<K, Value>]) -> Bool {
  every i in 0..bundle.size {
    every j in 0..i { bundle[i].key != bundle[j].key }
  }
}

spec fn entries_for<K: Equal, Value>(bundle: [Entry<K, Value>], key: K) -> Int {
  bundle.count(entry => entry.key == key)
}

// A key's ranking once a bundle has been accepted.
pub spec fn with_bundle<Owner: Equal, K: Equal, Value>(
  ranking: [Contender<Owner, Value>],
  key: K,
  owner: Owner,
  bundle: [Entry<K, Value>],
) -> [Contender<Owner, Value>] {
  spec added = min(entries_for(bundle, key), 1)

  claim every other: Owner {
    places_held(result, other)
      == places_held(ranking, other) + if other == owner { added } else { 0 }
  }

  claim every other: Owner {
    every is_suspended: Bool {
      if is_marked(ranking, other, is_suspended) and (other != owner or not is_suspended) {
        is_marked(result, other, is_suspended)
      }
    }
  }

  at = bundle.find_where(entry => entry.key == key) else return ranking
  Entry { value, priority, is_exclusive, .. } = bundle[at]
  with_latest(ranking, Contender { owner, value, priority, is_exclusive })
}

// A key's ranking once an owner's bundle has been replaced.
pub spec fn Registry.ranking_with(
  self,
  owner: Owner,
  bundle: [Entry<K, Value>],
  key: K,
) -> [Contender<Owner, Value>] {
  status = @status(owner) else return @ranking(key)
  with_offer(@ranking(key), owner, offer_in(bundle, key, owner, status), @owner_order())
}

// What a bundle offers for a key.
pub spec fn offer_in<Owner, K: Equal, Value>(
  bundle: [Entry<K, Value>],
  key: K,
  owner: Owner,
  status: Status,
) -> Contender<Owner, Value>? {
  at = try bundle.find_where(entry => entry.key == key)
  Entry { value, priority, is_exclusive, .. } = bundle[at]
  Contender { owner, value, priority, is_exclusive, is_suspended: status == :suspended }
}

// An owner's old contender goes, and any new one takes the place that the order gives it.
pub spec fn with_offer<Owner: Equal, Value>(
  ranking: [Contender<Owner, Value>],
  owner: Owner,
  offer: Contender<Owner, Value>?,
  order: [Owner],
) -> [Contender<Owner, Value>] {
  others = without(ranking, owner)
  if offer is some(placed) { with_placed(others, placed, order) } else { others }
}
