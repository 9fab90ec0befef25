// The lemmas that show a registry's claims still hold after each change, and those behind the calls
// that read it. An importer that says `must not panic` proves them again for its own types. A
// search over every key and owner at once gives up on some types, so the work is done for one of
// each.
part of withdrawable

// An entry that there is room for shares its key with no exclusive claim.
proof fn room_respects_claims<Owner: Equal, K, Value>(
  ranking: [Contender<Owner, Value>],
  entry: Entry<K, Value>,
  owner: Owner,
) {
  require has_room_for(ranking, entry)

  spec latest = Contender {
    owner,
    value: entry.value,
    priority: entry.priority,
    is_exclusive: entry.is_exclusive,
  }

  claim respects_claims(with_latest(ranking, latest))
}

proof fn registering_keeps_order<Owner: Equal, K: Equal, Value>(
  order: [Owner],
  ranking: [Contender<Owner, Value>],
  key: K,
  owner: Owner,
  bundle: [Entry<K, Value>],
) {
  require is_in_order(order, ranking) and not order.has(owner) and places_held(ranking, owner) == 0

  claim is_in_order(order + [owner], with_bundle(ranking, key, owner, bundle))

  arriving_keeps_order(order, ranking, owner)
  if offer_in(bundle, key, owner, :active) is some(latest) {
    latest_is_placed(order, ranking, latest)
    placing_adds(ranking, latest, order + [owner])
  }
}

proof fn registering_keeps_marks<Owner: Key + Copy + Owned, K: Key + Copy + Owned, Value: Equal + Owned>(
  before: Registry<Owner, K, Value>,
  after: Map<K, Stack<Owner, Value>>,
  owner: Owner,
  bundle: [Entry<K, Value>],
) {
  require before.status(owner) is none
  require every key: K {
    identical(ranking_in(after, key), with_bundle(before.ranking(key), key, owner, bundle))
  }

  claim every other: Owner {
    every key: K {
      is_marked(ranking_in(after, key), other, before.status(other) == :suspended)
    }
  } by {
    registering_one_key(before, owner, bundle, key, other)
  }
}

proof fn registering_one_key<Owner: Key + Copy + Owned, K: Key + Copy + Owned, Value: Equal + Owned>(
  before: Registry<Owner, K, Value>,
  owner: Owner,
  bundle: [Entry<K, Value>],
  key: K,
  other: Owner,
) {
  require before.status(owner) is none

  spec ranking = with_bundle(before.ranking(key), key, owner, bundle)

  claim is_marked(ranking, other, before.status(other) == :suspended)

  prove is_marked(before.ranking(key), other, before.status(other) == :suspended)
  if before.status(other) == :suspended {
    prove is_marked(ranking, other, true)
  } else {
    prove is_marked(ranking, other, false)
  }
}

proof fn distinct_keys_occur_once<K: Equal, Value>(bundle: [Entry<K, Value>]) {
  require has_distinct_keys(bundle)

  claim has_no_repeats(keys_in(bundle))
}

proof fn dropped_are_still_held<Owner: Key + Copy + Owned, K: Key + Copy + Owned, Value: Equal + Owned>(
  before: Registry<Owner, K, Value>,
  halfway: Map<K, Stack<Owner, Value>>,
  owner: Owner,
  status: Status,
  bundle: [Entry<K, Value>],
) {
  spec keys = keys_in(bundle)

  require has_put(before.stacks, halfway, before.owner_order(), owner, status, bundle, keys)

  claim every key in missing_from(keys, before.keys_of(owner)) {
    places_held(ranking_in(halfway, key), owner) == 1
  } by {
    prove missing_from(keys, before.keys_of(owner)).has(key)
    prove before.keys_of(owner).count_of(key) == 1
    prove identical(ranking_in(halfway, key), before.ranking(key))
  }
}

// Putting in the new entries and then removing the dropped ones makes a whole replacement.
proof fn halves_replace<Owner: Key + Copy + Owned, K: Key + Copy + Owned, Value: Equal + Owned>(
  before: Registry<Owner, K, Value>,
  halfway: Map<K, Stack<Owner, Value>>,
  after: Map<K, Stack<Owner, Value>>,
  owner: Owner,
  status: Status,
  bundle: [Entry<K, Value>],
) {
  spec keys = keys_in(bundle)

  require before.status(owner) == status
  require has_put(before.stacks, halfway, before.owner_order(), owner, status, bundle, keys)
  require has_left(halfway, after, owner, missing_from(keys, before.keys_of(owner)))

  claim every key: K {
    identical(ranking_in(after, key), before.ranking_with(owner, bundle, key))
  }

  claim every key: K {
    shows_replacement(before.ranking(key), ranking_in(after, key), owner)
      == ((keys.has(key)
          and shows_replacement(before.ranking(key), ranking_in(halfway, key), owner))
        or shows_change(ranking_in(halfway, key), ranking_in(after, key)))
  } by {
    dropping_shows_change(before.ranking(key), owner)
    cases keys.has(key)
  }

  prove every key: K {
    if not keys.has(key) {
      offer_in(bundle, key, owner, status) is none
        and identical(ranking_in(after, key), without(before.ranking(key), owner))
    }
  }
}

proof fn dropping_shows_change<Owner: Equal, Value: Equal>(
  ranking: [Contender<Owner, Value>],
  owner: Owner,
) {
  spec others = without(ranking, owner)

  claim shows_replacement(ranking, others, owner) == shows_change(ranking, others)
}

proof fn replacing_keeps_claims<Owner: Key + Copy + Owned, K: Key + Copy + Owned, Value: Equal + Owned>(
  before: Registry<Owner, K, Value>,
  after: Map<K, Stack<Owner, Value>>,
  owner: Owner,
  status: Status,
  bundle: [Entry<K, Value>],
) {
  require before.status(owner) == status and before.fits(owner, bundle)
  require every key: K {
    identical(ranking_in(after, key), before.ranking_with(owner, bundle, key))
  }

  claim every key: K {
    is_in_order(before.owner_order(), ranking_in(after, key))
      and respects_claims(ranking_in(after, key))
  } by {
    replacing_one_key(before, owner, status, bundle, key, owner)
  }

  claim every other: Owner {
    every key: K {
      places_held(ranking_in(after, key), other)
        == if other == owner {
          keys_in(bundle).count_of(key)
        } else {
          before.keys_of(other).count_of(key)
        }
    }
  } by {
    replacing_one_key(before, owner, status, bundle, key, other)
  }

  claim every other: Owner {
    every key: K {
      is_marked(ranking_in(after, key), other, before.status(other) == :suspended)
    }
  } by {
    // An importer that says `must not panic` proves this for its own types, and some need this
    // step.
    replacing_one_key(before, owner, status, bundle, key, other)
  }
}

proof fn replacing_one_key<Owner: Key + Copy + Owned, K: Key + Copy + Owned, Value: Equal + Owned>(
  before: Registry<Owner, K, Value>,
  owner: Owner,
  status: Status,
  bundle: [Entry<K, Value>],
  key: K,
  other: Owner,
) {
  require before.status(owner) == status and before.fits(owner, bundle)

  spec ranking = before.ranking_with(owner, bundle, key)

  claim is_in_order(before.owner_order(), ranking) and respects_claims(ranking)
  claim is_marked(ranking, other, before.status(other) == :suspended)
  claim places_held(ranking, other)
    == if other == owner {
      keys_in(bundle).count_of(key)
    } else {
      before.keys_of(other).count_of(key)
    }

  distinct_keys_occur_once(bundle)
  leaving_keeps_order(before.owner_order(), before.ranking(key), owner)
  prove is_marked(before.rivals(owner, key), other, before.status(other) == :suspended)
  if offer_in(bundle, key, owner, status) is some(placed) {
    prove keys_in(bundle).count_of(key) == 1
    placing_adds(before.rivals(owner, key), placed, before.owner_order())
  } else {
    prove keys_in(bundle).count_of(key) == 0
  }
}

proof fn withdrawing_keeps_claims<Owner: Key + Copy + Owned, K: Key + Copy + Owned, Value: Equal + Owned>(
  before: Registry<Owner, K, Value>,
  after: Map<K, Stack<Owner, Value>>,
  owner: Owner,
) {
  require has_left(before.stacks, after, owner, before.keys_of(owner))

  claim every key: K {
    identical(ranking_in(after, key), without(before.ranking(key), owner))
      and is_in_order(before.owner_order().filter(other => other != owner), ranking_in(after, key))
      and respects_claims(ranking_in(after, key))
  } by {
    // This keeps the search short for an importer's own types.
    withdrawing_one_key(before, owner, key, owner)
  }

  claim every other: Owner {
    every key: K {
      places_held(ranking_in(after, key), other)
          == (if other == owner { 0 } else { before.keys_of(other).count_of(key) })
        and is_marked(
          ranking_in(after, key),
          other,
          other != owner and before.status(other) == :suspended,
        )
    }
  } by {
    withdrawing_one_key(before, owner, key, other)
  }
}

proof fn withdrawing_one_key<Owner: Key + Copy + Owned, K: Key + Copy + Owned, Value: Equal + Owned>(
  before: Registry<Owner, K, Value>,
  owner: Owner,
  key: K,
  other: Owner,
) {
  spec ranking = without(before.ranking(key), owner)

  claim if not before.keys_of(owner).has(key) { identical(ranking, before.ranking(key)) }
  claim is_in_order(before.owner_order().filter(rest => rest != owner), ranking)
  claim respects_claims(ranking)
  claim places_held(ranking, other)
    == if other == owner { 0 } else { before.keys_of(other).count_of(key) }
  claim is_marked(ranking, other, other != owner and before.status(other) == :suspended)

  withdrawing_keeps_order(before.owner_order(), before.ranking(key), owner)
  leaving_keeps_marks(before.ranking(key), owner, other, before.status(other) == :suspended)
}

proof fn owners_are_distinct<Owner: Key + Copy + Owned, K: Key + Copy + Owned, Value: Equal + Owned>(
  registry: Registry<Owner, K, Value>,
  key: K,
) {
  claim has_distinct_owners(registry.ranking(key))

  single_places_are_distinct(registry.ranking(key))
}

// Giving an owner's contenders a status keeps the registry's claims.
proof fn switching_keeps_claims<Owner: Key + Copy + Owned, K: Key + Copy + Owned, Value: Equal + Owned>(
  before: Registry<Owner, K, Value>,
  after: Map<K, Stack<Owner, Value>>,
  owner: Owner,
  status: Status,
) {
  require has_switched(before.stacks, after, owner, status, before.keys_of(owner))

  claim every key: K {
    identical(
      ranking_in(after, key),
      with_suspended(before.ranking(key), owner, status == :suspended),
    )
      and is_in_order(before.owner_order(), ranking_in(after, key))
      and respects_claims(ranking_in(after, key))
  } by {
    // This keeps the search short for an importer's own types.
    switching_one_key(before, owner, status, key, owner)
  }

  claim every other: Owner {
    every key: K {
      places_held(ranking_in(after, key), other) == before.keys_of(other).count_of(key)
        and is_marked(
          ranking_in(after, key),
          other,
          if other == owner { status == :suspended } else { before.status(other) == :suspended },
        )
    }
  } by {
    switching_one_key(before, owner, status, key, other)
  }
}

proof fn switching_one_key<Owner: Key + Copy + Owned, K: Key + Copy + Owned, Value: Equal + Owned>(
  before: Registry<Owner, K, Value>,
  owner: Owner,
  status: Status,
  key: K,
  other: Owner,
) {
  spec ranking = with_suspended(before.ranking(key), owner, status == :suspended)

  claim if not before.keys_of(owner).has(key) { identical(ranking, before.ranking(key)) }
  claim is_in_order(before.owner_order(), ranking) and respects_claims(ranking)
  claim places_held(ranking, other) == before.keys_of(other).count_of(key)
  claim is_marked(
    ranking,
    other,
    if other == owner { status == :suspended } else { before.status(other) == :suspended },
  )

  suspending_keeps_order(before.owner_order(), before.ranking(key), owner, status == :suspended)
}

// Each contender's owner is registered, and is suspended just if the contender is.
proof fn marks_follow_statuses<Owner: Key + Copy + Owned, K: Key + Copy + Owned, Value: Equal + Owned>(
  registry: Registry<Owner, K, Value>,
  key: K,
) {
  claim every rival in registry.ranking(key) {
    registry.status(rival.owner)
      == if rival.is_suspended { Status.suspended } else { Status.active }
  } by {
    prove is_marked(registry.ranking(key), rival.owner, registry.status(rival.owner) == :suspended)
  }
}

proof fn filtering_members<Owner: Key + Copy + Owned, K: Key + Copy + Owned, Value: Equal + Owned>(
  registry: Registry<Owner, K, Value>,
  items: [MapEntry<K, ()>],
) {
  claim identical(
    items.filter(item => shown(registry.ranking(item.key)) is not none).map(item => item.key),
    items.map(item => item.key).filter(key => shown(registry.ranking(key)) is not none),
  )
}

// A key that shows a value is in some registered owner's bundle, so the listing has it.
proof fn lists_if_shown<Owner: Key + Copy + Owned, K: Key + Copy + Owned, Value: Equal + Owned>(
  registry: Registry<Owner, K, Value>,
  key: K,
) {
  claim registry.listing().has(key) == (shown(registry.ranking(key)) is not none)

  if registry.ranking(key).first() is some(top) {
    prove places_held(registry.ranking(key), top.owner) > 0
    prove registry.keys_of(top.owner).has(key)
    prove registry.owner_order().has(top.owner)
    prove registry.keys_of_all(registry.owner_order()).has(key)
  }
}
