// The terms that claims use for a history of accepted changes. They're worked out from the history
// alone, and never look at a registry. None of this is compiled.
part of proved

// A bundle that hasn't been withdrawn, and the position in the history of the call that registered
// its owner.
pub spec data Standing { bundle: List<Entry<Text, Text>>, registered_at: Int, status: Status }

pub spec fn standing(accepted: [Change], owner: Text) -> Standing? {
  claim if result is some(found) { 0 <= found.registered_at < accepted.size }

  last = try accepted.last()
  at = accepted.size - 1
  before = standing(accepted[..at], owner)
  if last.owner != owner { return before }
  match last.action {
    :register(bundle) => Standing { bundle, registered_at: at, status: :active }
    :replace(bundle) => Standing { ..(try before), bundle }
    :withdraw => none
    :suspend => Standing { ..(try before), status: :suspended }
    :resume => Standing { ..(try before), status: :active }
  }
}

// What an owner's standing bundle offers for a key.
pub spec fn offer(accepted: [Change], owner: Text, key: Text) -> Contender<Text, Text>? {
  Standing { bundle, status, .. } = try standing(accepted, owner)
  at = try bundle.find_where(entry => entry.key == key)
  Entry { value, priority, is_exclusive, .. } = bundle[at]
  Contender { owner, value, priority, is_exclusive, is_suspended: status == :suspended }
}

// The higher priority wins, and the later registration breaks a tie.
pub spec fn beats(accepted: [Change], a: Contender<Text, Text>, b: Contender<Text, Text>) -> Bool {
  if a.priority != b.priority { return a.priority > b.priority }
  registered_at(accepted, a.owner) > registered_at(accepted, b.owner)
}

spec fn registered_at(accepted: [Change], owner: Text) -> Int {
  standing(accepted, owner)?.registered_at else -1
}

// Whether a list has only standing offers for a key.
pub spec fn are_offered(accepted: [Change], key: Text, ranking: Ranking) -> Bool {
  every contender in ranking { offer(accepted, contender.owner, key) == contender }
}

// Whether each contender beats all of those that follow it.
pub spec fn are_in_order(accepted: [Change], ranking: Ranking) -> Bool {
  every i, lower in ranking {
    every j in 0..i { beats(accepted, ranking[j], lower) }
  }
}

// The owners that are registered now, earliest registration first.
pub spec fn standing_owners(accepted: [Change]) -> [Text] {
  last = accepted.last() else return []
  before = standing_owners(accepted[..accepted.size - 1])
  match last.action {
    :register(_) => before + [last.owner]
    :withdraw => before.filter(owner => owner != last.owner)
    :replace(_) | :suspend | :resume => before
  }
}

// Whether an order has just the registered owners, each after those that registered before it.
spec fn follows_registrations(order: [Text], accepted: [Change]) -> Bool {
  opaque
  every a: Text {
    order.has(a) == (standing(accepted, a) is not none) and every b: Text {
      comes_after(order, a, b) == (registered_at(accepted, a) > registered_at(accepted, b))
    }
  }
}

// The keys of those owners' bundles, each where it's first met, if an active owner offers it.
pub spec fn keys_to_list(accepted: [Change]) -> [Text] {
  offered = standing_owners(accepted).flat_map(owner => standing_keys(accepted, owner))
  without_repeats(offered).filter(key => has_active_offer(accepted, key))
}

spec fn standing_keys(accepted: [Change], owner: Text) -> [Text] {
  if standing(accepted, owner) is some(found) { keys_in(found.bundle) } else { [] }
}

spec fn has_active_offer(accepted: [Change], key: Text) -> Bool {
  any owner: Text {
    offer(accepted, owner, key) is some(offered) and not offered.is_suspended
  }
}

spec fn ranks_offers(accepted: [Change], key: Text, ranking: Ranking) -> Bool {
  are_offered(accepted, key, ranking)
    and are_in_order(accepted, ranking)
    and has_every_offer(accepted, key, ranking)
}

spec fn has_every_offer(accepted: [Change], key: Text, ranking: Ranking) -> Bool {
  every owner: Text {
    if offer(accepted, owner, key) is not none { places_held(ranking, owner) > 0 }
  }
}
