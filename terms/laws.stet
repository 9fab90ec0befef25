// The terms that the laws use to say what a change does to a registry, and to compare a registry
// with another or with a history. None of this is compiled.
part of proved

// Everything that can be read from a registry follows from its rankings, its statuses, and the
// order of its owners and of their keys.
pub spec fn are_alike(a: Plugins, b: Plugins) -> Bool {
  (every key: Text { identical(a.ranking(key), b.ranking(key)) })
    and (every owner: Text { a.status(owner) == b.status(owner) })
    and place_keys_alike(a, b)
}

// Whether two registries have the same owners in the same order, each with the same keys.
pub spec fn place_keys_alike(a: Plugins, b: Plugins) -> Bool {
  identical(a.owner_order(), b.owner_order())
    and every owner: Text { identical(a.keys_of(owner), b.keys_of(owner)) }
}

spec fn lacks_only(smaller: Plugins, larger: Plugins, owner: Text) -> Bool {
  smaller.has_new_status(larger, owner, none) and every key: Text {
    identical(smaller.ranking(key), without(larger.ranking(key), owner))
  }
}

spec fn places_all_but(smaller: Plugins, larger: Plugins, owner: Text) -> Bool {
  identical(smaller.owner_order(), larger.owner_order().filter(other => other != owner))
    and smaller.has_new_keys(larger, owner, [])
}

spec fn is_allowed(registry: Plugins, change: Change) -> Bool {
  is_registered = registry.status(change.owner) is not none
  match change.action {
    :register(bundle) => registry.accepts(change.owner, bundle)
    :replace(bundle) => is_registered and registry.fits(change.owner, bundle)
    :withdraw | :suspend | :resume => is_registered
  }
}

spec fn status_after(registry: Plugins, change: Change) -> Status? {
  match change.action {
    :register(_) | :resume => :active
    :replace(_) => registry.status(change.owner)
    :suspend => :suspended
    :withdraw => none
  }
}

spec fn keys_after(registry: Plugins, change: Change) -> [Text] {
  match change.action {
    :register(bundle) | :replace(bundle) => keys_in(bundle)
    :suspend | :resume => registry.keys_of(change.owner)
    :withdraw => []
  }
}

spec fn owners_after(owners: [Text], change: Change) -> [Text] {
  match change.action {
    :register(_) => owners + [change.owner]
    :withdraw => owners.filter(other => other != change.owner)
    :replace(_) | :suspend | :resume => owners
  }
}

type Ranking = [Contender<Text, Text>]

// What else a replacement depends on: the order of the owners, and its own owner's status.
data Setting { order: List<Text>, status: Status }

spec fn setting_of(registry: Plugins, change: Change) -> Setting {
  Setting { order: registry.owner_order(), status: registry.status(change.owner) else :active }
}

spec fn ranking_after(registry: Plugins, key: Text, change: Change) -> Ranking {
  after(registry.ranking(key), key, change, setting_of(registry, change))
}

spec fn after(ranking: Ranking, key: Text, change: Change, setting: Setting) -> Ranking {
  match change.action {
    :register(bundle) => with_bundle(ranking, key, change.owner, bundle)
    :replace(bundle) => with_offer(
      ranking,
      change.owner,
      offer_in(bundle, key, change.owner, setting.status),
      setting.order,
    )
    :withdraw => without(ranking, change.owner)
    :suspend => with_suspended(ranking, change.owner, true)
    :resume => with_suspended(ranking, change.owner, false)
  }
}

// Whether a registry has an owner's status, and the keys of its bundle in their order.
pub spec fn knows_owner(registry: Plugins, accepted: [Change], owner: Text) -> Bool {
  if standing(accepted, owner) is some(found) {
    registry.status(owner) == found.status and registry.keys_of(owner) == keys_in(found.bundle)
  } else {
    registry.status(owner) is none
  }
}

// Whether a registry holds what a history says, and nothing else.
spec fn reflects(registry: Plugins, accepted: [Change]) -> Bool {
  (every owner: Text { knows_owner(registry, accepted, owner) })
    and every key: Text { ranks_offers(accepted, key, registry.ranking(key)) }
}

spec fn is_setting_for(
  accepted: [Change],
  owner: Text,
  ranking: Ranking,
  setting: Setting,
) -> Bool {
  standing(accepted, owner)?.status == setting.status
    and setting.order.has(owner)
    and is_in_order(setting.order, ranking)
    and follows_registrations(setting.order, accepted)
}

spec fn has_no_twins(ranking: Ranking) -> Bool {
  every at in 0..ranking.size { not ranking.without(at).has(ranking[at]) }
}

// What `bundle` claims of its result.
spec fn is_read_from(registry: Plugins, owner: Text, saved: [Entry<Text, Text>]) -> Bool {
  registry.status(owner) is not none
    and identical(keys_in(saved), registry.keys_of(owner))
    and every entry in saved { registry.has_entry(owner, entry) }
}

spec fn has_only(smaller: Plugins, larger: Plugins, owners: [Text]) -> Bool {
  identical(smaller.owner_order(), owners)
    and (every key: Text {
      identical(smaller.ranking(key), only(larger.ranking(key), owners))
    })
    and every owner: Text {
      if owners.has(owner) {
        smaller.status(owner) == larger.status(owner)
          and identical(smaller.keys_of(owner), larger.keys_of(owner))
      }
    }
}

spec fn only(ranking: Ranking, owners: [Text]) -> Ranking {
  ranking.filter(it => owners.has(it.owner))
}

// A key's ranking once an owner has registered, and been suspended if it should be.
spec fn joined(
  ranking: Ranking,
  key: Text,
  owner: Text,
  status: Status?,
  saved: [Entry<Text, Text>],
) -> Ranking {
  active = with_bundle(ranking, key, owner, saved)
  if status == :suspended { with_suspended(active, owner, true) } else { active }
}
