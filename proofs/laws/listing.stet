// The lemmas behind the laws about the order of the visible keys.
part of proved

proof fn listing_follows(registry: Plugins, accepted: [Change]) {
  require reflects(registry, accepted)
    and identical(registry.owner_order(), standing_owners(accepted))

  claim identical(registry.listing(), keys_to_list(accepted))

  prove every owner: Text {
    identical(registry.keys_of(owner), standing_keys(accepted, owner))
  }

  prove every key: Text {
    (shown(registry.ranking(key)) is not none) == has_active_offer(accepted, key)
  } by {
    shown_if_offered(accepted, key, registry.ranking(key))
  }
}

proof fn shown_if_offered(accepted: [Change], key: Text, ranking: Ranking) {
  require ranks_offers(accepted, key, ranking)

  claim (shown(ranking) is not none) == has_active_offer(accepted, key)
}

proof fn leaving_commutes_for_owners(owners: [Text], change: Change, leaver: Text) {
  spec rest = owners.filter(other => other != leaver)

  claim identical(
    owners_after(owners, change).filter(other => other != leaver),
    if change.owner == leaver { rest } else { owners_after(rest, change) },
  )
}

proof fn filters_commute<T: Exact>(items: [T], f: fn(T) -> Bool, g: fn(T) -> Bool) {
  claim identical(items.filter(f).filter(g), items.filter(g).filter(f))
}

proof fn same_places(a: Plugins, b: Plugins) {
  require place_keys_alike(a, b)

  claim identical(a.keys_of_all(a.owner_order()), b.keys_of_all(b.owner_order()))

  flat_map_same(
    a.owner_order(),
    owner => a.keys_of(owner),
    b.owner_order(),
    owner => b.keys_of(owner),
  )
}

proof fn alike_list_alike(a: Plugins, b: Plugins) {
  require are_alike(a, b)

  claim identical(a.listing(), b.listing())

  same_places(a, b)
  filter_same(
    without_repeats(a.keys_of_all(a.owner_order())),
    key => shown(a.ranking(key)) is not none,
    key => shown(b.ranking(key)) is not none,
  )
}

// Both listings are filtered from one list of places.
proof fn common_keys_keep_order(a: Plugins, b: Plugins) {
  require place_keys_alike(a, b)

  claim identical(
    a.listing().filter(key => b.listing().has(key)),
    b.listing().filter(key => a.listing().has(key)),
  )

  same_places(a, b)
  overlaps_agree(
    without_repeats(a.keys_of_all(a.owner_order())),
    key => shown(a.ranking(key)) is not none,
    key => shown(b.ranking(key)) is not none,
  )
}

proof fn overlaps_agree(items: [Text], f: fn(Text) -> Bool, g: fn(Text) -> Bool) {
  claim identical(
    items.filter(f).filter(item => items.filter(g).has(item)),
    items.filter(g).filter(item => items.filter(f).has(item)),
  )

  filter_same(items.filter(f), item => items.filter(g).has(item), g)
  filter_same(items.filter(g), item => items.filter(f).has(item), f)
  filters_commute(items, f, g)
}
