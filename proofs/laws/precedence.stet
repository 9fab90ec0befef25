// The lemmas behind the_strongest_offer_wins. Each kind of change keeps a key's ranking in step
// with the history.
part of proved

proof fn history_extends(accepted: [Change], change: Change) {
  spec longer = accepted + [change]

  claim every owner: Text {
    if owner != change.owner {
      identical(standing(longer, owner), standing(accepted, owner))
    }
  }

  claim identical(standing(longer, change.owner), match change.action {
    :register(bundle) => Standing { bundle, registered_at: accepted.size, status: :active }
    :replace(bundle) => standing(accepted, change.owner).map(it => Standing { ..it, bundle })
    :withdraw => none
    :suspend => standing(accepted, change.owner).map(it => Standing { ..it, status: :suspended })
    :resume => standing(accepted, change.owner).map(it => Standing { ..it, status: :active })
  })
}

proof fn ranking_follows(
  accepted: [Change],
  change: Change,
  key: Text,
  ranking: Ranking,
  setting: Setting,
) {
  require ranks_offers(accepted, key, ranking)
  require (change.action is :register(_)) == (standing(accepted, change.owner) is none)
  require if change.action is :replace(_) {
    is_setting_for(accepted, change.owner, ranking, setting)
  }

  claim ranks_offers(accepted + [change], key, after(ranking, key, change, setting))

  match change.action {
    :register(_) => joining_follows(accepted, change, key, ranking, setting)
    :replace(_) => replacing_follows(accepted, change, key, ranking, setting)
    :withdraw => leaving_follows(accepted, change, key, ranking, setting)
    :suspend | :resume => suspending_follows(accepted, change, key, ranking, setting)
  }
}

proof fn joining_follows(
  accepted: [Change],
  change: Change,
  key: Text,
  ranking: Ranking,
  setting: Setting,
) {
  require ranks_offers(accepted, key, ranking)
  require change.action is :register(_) and standing(accepted, change.owner) is none

  claim are_offered(accepted + [change], key, after(ranking, key, change, setting))
  claim are_in_order(accepted + [change], after(ranking, key, change, setting))
  claim has_every_offer(accepted + [change], key, after(ranking, key, change, setting))

  history_extends(accepted, change)
  longer = accepted + [change]
  if offer(longer, change.owner, key) is some(latest) {
    prove identical(after(ranking, key, change, setting), with_latest(ranking, latest))
    prove every other in ranking { other.owner != change.owner }
    prove are_in_order(longer, ranking)
    latest_takes_its_place(longer, ranking, latest)
  }
}

proof fn latest_takes_its_place(
  accepted: [Change],
  ranking: Ranking,
  latest: Contender<Text, Text>,
) {
  require are_in_order(accepted, ranking)
  require every other in ranking {
    registered_at(accepted, latest.owner) > registered_at(accepted, other.owner)
  }

  claim are_in_order(accepted, with_latest(ranking, latest))

  halves_rejoin(ranking, latest.priority)
}

proof fn leaving_follows(
  accepted: [Change],
  change: Change,
  key: Text,
  ranking: Ranking,
  setting: Setting,
) {
  require ranks_offers(accepted, key, ranking) and change.action is :withdraw

  claim are_offered(accepted + [change], key, after(ranking, key, change, setting))
  claim are_in_order(accepted + [change], after(ranking, key, change, setting))
  claim has_every_offer(accepted + [change], key, after(ranking, key, change, setting))

  history_extends(accepted, change)
}

proof fn suspending_follows(
  accepted: [Change],
  change: Change,
  key: Text,
  ranking: Ranking,
  setting: Setting,
) {
  require ranks_offers(accepted, key, ranking) and change.action is :suspend | :resume

  claim are_offered(accepted + [change], key, after(ranking, key, change, setting))
  claim are_in_order(accepted + [change], after(ranking, key, change, setting))
  claim has_every_offer(accepted + [change], key, after(ranking, key, change, setting))

  history_extends(accepted, change)
}

proof fn replacing_follows(
  accepted: [Change],
  change: Change,
  key: Text,
  ranking: Ranking,
  setting: Setting,
) {
  require ranks_offers(accepted, key, ranking) and change.action is :replace(_)
  require is_setting_for(accepted, change.owner, ranking, setting)

  claim are_offered(accepted + [change], key, after(ranking, key, change, setting))
  claim are_in_order(accepted + [change], after(ranking, key, change, setting))
  claim has_every_offer(accepted + [change], key, after(ranking, key, change, setting))

  history_extends(accepted, change)
  longer = accepted + [change]
  others = without(ranking, change.owner)
  replaced = after(ranking, key, change, setting)
  prove are_offered(longer, key, others)
  leaving_keeps_order(setting.order, ranking, change.owner)
  if offer(longer, change.owner, key) is some(placed) {
    placing_adds(others, placed, setting.order)
  }

  owners_follow_change(setting.order, accepted, change)
  orders_agree(setting.order, longer, replaced)
}

proof fn orders_agree(order: [Text], accepted: [Change], ranking: Ranking) {
  require follows_registrations(order, accepted) and is_in_order(order, ranking)

  claim are_in_order(accepted, ranking)
}

proof fn order_follows(registry: Plugins, accepted: [Change], change: Change) {
  require follows_registrations(registry.owner_order(), accepted)

  claim if is_allowed(registry, change) {
    follows_registrations(owners_after(registry.owner_order(), change), accepted + [change])
  } by {
    owners_follow_change(registry.owner_order(), accepted, change)
  }
}

proof fn owners_follow_change(order: [Text], accepted: [Change], change: Change) {
  require follows_registrations(order, accepted)
  require if change.action is :register(_) { not order.has(change.owner) }

  claim follows_registrations(owners_after(order, change), accepted + [change])

  prove every a: Text {
    every b: Text {
      comes_after(owners_after(order, change), a, b)
        == (registered_at(accepted + [change], a) > registered_at(accepted + [change], b))
    }
  } by {
    pair_follows_change(order, accepted, change, a, b)
  }
}

proof fn pair_follows_change(order: [Text], accepted: [Change], change: Change, a: Text, b: Text) {
  require follows_registrations(order, accepted)
  require if change.action is :register(_) { not order.has(change.owner) }

  spec longer = accepted + [change]

  claim owners_after(order, change).has(a) == (standing(longer, a) is not none)
  claim comes_after(owners_after(order, change), a, b)
    == (registered_at(longer, a) > registered_at(longer, b))

  history_extends(accepted, change)
  prove comes_after(order, a, b) == (registered_at(accepted, a) > registered_at(accepted, b))
  prove owners_after(order, change).has(b) == (standing(longer, b) is not none)
  if change.action is :withdraw { others_keep_order(order, change.owner) }
}

proof fn order_has_no_twins(accepted: [Change], ranking: Ranking) {
  require are_in_order(accepted, ranking)

  claim has_no_twins(ranking)
}
