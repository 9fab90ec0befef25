// The lemmas behind the laws about a bundle that is read back, and then handed in again.
part of proved

proof fn saved_fits(registry: Plugins, owner: Text, saved: [Entry<Text, Text>]) {
  require is_read_from(registry, owner, saved)

  claim registry.fits(owner, saved)
}

proof fn bundle_follows(
  registry: Plugins,
  accepted: [Change],
  owner: Text,
  saved: [Entry<Text, Text>],
) {
  require reflects(registry, accepted) and is_read_from(registry, owner, saved)

  claim standing(accepted, owner) is some(found) and found.bundle == saved

  saved_fits(registry, owner, saved)
  prove knows_owner(registry, accepted, owner)
  if standing(accepted, owner) is some(own) {
    prove every at in 0..saved.size { own.bundle[at].key == saved[at].key } by {
      prove keys_in(own.bundle)[at] == keys_in(saved)[at]
    }

    prove every at in 0..saved.size { own.bundle[at] == saved[at] } by {
      prove are_offered(accepted, saved[at].key, registry.ranking(saved[at].key))
      prove registry.has_entry(owner, saved[at])
    }
  }
}

// A saved bundle offers for each key just what its owner has there.
proof fn saved_offers(
  registry: Plugins,
  owner: Text,
  status: Status,
  saved: [Entry<Text, Text>],
  key: Text,
) {
  require is_read_from(registry, owner, saved) and registry.status(owner) == status

  claim if offer_in(saved, key, owner, status) is some(offered) {
    registry.ranking(key).has(offered)
  } else {
    places_held(registry.ranking(key), owner) == 0
  }

  prove is_marked(registry.ranking(key), owner, status == :suspended)

  if saved.find_where(entry => entry.key == key) is none { prove keys_in(saved).count_of(key) == 0 }
}

proof fn replacing_keeps_rivals(
  start: Plugins,
  owner: Text,
  bundle: [Entry<Text, Text>],
  key: Text,
) {
  claim identical(without(start.ranking_with(owner, bundle, key), owner), start.rivals(owner, key))

  leaving_keeps_order(start.owner_order(), start.ranking(key), owner)
  if start.status(owner) is some(status) and offer_in(bundle, key, owner, status) is some(placed) {
    leaving_and_placing(start.rivals(owner, key), placed, start.owner_order(), owner)
  }
}

proof fn saved_goes_back(start: Plugins, now: Plugins, owner: Text, saved: [Entry<Text, Text>]) {
  require is_read_from(start, owner, saved)
  require now.status(owner) == start.status(owner)
    and identical(now.owner_order(), start.owner_order())
  require every key: Text { identical(now.rivals(owner, key), start.rivals(owner, key)) }

  claim now.fits(owner, saved)
  claim every key: Text {
    identical(now.ranking_with(owner, saved, key), start.ranking(key))
  } by {
    reloading_changes_nothing(start, owner, saved, key)
  }

  saved_fits(start, owner, saved)
}

proof fn reloading_changes_nothing(
  start: Plugins,
  owner: Text,
  saved: [Entry<Text, Text>],
  key: Text,
) {
  require is_read_from(start, owner, saved)

  claim identical(start.ranking_with(owner, saved, key), start.ranking(key))

  if start.status(owner) is some(status) {
    saved_offers(start, owner, status, saved, key)
    if offer_in(saved, key, owner, status) is some(offered) {
      contender_goes_back(start.ranking(key), offered, start.owner_order())
    }
  }
}

// The order leaves a contender only one place, which is where it was.
proof fn contender_goes_back(ranking: Ranking, own: Contender<Text, Text>, order: [Text]) {
  require is_in_order(order, ranking) and ranking.has(own) and places_held(ranking, own.owner) <= 1

  claim identical(with_placed(without(ranking, own.owner), own, order), ranking)

  at = ranking.find(own) else 0
  leaving_removes_place(ranking, at)
  others = ranking[..at] + ranking[at + 1..]
  placed_at(others, own, order, at)
}

proof fn all_owners_have_all(fresh: Plugins, actual: Plugins) {
  require has_only(fresh, actual, actual.owner_order())

  claim are_alike(fresh, actual)

  prove every key: Text { identical(fresh.ranking(key), actual.ranking(key)) } by {
    filter_all(actual.ranking(key), it => actual.owner_order().has(it.owner))
  }
}

proof fn next_owner_joins(fresh: Plugins, actual: Plugins, done: Int, saved: [Entry<Text, Text>]) {
  spec order = actual.owner_order()

  require 0 <= done < order.size and has_only(fresh, actual, order[..done])
  require is_read_from(actual, order[done], saved)

  claim fresh.accepts(order[done], saved)
  claim identical(order[..done + 1], order[..done] + [order[done]])
  claim every key: Text {
    identical(
      joined(fresh.ranking(key), key, order[done], actual.status(order[done]), saved),
      only(actual.ranking(key), order[..done + 1]),
    )
  } by {
    next_owner_joins_key(actual, done, saved, key)
  }

  saved_fits(actual, order[done], saved)
  prove not order[..done].has(order[done])
  prove every key: Text {
    every rival in fresh.rivals(order[done], key) { actual.rivals(order[done], key).has(rival) }
  }
}

proof fn next_owner_joins_key(actual: Plugins, done: Int, saved: [Entry<Text, Text>], key: Text) {
  spec order = actual.owner_order()
  spec ranking = actual.ranking(key)

  require 0 <= done < order.size and is_read_from(actual, order[done], saved)

  claim identical(
    joined(only(ranking, order[..done]), key, order[done], actual.status(order[done]), saved),
    only(ranking, order[..done + 1]),
  )

  owner = order[done]
  status = actual.status(owner) else :active
  saved_offers(actual, owner, status, saved, key)
  only_one_fewer(ranking, order, done)
  if offer_in(saved, key, owner, status) is some(own) {
    latest_goes_back(ranking, own, order, done)
    suspending_the_latest(only(ranking, order[..done]), Contender { ..own, is_suspended: false })
  }
}

proof fn only_one_fewer(ranking: Ranking, order: [Text], done: Int) {
  require 0 <= done < order.size and order.all_distinct(owner => owner)

  claim identical(
    without(only(ranking, order[..done + 1]), order[done]),
    only(ranking, order[..done]),
  )
  claim places_held(only(ranking, order[..done + 1]), order[done])
    <= places_held(ranking, order[done])

  owner = order[done]
  fewer = order[..done]
  more = order[..done + 1]
  filters_merge(
    ranking,
    it => more.has(it.owner),
    it => it.owner != owner,
    it => fewer.has(it.owner),
  )
}

proof fn filters_merge<T: Exact>(
  items: [T],
  f: fn(T) -> Bool,
  g: fn(T) -> Bool,
  both: fn(T) -> Bool,
) {
  require every item in items { both(item) == (f(item) and g(item)) }

  claim identical(items.filter(f).filter(g), items.filter(both))
}

// Among the owners up to this one, it's the latest, so registering gives it the place that it had.
proof fn latest_goes_back(ranking: Ranking, own: Contender<Text, Text>, order: [Text], done: Int) {
  require 0 <= done < order.size and order.all_distinct(owner => owner) and own.owner == order[done]
  require is_in_order(order, ranking) and ranking.has(own) and places_held(ranking, own.owner) <= 1

  claim identical(with_latest(only(ranking, order[..done]), own), only(ranking, order[..done + 1]))

  before = only(ranking, order[..done])
  only_one_fewer(ranking, order, done)
  only_keeps_order(ranking, order, order[..done + 1])
  contender_goes_back(only(ranking, order[..done + 1]), own, order)
  prove position_in(order, own.owner) == done
  prove every it in before { position_in(order, it.owner) < done }
  unfold with_placed(before, own, order)
  filter_same(before, it => it.priority > own.priority, it => outranks(order, it, own))
}

proof fn only_keeps_order(ranking: Ranking, order: [Text], owners: [Text]) {
  require is_in_order(order, ranking)

  claim is_in_order(order, only(ranking, owners))
}

proof fn suspending_the_latest(ranking: Ranking, latest: Contender<Text, Text>) {
  require places_held(ranking, latest.owner) == 0

  claim identical(
    with_suspended(with_latest(ranking, latest), latest.owner, true),
    with_latest(ranking, Contender { ..latest, is_suspended: true }),
  )

  suspending_and_halving(ranking, latest.priority, latest.owner)
}
