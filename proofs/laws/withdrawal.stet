// The lemmas behind withdrawal_leaves_no_trace. It comes to the same whether an owner leaves before
// or after any other change.
part of proved

proof fn leaving_makes_room(smaller: Plugins, larger: Plugins, change: Change, leaver: Text) {
  require lacks_only(smaller, larger, leaver)

  claim if change.owner != leaver and is_allowed(larger, change) { is_allowed(smaller, change) }

  prove every key: Text {
    every rival in smaller.rivals(change.owner, key) { larger.rivals(change.owner, key).has(rival) }
  }
}

proof fn leaving_commutes_for_keys(
  smaller: Plugins,
  larger: Plugins,
  change: Change,
  leaver: Text,
) {
  require lacks_only(smaller, larger, leaver) and places_all_but(smaller, larger, leaver)

  claim every key: Text {
    identical(
      without(ranking_after(larger, key, change), leaver),
      if change.owner == leaver {
        smaller.ranking(key)
      } else {
        ranking_after(smaller, key, change)
      },
    )
  } by {
    leaving_commutes(
      larger.ranking(key),
      key,
      change,
      leaver,
      setting_of(larger, change),
      setting_of(smaller, change),
    )
  }
}

proof fn leaving_commutes(
  ranking: Ranking,
  key: Text,
  change: Change,
  leaver: Text,
  larger: Setting,
  smaller: Setting,
) {
  require is_ranked(ranking) and is_in_order(larger.order, ranking)
  require identical(smaller.order, larger.order.filter(other => other != leaver))
  require change.owner == leaver or smaller.status == larger.status

  claim if change.owner == leaver {
    identical(without(after(ranking, key, change, larger), leaver), without(ranking, leaver))
  } else {
    identical(
      without(after(ranking, key, change, larger), leaver),
      after(without(ranking, leaver), key, change, smaller),
    )
  }

  if change.action is :replace(bundle)
      and offer_in(bundle, key, change.owner, larger.status) is some(placed) {
    leaving_keeps_order(larger.order, ranking, change.owner)
    leaving_and_placing(without(ranking, change.owner), placed, larger.order, leaver)
  }

  if change.action is :register(bundle)
      and bundle.find_where(entry => entry.key == key) is some(at) {
    Entry { value, priority, is_exclusive, .. } = bundle[at]
    latest = Contender { owner: change.owner, value, priority, is_exclusive }
    leaving_and_joining(ranking, latest, leaver)
  }

  leaving_and_leaving(ranking, change.owner, leaver)
  leaving_and_suspending(ranking, change.owner, true, leaver)
}

proof fn leaving_and_joining(ranking: Ranking, latest: Contender<Text, Text>, leaver: Text) {
  require is_ranked(ranking)

  spec rest = without(ranking, leaver)

  claim identical(
    without(with_latest(ranking, latest), leaver),
    if latest.owner == leaver { rest } else { with_latest(rest, latest) },
  )

  higher = ranking.filter(other => other.priority > latest.priority)
  others = ranking.filter(other => other.priority <= latest.priority)
  halves_rejoin(ranking, latest.priority)
  leaving_and_halving(ranking, latest.priority, leaver)
  filter_join(higher, others, other => other.owner != leaver)
  filter_join(higher + [latest], others, other => other.owner != leaver)
}

proof fn halves_rejoin(ranking: Ranking, priority: Int) {
  require is_ranked(ranking)

  claim identical(
    ranking,
    ranking.filter(other => other.priority > priority)
      + ranking.filter(other => other.priority <= priority),
  )
}

proof fn leaving_and_halving(ranking: Ranking, priority: Int, leaver: Text) {
  claim identical(
    without(ranking.filter(other => other.priority > priority), leaver),
    without(ranking, leaver).filter(other => other.priority > priority),
  )
  claim identical(
    without(ranking.filter(other => other.priority <= priority), leaver),
    without(ranking, leaver).filter(other => other.priority <= priority),
  )
}

proof fn leaving_and_placing(
  ranking: Ranking,
  placed: Contender<Text, Text>,
  order: [Text],
  leaver: Text,
) {
  require is_in_order(order, ranking)

  spec rest = without(ranking, leaver)
  spec shorter = order.filter(other => other != leaver)

  claim identical(
    without(with_placed(ranking, placed, order), leaver),
    if placed.owner == leaver { rest } else { with_placed(rest, placed, shorter) },
  )

  above = ranking.filter(it => outranks(order, it, placed))
  below = ranking.filter(it => not outranks(order, it, placed))
  unfold with_placed(ranking, placed, order)
  filter_join(above + [placed], below, it => it.owner != leaver)
  filter_join(above, [placed], it => it.owner != leaver)
  if placed.owner == leaver {
    sides_rejoin(ranking, placed, order)
    filter_join(above, below, it => it.owner != leaver)
  } else {
    unfold with_placed(rest, placed, shorter)
    others_keep_order(order, leaver)
    filters_commute(ranking, it => outranks(order, it, placed), it => it.owner != leaver)
    filters_commute(ranking, it => not outranks(order, it, placed), it => it.owner != leaver)
    filter_same(rest, it => outranks(order, it, placed), it => outranks(shorter, it, placed))
    filter_same(
      rest,
      it => not outranks(order, it, placed),
      it => not outranks(shorter, it, placed),
    )
  }
}

proof fn sides_rejoin(ranking: Ranking, placed: Contender<Text, Text>, order: [Text]) {
  require is_in_order(order, ranking)

  claim identical(
    ranking,
    ranking.filter(it => outranks(order, it, placed))
      + ranking.filter(it => not outranks(order, it, placed)),
  )

  at = ranking.find_where(it => not outranks(order, it, placed)) else ranking.size
  sides_meet_at(ranking, placed, order, at)
}

proof fn leaving_and_leaving(ranking: Ranking, owner: Text, leaver: Text) {
  claim identical(
    without(without(ranking, owner), leaver),
    without(without(ranking, leaver), owner),
  )
}

proof fn leaving_and_suspending(ranking: Ranking, owner: Text, is_suspended: Bool, leaver: Text) {
  claim identical(
    without(with_suspended(ranking, owner, is_suspended), leaver),
    with_suspended(without(ranking, leaver), owner, is_suspended),
  )
}
