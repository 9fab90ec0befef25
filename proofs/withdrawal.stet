// The lemmas behind withdrawal_leaves_no_trace. It comes to the same whether an owner leaves before
// or after any other change.
part of proved

proof fn leaving_makes_room(smaller: Plugins, larger: Plugins, change: Change, leaver: Text) {
  require lacks_only(smaller, larger, leaver)

  claim if change.owner != leaver and is_allowed(larger, change) { is_allowed(smaller, change) }

  prove every key: Text {
    every rival in smaller.ranking(key) { larger.ranking(key).has(rival) }
  }
}

proof fn leaving_commutes(ranking: Ranking, key: Text, change: Change, leaver: Text) {
  require is_ranked(ranking)

  claim if change.owner == leaver {
    identical(without(after(ranking, key, change), leaver), without(ranking, leaver))
  } else {
    identical(
      without(after(ranking, key, change), leaver),
      after(without(ranking, leaver), key, change),
    )
  }

  if change.action is :register(bundle)
      and bundle.find_where(entry => entry.key == key) is some(at) {
    Entry { value, priority, is_exclusive, .. } = bundle[at]
    latest = Contender { owner: change.owner, value, priority, is_exclusive }
    leaving_and_joining(ranking, latest, leaver)
  }

  leaving_and_leaving(ranking, change.owner, leaver)
  leaving_and_suspending(ranking, change.owner, true, leaver)
}

proof fn leaving_and_joining(ranking: Ranking, latest: Contender<Text, Text>, leaver: Text) {
  require is_ranked(ranking)

  spec rest = without(ranking, leaver)

  claim identical(
    without(with_latest(ranking, latest), leaver),
    if latest.owner == leaver { rest } else { with_latest(rest, latest) },
  )

  higher = ranking.filter(other => other.priority > latest.priority)
  others = ranking.filter(other => other.priority <= latest.priority)
  halves_rejoin(ranking, latest.priority)
  leaving_and_halving(ranking, latest.priority, leaver)
  filter_join(higher, others, other => other.owner != leaver)
  filter_join(higher + [latest], others, other => other.owner != leaver)
}

proof fn halves_rejoin(ranking: Ranking, priority: Int) {
  require is_ranked(ranking)

  claim identical(
    ranking,
    ranking.filter(other => other.priority > priority)
      + ranking.filter(other => other.priority <= priority),
  )
}

proof fn leaving_and_halving(ranking: Ranking, priority: Int, leaver: Text) {
  claim identical(
    without(ranking.filter(other => other.priority > priority), leaver),
    without(ranking, leaver).filter(other => other.priority > priority),
  )
  claim identical(
    without(ranking.filter(other => other.priority <= priority), leaver),
    without(ranking, leaver).filter(other => other.priority <= priority),
  )
}

proof fn leaving_and_leaving(ranking: Ranking, owner: Text, leaver: Text) {
  claim identical(
    without(without(ranking, owner), leaver),
    without(without(ranking, leaver), owner),
  )
}

proof fn leaving_and_suspending(ranking: Ranking, owner: Text, is_suspended: Bool, leaver: Text) {
  claim identical(
    without(with_suspended(ranking, owner, is_suspended), leaver),
    with_suspended(without(ranking, leaver), owner, is_suspended),
  )
}
