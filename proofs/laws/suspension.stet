// The lemmas behind resuming_restores_precedence. It comes to the same whether an owner is
// suspended before or after another owner's change.
part of proved

proof fn suspending_makes_no_room(
  paused: Plugins,
  running: Plugins,
  change: Change,
  sleeper: Text,
) {
  require paused.differs_only_in_status(running, sleeper, :suspended)
  require running.status(sleeper) == :active

  claim is_allowed(paused, change) == is_allowed(running, change)

  prove every key: Text {
    identical(
      paused.rivals(change.owner, key),
      with_suspended(running.rivals(change.owner, key), sleeper, true),
    )
  } by {
    leaving_and_suspending(running.ranking(key), sleeper, true, change.owner)
  }
}

proof fn suspending_commutes_for_keys(
  paused: Plugins,
  running: Plugins,
  change: Change,
  sleeper: Text,
) {
  require change.owner != sleeper or change.action is :replace(_)
  require paused.differs_only_in_status(running, sleeper, :suspended)
  require identical(paused.owner_order(), running.owner_order())

  claim every key: Text {
    identical(
      with_suspended(ranking_after(running, key, change), sleeper, true),
      ranking_after(paused, key, change),
    )
  } by {
    suspending_commutes(
      running.ranking(key),
      key,
      change,
      sleeper,
      setting_of(running, change),
      setting_of(paused, change),
    )
  }
}

proof fn suspending_commutes(
  ranking: Ranking,
  key: Text,
  change: Change,
  sleeper: Text,
  running: Setting,
  paused: Setting,
) {
  require change.owner != sleeper or change.action is :replace(_)
  require identical(paused.order, running.order)
  require paused.status == if change.owner == sleeper { :suspended } else { running.status }

  claim identical(
    with_suspended(after(ranking, key, change, running), sleeper, true),
    after(with_suspended(ranking, sleeper, true), key, change, paused),
  )

  if change.action is :replace(bundle)
      and offer_in(bundle, key, change.owner, running.status) is some(placed) {
    suspending_and_placing(without(ranking, change.owner), placed, running.order, sleeper)
  }

  if change.action is :register(bundle)
      and bundle.find_where(entry => entry.key == key) is some(at) {
    Entry { value, priority, is_exclusive, .. } = bundle[at]
    suspending_and_joining(
      ranking,
      Contender { owner: change.owner, value, priority, is_exclusive },
      sleeper,
    )
  }

  leaving_and_suspending(ranking, sleeper, true, change.owner)
}

proof fn suspending_and_joining(ranking: Ranking, latest: Contender<Text, Text>, sleeper: Text) {
  require latest.owner != sleeper

  claim identical(
    with_suspended(with_latest(ranking, latest), sleeper, true),
    with_latest(with_suspended(ranking, sleeper, true), latest),
  )

  suspending_and_halving(ranking, latest.priority, sleeper)
}

proof fn suspending_and_halving(ranking: Ranking, priority: Int, sleeper: Text) {
  spec paused = with_suspended(ranking, sleeper, true)

  claim identical(
    with_suspended(ranking.filter(other => other.priority > priority), sleeper, true),
    paused.filter(other => other.priority > priority),
  )
  claim identical(
    with_suspended(ranking.filter(other => other.priority <= priority), sleeper, true),
    paused.filter(other => other.priority <= priority),
  )
}

proof fn suspending_and_placing(
  ranking: Ranking,
  placed: Contender<Text, Text>,
  order: [Text],
  sleeper: Text,
) {
  spec paused = with_suspended(ranking, sleeper, true)
  spec marked = Contender { ..placed, is_suspended: placed.is_suspended or placed.owner == sleeper }

  claim identical(
    with_suspended(with_placed(ranking, placed, order), sleeper, true),
    with_placed(paused, marked, order),
  )

  unfold with_placed(ranking, placed, order)
  unfold with_placed(paused, marked, order)
  suspending_and_filtering(
    ranking,
    sleeper,
    it => outranks(order, it, placed),
    it => outranks(order, it, marked),
  )
  suspending_and_filtering(
    ranking,
    sleeper,
    it => not outranks(order, it, placed),
    it => not outranks(order, it, marked),
  )
}

proof fn suspending_and_filtering(
  ranking: Ranking,
  sleeper: Text,
  f: fn(Contender<Text, Text>) -> Bool,
  g: fn(Contender<Text, Text>) -> Bool,
) {
  require every it in ranking {
    f(it) == g(it) and f(it) == g(Contender { ..it, is_suspended: true })
  }

  claim identical(
    with_suspended(ranking.filter(f), sleeper, true),
    with_suspended(ranking, sleeper, true).filter(g),
  )
}

proof fn resuming_undoes_suspending(ranking: Ranking, sleeper: Text) {
  require is_marked(ranking, sleeper, false)

  claim identical(with_suspended(with_suspended(ranking, sleeper, true), sleeper, false), ranking)
}
