// The lemmas behind resuming_restores_precedence. It comes to the same whether an owner is
// suspended before or after another owner's change.
part of proved

proof fn suspending_makes_no_room(
  paused: Plugins,
  running: Plugins,
  change: Change,
  sleeper: Text,
) {
  require change.owner != sleeper and paused.differs_only_in_status(running, sleeper, :suspended)

  claim is_allowed(paused, change) == is_allowed(running, change)
}

proof fn suspending_commutes(ranking: Ranking, key: Text, change: Change, sleeper: Text) {
  require change.owner != sleeper

  claim identical(
    with_suspended(after(ranking, key, change), sleeper, true),
    after(with_suspended(ranking, sleeper, true), key, change),
  )

  if change.action is :register(bundle)
      and bundle.find_where(entry => entry.key == key) is some(at) {
    Entry { value, priority, is_exclusive, .. } = bundle[at]
    suspending_and_joining(
      ranking,
      Contender { owner: change.owner, value, priority, is_exclusive },
      sleeper,
    )
  }

  leaving_and_suspending(ranking, sleeper, true, change.owner)
}

proof fn suspending_and_joining(ranking: Ranking, latest: Contender<Text, Text>, sleeper: Text) {
  require latest.owner != sleeper

  claim identical(
    with_suspended(with_latest(ranking, latest), sleeper, true),
    with_latest(with_suspended(ranking, sleeper, true), latest),
  )

  suspending_and_halving(ranking, latest.priority, sleeper)
}

proof fn suspending_and_halving(ranking: Ranking, priority: Int, sleeper: Text) {
  spec paused = with_suspended(ranking, sleeper, true)

  claim identical(
    with_suspended(ranking.filter(other => other.priority > priority), sleeper, true),
    paused.filter(other => other.priority > priority),
  )
  claim identical(
    with_suspended(ranking.filter(other => other.priority <= priority), sleeper, true),
    paused.filter(other => other.priority <= priority),
  )
}

proof fn resuming_undoes_suspending(ranking: Ranking, sleeper: Text) {
  require is_marked(ranking, sleeper, false)

  claim identical(with_suspended(with_suspended(ranking, sleeper, true), sleeper, false), ranking)
}
