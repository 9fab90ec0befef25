// The lemmas behind the_strongest_offer_wins. Each kind of change keeps a key's ranking in step
// with the history.
part of proved

proof fn history_extends(accepted: [Change], change: Change) {
  spec longer = accepted + [change]

  claim every owner: Text {
    if owner != change.owner {
      identical(standing(longer, owner), standing(accepted, owner))
    }
  }

  claim identical(standing(longer, change.owner), match change.action {
    :register(bundle) => Standing { bundle, registered_at: accepted.size, status: :active }
    :withdraw => none
    :suspend => standing(accepted, change.owner).map(it => Standing { ..it, status: :suspended })
    :resume => standing(accepted, change.owner).map(it => Standing { ..it, status: :active })
  })
}

proof fn ranking_follows(accepted: [Change], change: Change, key: Text, ranking: Ranking) {
  require ranks_offers(accepted, key, ranking)
  require (change.action is :register(_)) == (standing(accepted, change.owner) is none)

  claim ranks_offers(accepted + [change], key, after(ranking, key, change))

  match change.action {
    :register(_) => joining_follows(accepted, change, key, ranking)
    :withdraw => leaving_follows(accepted, change, key, ranking)
    :suspend | :resume => suspending_follows(accepted, change, key, ranking)
  }
}

proof fn joining_follows(accepted: [Change], change: Change, key: Text, ranking: Ranking) {
  require ranks_offers(accepted, key, ranking)
  require change.action is :register(_) and standing(accepted, change.owner) is none

  claim are_offered(accepted + [change], key, after(ranking, key, change))
  claim are_in_order(accepted + [change], after(ranking, key, change))
  claim has_every_offer(accepted + [change], key, after(ranking, key, change))

  history_extends(accepted, change)
  longer = accepted + [change]
  if offer(longer, change.owner, key) is some(latest) {
    prove identical(after(ranking, key, change), with_latest(ranking, latest))
    prove every other in ranking { other.owner != change.owner }
    prove are_in_order(longer, ranking)
    latest_takes_its_place(longer, ranking, latest)
  }
}

proof fn latest_takes_its_place(
  accepted: [Change],
  ranking: Ranking,
  latest: Contender<Text, Text>,
) {
  require are_in_order(accepted, ranking)
  require every other in ranking {
    registered_at(accepted, latest.owner) > registered_at(accepted, other.owner)
  }

  claim are_in_order(accepted, with_latest(ranking, latest))

  halves_rejoin(ranking, latest.priority)
}

proof fn leaving_follows(accepted: [Change], change: Change, key: Text, ranking: Ranking) {
  require ranks_offers(accepted, key, ranking) and change.action is :withdraw

  claim are_offered(accepted + [change], key, after(ranking, key, change))
  claim are_in_order(accepted + [change], after(ranking, key, change))
  claim has_every_offer(accepted + [change], key, after(ranking, key, change))

  history_extends(accepted, change)
}

proof fn suspending_follows(accepted: [Change], change: Change, key: Text, ranking: Ranking) {
  require ranks_offers(accepted, key, ranking) and change.action is :suspend | :resume

  claim are_offered(accepted + [change], key, after(ranking, key, change))
  claim are_in_order(accepted + [change], after(ranking, key, change))
  claim has_every_offer(accepted + [change], key, after(ranking, key, change))

  history_extends(accepted, change)
}
