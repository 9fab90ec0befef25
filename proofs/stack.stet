// The lemmas about a ranking. Most show that it follows the order of the owners, whatever the
// change.
part of stack

// Splitting a ranking by priority is the same as cutting it where the priorities cross that level.
proof fn splits_at<Owner, Value>(ranking: [Contender<Owner, Value>], at: Int, priority: Int) {
  require 0 <= at <= ranking.size
  require every above in ranking[..at] { above.priority > priority }
  require every below in ranking[at..] { below.priority <= priority }

  claim identical(ranking.filter(other => other.priority > priority), ranking[..at])
  claim identical(ranking.filter(other => other.priority <= priority), ranking[at..])

  filter_none(ranking[at..], other => other.priority > priority)
}

pub proof fn placed_at<Owner: Equal, Value>(
  ranking: [Contender<Owner, Value>],
  placed: Contender<Owner, Value>,
  order: [Owner],
  at: Int,
) {
  require is_place_for(ranking, placed, order, at)

  claim identical(with_placed(ranking, placed, order), ranking[..at] + [placed] + ranking[at..])

  unfold with_placed(ranking, placed, order)
  sides_meet_at(ranking, placed, order, at)
}

pub proof fn sides_meet_at<Owner: Equal, Value>(
  ranking: [Contender<Owner, Value>],
  placed: Contender<Owner, Value>,
  order: [Owner],
  at: Int,
) {
  require is_place_for(ranking, placed, order, at)

  claim identical(ranking.filter(other => outranks(order, other, placed)), ranking[..at])
  claim identical(ranking.filter(other => not outranks(order, other, placed)), ranking[at..])

  prove identical(ranking, ranking[..at] + ranking[at..])

  filter_all(ranking[..at], other => outranks(order, other, placed))
  filter_none(ranking[at..], other => outranks(order, other, placed))
  filter_join(ranking[..at], ranking[at..], other => outranks(order, other, placed))
  filter_none(ranking[..at], other => not outranks(order, other, placed))
  filter_all(ranking[at..], other => not outranks(order, other, placed))
  filter_join(ranking[..at], ranking[at..], other => not outranks(order, other, placed))
}

// Placing a contender adds it to the others, and does nothing else.
pub proof fn placing_adds<Owner: Equal, Value>(
  ranking: [Contender<Owner, Value>],
  placed: Contender<Owner, Value>,
  order: [Owner],
) {
  require is_in_order(order, ranking)
  require order.has(placed.owner) and places_held(ranking, placed.owner) == 0

  spec after = with_placed(ranking, placed, order)

  claim is_in_order(order, after)
  claim after.size == ranking.size + 1
  claim is_marked(after, placed.owner, placed.is_suspended)
  claim keeps_other_marks(ranking, after, placed.owner)
  claim every owner: Owner {
    places_held(after, owner) == if owner == placed.owner { 1 } else { places_held(ranking, owner) }
  }

  claim every contender in after {
    identical(contender, placed) or any other in ranking { identical(contender, other) }
  }

  unfold is_in_order(order, ranking)
  at = ranking.find_where(other => not outranks(order, other, placed)) else ranking.size
  placed_at(ranking, placed, order, at)
  prove every other in ranking { other.owner != placed.owner }
  prove every i in at..ranking.size { outranks(order, placed, ranking[i]) }
  unfold is_in_order(order, after)
}

pub proof fn leaving_keeps_order<Owner: Equal, Value>(
  order: [Owner],
  ranking: [Contender<Owner, Value>],
  leaver: Owner,
) {
  require is_in_order(order, ranking)

  claim is_in_order(order, without(ranking, leaver))

  unfold is_in_order(order, ranking)
  unfold is_in_order(order, without(ranking, leaver))
}

// The leaver goes from the order too.
pub proof fn withdrawing_keeps_order<Owner: Equal, Value>(
  order: [Owner],
  ranking: [Contender<Owner, Value>],
  leaver: Owner,
) {
  require is_in_order(order, ranking)

  spec rest = order.filter(other => other != leaver)

  claim is_in_order(rest, without(ranking, leaver))

  leaving_keeps_order(order, ranking, leaver)
  others_keep_order(order, leaver)
  prove every other in without(ranking, leaver) { other.owner != leaver }
  unfold is_in_order(order, without(ranking, leaver))
  unfold is_in_order(rest, without(ranking, leaver))
}

pub proof fn others_keep_order<Owner: Equal>(order: [Owner], leaver: Owner) {
  spec rest = order.filter(other => other != leaver)

  claim every a: Owner {
    every b: Owner {
      if a != leaver and b != leaver { comes_after(rest, a, b) == comes_after(order, a, b) }
    }
  } by {
    pair_keeps_order(order, leaver, a, b)
  }
}

proof fn pair_keeps_order<Owner: Equal>(order: [Owner], leaver: Owner, a: Owner, b: Owner) {
  spec rest = order.filter(other => other != leaver)

  claim if a != leaver and b != leaver { comes_after(rest, a, b) == comes_after(order, a, b) }

  if order.last() is some(last) {
    earlier = order[..order.size - 1]
    pair_keeps_order(earlier, leaver, a, b)
    prove identical(order, earlier + [last])
    filter_join(earlier, [last], other => other != leaver)
    arriving_moves_nobody(earlier, last)
    arriving_moves_nobody(earlier.filter(other => other != leaver), last)
  }
}

pub proof fn arriving_moves_nobody<Owner: Equal>(order: [Owner], latest: Owner) {
  claim every owner: Owner {
    position_in(order + [latest], owner)
      == if owner == latest and not order.has(latest) {
        order.size
      } else {
        position_in(order, owner)
      }
  }
}

pub proof fn arriving_keeps_order<Owner: Equal, Value>(
  order: [Owner],
  ranking: [Contender<Owner, Value>],
  latest: Owner,
) {
  require is_in_order(order, ranking)

  claim is_in_order(order + [latest], ranking)

  arriving_moves_nobody(order, latest)
  unfold is_in_order(order, ranking)
  unfold is_in_order(order + [latest], ranking)
}

// The latest owner wins every tie, so its place doesn't depend on the rest of the order.
pub proof fn latest_is_placed<Owner: Equal, Value>(
  order: [Owner],
  ranking: [Contender<Owner, Value>],
  latest: Contender<Owner, Value>,
) {
  require is_in_order(order, ranking) and not order.has(latest.owner)

  spec longer = order + [latest.owner]

  claim identical(with_latest(ranking, latest), with_placed(ranking, latest, longer))

  arriving_moves_nobody(order, latest.owner)
  unfold is_in_order(order, ranking)
  unfold with_placed(ranking, latest, longer)
  filter_same(ranking, it => it.priority > latest.priority, it => outranks(longer, it, latest))
  filter_same(ranking, it => it.priority <= latest.priority, it => not outranks(longer, it, latest))
}

pub proof fn suspending_keeps_order<Owner: Equal, Value>(
  order: [Owner],
  ranking: [Contender<Owner, Value>],
  owner: Owner,
  is_suspended: Bool,
) {
  require is_in_order(order, ranking)

  claim is_in_order(order, with_suspended(ranking, owner, is_suspended))

  unfold is_in_order(order, ranking)
  unfold is_in_order(order, with_suspended(ranking, owner, is_suspended))
}

// Filtering out an owner that holds one place is the same as removing that place.
pub proof fn leaving_removes_place<Owner: Equal, Value>(
  ranking: [Contender<Owner, Value>],
  at: Int,
) {
  require 0 <= at < ranking.size

  spec owner = ranking[at].owner

  claim if places_held(ranking, owner) == 1 {
    identical(without(ranking, owner), ranking[..at] + ranking[at + 1..])
  }
}

// When one owner leaves, any other is still marked as it was.
pub proof fn leaving_keeps_marks<Owner: Equal, Value>(
  ranking: [Contender<Owner, Value>],
  leaver: Owner,
  owner: Owner,
  is_suspended: Bool,
) {
  require is_marked(ranking, owner, is_suspended)

  claim is_marked(without(ranking, leaver), owner, owner != leaver and is_suspended)
}

pub proof fn suspending_one_more<Owner: Equal, Value>(
  ranking: [Contender<Owner, Value>],
  owners: [Owner],
  next: Owner,
  is_suspended: Bool,
) {
  spec so_far = with_all_suspended(ranking, owners, is_suspended)
  spec after = with_all_suspended(ranking, owners + [next], is_suspended)

  claim identical(after, with_suspended(so_far, next, is_suspended))
  claim if places_held(ranking, next) == 0 { identical(after, so_far) }
}

pub proof fn single_places_are_distinct<Owner: Equal, Value>(ranking: [Contender<Owner, Value>]) {
  require every owner: Owner { places_held(ranking, owner) <= 1 }

  claim has_distinct_owners(ranking)

  prove every i, lower in ranking { places_held(ranking[..i], lower.owner) == 0 } by {
    prove identical(ranking, ranking[..i] + [lower] + ranking[i + 1..])
    prove places_held(ranking, lower.owner) <= 1
  }
}

// If nobody has moved, the winners' positions tell whether the visible value has changed.
pub proof fn handover_shows_change<Owner: Equal, Value: Equal>(
  before: [Contender<Owner, Value>],
  after: [Contender<Owner, Value>],
) {
  require has_distinct_owners(before) and have_same_offers(before, after)

  claim shows_change(before, after)
    == changes_value(after, winning_place(before), winning_place(after))
}

proof fn equality_goes_both_ways<Value: Equal>(a: Value?, b: Value?) { claim (a == b) == (b == a) }
