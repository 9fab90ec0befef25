// The terms that claims use for a ranking, which is one key's contenders, strongest first. None of
// this is compiled.
part of stack

// Priorities never rise toward the bottom.
pub spec fn is_ranked<Owner, Value>(ranking: [Contender<Owner, Value>]) -> Bool {
  every i, lower in ranking {
    every j in 0..i { ranking[j].priority >= lower.priority }
  }
}

// The higher priority wins, and the owner that comes later in the order breaks a tie.
pub spec fn outranks<Owner: Equal, Value>(
  order: [Owner],
  a: Contender<Owner, Value>,
  b: Contender<Owner, Value>,
) -> Bool {
  if a.priority != b.priority { return a.priority > b.priority }
  comes_after(order, a.owner, b.owner)
}

// Whether each contender's owner is in the order, and it outranks all of those that follow it.
pub spec fn is_in_order<Owner: Equal, Value>(
  order: [Owner],
  ranking: [Contender<Owner, Value>],
) -> Bool {
  opaque
  every i, lower in ranking {
    order.has(lower.owner) and every j in 0..i { outranks(order, ranking[j], lower) }
  }
}

// The value of the first contender that isn't suspended.
pub spec fn shown<Owner, Value>(ranking: [Contender<Owner, Value>]) -> Value? {
  at = try ranking.find_where(contender => not contender.is_suspended)
  ranking[at].value
}

// The owner of that contender.
pub spec fn shown_by<Owner, Value>(ranking: [Contender<Owner, Value>]) -> Owner? {
  at = try ranking.find_where(contender => not contender.is_suspended)
  ranking[at].owner
}

// Whether the visible value has changed. A value such as a NaN differs from itself without being
// touched, so it only counts as changed once its owner stops winning.
pub spec fn shows_change<Owner: Equal, Value: Equal>(
  before: [Contender<Owner, Value>],
  after: [Contender<Owner, Value>],
) -> Bool {
  spec was = shown(before)
  shown(after) != was and (was == was or shown_by(after) != shown_by(before))
}

// The same, when an owner's entry is replaced. If that owner was winning, `==` alone decides.
pub spec fn shows_replacement<Owner: Equal, Value: Equal>(
  before: [Contender<Owner, Value>],
  after: [Contender<Owner, Value>],
  owner: Owner,
) -> Bool {
  if shown_by(before) == some(owner) { return shown(after) != shown(before) }
  shows_change(before, after)
}

// A contender goes below those that outrank it, and above all the others.
pub spec fn with_placed<Owner: Equal, Value>(
  ranking: [Contender<Owner, Value>],
  placed: Contender<Owner, Value>,
  order: [Owner],
) -> [Contender<Owner, Value>] {
  opaque
  above = ranking.filter(other => outranks(order, other, placed))
  below = ranking.filter(other => not outranks(order, other, placed))
  above + [placed] + below
}

// Whether the order settles where an owner's contender goes.
pub spec fn can_place<Owner: Equal, Value>(
  order: [Owner],
  ranking: [Contender<Owner, Value>],
  owner: Owner,
) -> Bool {
  order.has(owner) and is_in_order(order, ranking) and places_held(ranking, owner) <= 1
}

// Whether just those above a position outrank a contender.
spec fn is_place_for<Owner: Equal, Value>(
  ranking: [Contender<Owner, Value>],
  placed: Contender<Owner, Value>,
  order: [Owner],
  at: Int,
) -> Bool {
  0 <= at <= ranking.size
    and every i, other in ranking { outranks(order, other, placed) == (i < at) }
}

// The latest contender ranks below those with a higher priority, and above all the others.
pub spec fn with_latest<Owner: Equal, Value>(
  ranking: [Contender<Owner, Value>],
  latest: Contender<Owner, Value>,
) -> [Contender<Owner, Value>] {
  claim every owner: Owner {
    places_held(result, owner) == places_held(ranking, owner) + places_held([latest], owner)
  }

  higher = ranking.filter(other => other.priority > latest.priority)
  others = ranking.filter(other => other.priority <= latest.priority)
  permutation_partition(
    ranking,
    other => other.priority > latest.priority,
    other => other.priority <= latest.priority,
  )
  prove every owner: Owner {
    places_held(higher + others, owner) == places_held(ranking, owner)
  }

  higher + [latest] + others
}

// The others keep their order.
pub spec fn without<Owner: Equal, Value>(
  ranking: [Contender<Owner, Value>],
  owner: Owner,
) -> [Contender<Owner, Value>] {
  claim every other: Owner {
    places_held(result, other) == if other == owner { 0 } else { places_held(ranking, other) }
  }

  claim if places_held(ranking, owner) == 0 { identical(result, ranking) }
  claim keeps_other_marks(ranking, result, owner)

  ranking.filter(contender => contender.owner != owner)
}

// Everyone keeps their place, and only the owner's flag changes.
pub spec fn with_suspended<Owner: Equal, Value>(
  ranking: [Contender<Owner, Value>],
  owner: Owner,
  is_suspended: Bool,
) -> [Contender<Owner, Value>] {
  claim every other: Owner { places_held(result, other) == places_held(ranking, other) }
  claim if places_held(ranking, owner) == 0 { identical(result, ranking) }
  claim is_marked(result, owner, is_suspended) and keeps_other_marks(ranking, result, owner)

  ranking.map(contender => if contender.owner == owner {
    Contender { ..contender, is_suspended }
  } else {
    contender
  })
}

// The same, for several owners.
pub spec fn with_all_suspended<Owner: Equal, Value>(
  ranking: [Contender<Owner, Value>],
  owners: [Owner],
  is_suspended: Bool,
) -> [Contender<Owner, Value>] {
  ranking.map(contender => if owners.has(contender.owner) {
    Contender { ..contender, is_suspended }
  } else {
    contender
  })
}

// The position of the first contender that isn't suspended, or else the ranking's size.
pub spec fn winning_place<Owner, Value>(ranking: [Contender<Owner, Value>]) -> Int {
  ranking.find_where(contender => not contender.is_suspended) else ranking.size
}

// Whether the visible value changes if the winning place moves from one position to another.
pub spec fn changes_value<Owner, Value: Equal>(
  ranking: [Contender<Owner, Value>],
  from: Int,
  to: Int,
) -> Bool {
  if 0 <= from < ranking.size and 0 <= to < ranking.size {
    from != to and ranking[to].value != ranking[from].value
  } else {
    from != to
  }
}

// Whether two rankings have the same owners and values in the same places.
pub spec fn have_same_offers<Owner: Equal, Value>(
  a: [Contender<Owner, Value>],
  b: [Contender<Owner, Value>],
) -> Bool {
  a.size == b.size and every i in 0..a.size {
    a[i].owner == b[i].owner and identical(a[i].value, b[i].value)
  }
}

// Whether an owner's contenders are all suspended, or all active.
pub spec fn is_marked<Owner: Equal, Value>(
  ranking: [Contender<Owner, Value>],
  owner: Owner,
  is_suspended: Bool,
) -> Bool {
  claim if places_held(ranking, owner) == 0 { result }

  every contender in ranking {
    if contender.owner == owner { contender.is_suspended == is_suspended }
  }
}

// Whether every owner but one is still marked as it was.
spec fn keeps_other_marks<Owner: Equal, Value>(
  before: [Contender<Owner, Value>],
  after: [Contender<Owner, Value>],
  owner: Owner,
) -> Bool {
  every other: Owner {
    every is_suspended: Bool {
      if other != owner and is_marked(before, other, is_suspended) {
        is_marked(after, other, is_suspended)
      }
    }
  }
}

pub spec fn places_held<Owner: Equal, Value>(
  ranking: [Contender<Owner, Value>],
  owner: Owner,
) -> Int {
  ranking.count(contender => contender.owner == owner)
}

pub spec fn has_distinct_owners<Owner: Equal, Value>(ranking: [Contender<Owner, Value>]) -> Bool {
  every i, lower in ranking {
    every j in 0..i { ranking[j].owner != lower.owner }
  }
}
