// The terms that claims use for a roster's links. None of this is compiled.
part of roster

// Whether each owner links to those beside it in the order, and to none at either end.
spec fn are_linked<Owner: Key>(all: Map<Owner, Neighbors<Owner>>, order: [Owner]) -> Bool {
  every at in 0..order.size { is_linked_at(all, order, at) }
}

spec fn is_linked_at<Owner: Key>(
  all: Map<Owner, Neighbors<Owner>>,
  order: [Owner],
  at: Int,
) -> Bool {
  order.get(at) is some(owner)
    and all.get(owner) is some(found)
    and found.earlier == order.get(at - 1)
    and found.later == order.get(at + 1)
}

// Whether a leaver's two neighbors now link to each other, and every other link is as it was.
spec fn closes_gap<Owner: Key>(
  before: Map<Owner, Neighbors<Owner>>,
  after: Map<Owner, Neighbors<Owner>>,
  leaver: Owner,
  earlier: Owner?,
  later: Owner?,
) -> Bool {
  every owner: Owner {
    if owner != leaver and before.get(owner) is some(was) {
      after.get(owner) is some(now)
        and now.earlier == (if later == some(owner) { earlier } else { was.earlier })
        and now.later == (if earlier == some(owner) { later } else { was.later })
    }
  }
}

// Filtering out an owner is the same as removing its one place.
proof fn leaves_from<Owner: Equal>(order: [Owner], at: Int) {
  require 0 <= at < order.size and order.all_distinct(owner => owner)

  claim identical(order.filter(other => other != order[at]), order.without(at))
}

proof fn closing_keeps_links<Owner: Key>(
  before: Map<Owner, Neighbors<Owner>>,
  after: Map<Owner, Neighbors<Owner>>,
  order: [Owner],
  gap: Int,
) {
  require 0 <= gap < order.size and order.all_distinct(owner => owner) and are_linked(before, order)
  require closes_gap(before, after, order[gap], order.get(gap - 1), order.get(gap + 1))

  claim are_linked(after, order.without(gap))

  // Those before the gap keep their positions.
  prove every at in 0..gap { is_linked_at(after, order.without(gap), at) } by {
    prove is_linked_at(before, order, at)
  }

  // Those after it move up by one.
  prove every at in gap..order.size - 1 { is_linked_at(after, order.without(gap), at) } by {
    prove is_linked_at(before, order, at + 1)
  }
}
