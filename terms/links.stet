// The terms that claims use for a roster's links and numbers. None of this is compiled.
part of roster

// Whether each owner links to those beside it in the order, and to none at either end.
spec fn are_linked<Owner: Key>(all: Map<Owner, Node<Owner>>, order: [Owner]) -> Bool {
  every at in 0..order.size { is_linked_at(all, order, at) }
}

spec fn is_linked_at<Owner: Key>(all: Map<Owner, Node<Owner>>, order: [Owner], at: Int) -> Bool {
  order.get(at) is some(owner)
    and all.get(owner) is some(found)
    and found.earlier == order.get(at - 1)
    and found.later == order.get(at + 1)
}

// Whether the numbers rise along the order, and stay below the next one to be given out.
spec fn are_numbered<Owner: Key>(all: Map<Owner, Node<Owner>>, order: [Owner], next: Int) -> Bool {
  every at, owner in order {
    number_of(all, owner) < next
      and every before in 0..at { number_of(all, order[before]) < number_of(all, owner) }
  }
}

spec fn number_of<Owner: Key>(all: Map<Owner, Node<Owner>>, owner: Owner) -> Int {
  all.get(owner)?.number else -1
}

pub spec fn comes_after<Owner: Equal>(order: [Owner], owner: Owner, other: Owner) -> Bool {
  position_in(order, owner) > position_in(order, other)
}

pub spec fn position_in<Owner: Equal>(order: [Owner], owner: Owner) -> Int {
  order.find(owner) else -1
}

// Whether a leaver's two neighbors now link to each other, and all else is as it was.
spec fn closes_gap<Owner: Key>(
  before: Map<Owner, Node<Owner>>,
  after: Map<Owner, Node<Owner>>,
  leaver: Owner,
  earlier: Owner?,
  later: Owner?,
) -> Bool {
  every owner: Owner {
    if owner != leaver and before.get(owner) is some(was) {
      after.get(owner) is some(now)
        and now.earlier == (if later == some(owner) { earlier } else { was.earlier })
        and now.later == (if earlier == some(owner) { later } else { was.later })
        and now.number == was.number
    }
  }
}

proof fn arriving_keeps_numbers<Owner: Key>(
  before: Map<Owner, Node<Owner>>,
  after: Map<Owner, Node<Owner>>,
  order: [Owner],
  latest: Owner,
  next: Int,
) {
  require are_numbered(before, order, next) and not order.has(latest)
  require every owner: Owner {
    number_of(after, owner) == if owner == latest { next } else { number_of(before, owner) }
  }

  claim are_numbered(after, order + [latest], next + 1)
}

// Filtering out an owner is the same as removing its one place.
proof fn leaves_from<Owner: Equal>(order: [Owner], at: Int) {
  require 0 <= at < order.size and order.all_distinct(owner => owner)

  claim identical(order.filter(other => other != order[at]), order.without(at))
}

proof fn closing_keeps_links<Owner: Key>(
  before: Map<Owner, Node<Owner>>,
  after: Map<Owner, Node<Owner>>,
  order: [Owner],
  gap: Int,
) {
  require 0 <= gap < order.size and order.all_distinct(owner => owner) and are_linked(before, order)
  require closes_gap(before, after, order[gap], order.get(gap - 1), order.get(gap + 1))

  claim are_linked(after, order.without(gap))

  // Those before the gap keep their positions.
  prove every at in 0..gap { is_linked_at(after, order.without(gap), at) } by {
    prove is_linked_at(before, order, at)
  }

  // Those after it move up by one.
  prove every at in gap..order.size - 1 { is_linked_at(after, order.without(gap), at) } by {
    prove is_linked_at(before, order, at + 1)
  }
}

proof fn closing_keeps_numbers<Owner: Key>(
  before: Map<Owner, Node<Owner>>,
  after: Map<Owner, Node<Owner>>,
  order: [Owner],
  gap: Int,
  next: Int,
) {
  require 0 <= gap < order.size and order.all_distinct(owner => owner) and are_linked(before, order)
  require closes_gap(before, after, order[gap], order.get(gap - 1), order.get(gap + 1))
  require are_numbered(before, order, next)

  claim are_numbered(after, order.without(gap), next)

  prove every at in 0..order.size {
    if at != gap { number_of(after, order[at]) == number_of(before, order[at]) }
  } by {
    prove is_linked_at(before, order, at)
  }
}
