// The lemmas that show a roster's links and numbers stay right as owners come and go.
part of roster

proof fn arriving_keeps_numbers<Owner: Key>(
  before: Map<Owner, Node<Owner>>,
  after: Map<Owner, Node<Owner>>,
  order: [Owner],
  latest: Owner,
  next: Int,
) {
  require are_numbered(before, order, next) and not order.has(latest)
  require every owner: Owner {
    number_of(after, owner) == if owner == latest { next } else { number_of(before, owner) }
  }

  claim are_numbered(after, order + [latest], next + 1)
}

// Filtering out an owner is the same as removing its one place.
proof fn filtering_removes_owner<Owner: Equal>(order: [Owner], at: Int) {
  require 0 <= at < order.size and order.all_distinct(owner => owner)

  claim identical(order.filter(other => other != order[at]), order.without(at))
}

proof fn closing_keeps_links<Owner: Key>(
  before: Map<Owner, Node<Owner>>,
  after: Map<Owner, Node<Owner>>,
  order: [Owner],
  gap: Int,
) {
  require 0 <= gap < order.size and order.all_distinct(owner => owner) and are_linked(before, order)
  require closes_gap(before, after, order[gap], order.get(gap - 1), order.get(gap + 1))

  claim are_linked(after, order.without(gap))

  // Those before the gap keep their positions.
  prove every at in 0..gap { is_linked_at(after, order.without(gap), at) } by {
    prove is_linked_at(before, order, at)
  }

  // Those after it move up by one.
  prove every at in gap..order.size - 1 { is_linked_at(after, order.without(gap), at) } by {
    prove is_linked_at(before, order, at + 1)
  }
}

proof fn closing_keeps_numbers<Owner: Key>(
  before: Map<Owner, Node<Owner>>,
  after: Map<Owner, Node<Owner>>,
  order: [Owner],
  gap: Int,
  next: Int,
) {
  require 0 <= gap < order.size and order.all_distinct(owner => owner) and are_linked(before, order)
  require closes_gap(before, after, order[gap], order.get(gap - 1), order.get(gap + 1))
  require are_numbered(before, order, next)

  claim are_numbered(after, order.without(gap), next)

  prove every at in 0..order.size {
    if at != gap { number_of(after, order[at]) == number_of(before, order[at]) }
  } by {
    prove is_linked_at(before, order, at)
  }
}
