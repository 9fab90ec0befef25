// The terms that claims use for a roster's links and numbers. None of this is compiled.
part of roster

// Whether each owner links to those beside it in the order, and to none at either end.
spec fn are_linked<Owner: Key>(all: Map<Owner, Node<Owner>>, order: [Owner]) -> Bool {
  every at in 0..order.size { is_linked_at(all, order, at) }
}

spec fn is_linked_at<Owner: Key>(all: Map<Owner, Node<Owner>>, order: [Owner], at: Int) -> Bool {
  order.get(at) is some(owner)
    and all.get(owner) is some(found)
    and found.earlier == order.get(at - 1)
    and found.later == order.get(at + 1)
}

// Whether the numbers rise along the order, and stay below the next one to be given out.
spec fn are_numbered<Owner: Key>(all: Map<Owner, Node<Owner>>, order: [Owner], next: Int) -> Bool {
  every at, owner in order {
    number_of(all, owner) < next
      and every before in 0..at { number_of(all, order[before]) < number_of(all, owner) }
  }
}

spec fn number_of<Owner: Key>(all: Map<Owner, Node<Owner>>, owner: Owner) -> Int {
  all.get(owner)?.number else -1
}

pub spec fn comes_after<Owner: Equal>(order: [Owner], owner: Owner, other: Owner) -> Bool {
  position_in(order, owner) > position_in(order, other)
}

pub spec fn position_in<Owner: Equal>(order: [Owner], owner: Owner) -> Int {
  order.find(owner) else -1
}

// Whether a leaver's two neighbors now link to each other, and all else is as it was.
spec fn closes_gap<Owner: Key>(
  before: Map<Owner, Node<Owner>>,
  after: Map<Owner, Node<Owner>>,
  leaver: Owner,
  earlier: Owner?,
  later: Owner?,
) -> Bool {
  every owner: Owner {
    if owner != leaver and before.get(owner) is some(was) {
      after.get(owner) is some(now)
        and now.earlier == (if later == some(owner) { earlier } else { was.earlier })
        and now.later == (if earlier == some(owner) { later } else { was.later })
        and now.number == was.number
    }
  }
}
