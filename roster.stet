// The registered owners, earliest first.

part terms/roster, proofs/roster

// The owners are linked to their neighbors, so that one can leave without touching the rest. They
// are numbered too, so that two can be compared without following the links.
pub type Roster<Owner: Key + Copy + Owned> {
  nodes: Map<Owner, Node<Owner>>,
  first: Owner?,
  last: Owner?,
  next_number: Int,
  arrivals: ProofOnly<Arrivals<Owner>>,
}
  // The links agree with the order, and nothing is kept for an owner that has left.
  claim @order().all_distinct(owner => owner)
  claim every owner: Owner { @nodes.has(owner) == @order().has(owner) }
  claim @first == @order().first() and @last == @order().last()
  claim are_linked(@nodes, @order())
  claim @nodes.size == @order().size

  // A later owner has a higher number, though there may be gaps.
  claim are_numbered(@nodes, @order(), @next_number)

type Node<Owner> { earlier: Owner?, later: Owner?, number: Int }

// A bare List in a ProofOnly could hold texts too long for code, and so for the Map's keys.
type Arrivals<Owner> { owners: List<Owner> }

pub spec fn Roster.order(self) -> [Owner] { @arrivals.owners }

pub fn Roster.new() -> Roster<Owner> {
  claim result.order().size == 0

  Roster {
    nodes: Map(),
    first: none,
    last: none,
    next_number: 0,
    arrivals: proof_only(Arrivals { owners: [] }),
  }
}

// Adds an owner as the latest, unless it's already here.
pub fn Roster.add(edit self, owner: Owner) {
  claim never panics
  claim identical(
    @order(),
    if (old self).order().has(owner) { (old self).order() } else { (old self).order() + [owner] },
  )

  if @nodes.has(owner) { return }
  if @next_number == Int.max_value() { @renumber() }
  spec order = @order()
  spec before = @nodes
  earlier = replace(edit @last, some(owner))
  if earlier is some(previous) {
    edit links = @nodes.get(previous) else panic("a link leads to an owner on the roster")
    links.later = some(owner)
  } else {
    @first = some(owner)
  }

  @nodes.put(owner, Node { earlier, later: none, number: @next_number })
  proof arriving_keeps_numbers(before, @nodes, order, owner, @next_number)
  @next_number += 1
  @arrivals = proof_only(Arrivals { owners: order + [owner] })
}

// Closes the gaps between the numbers. It would take centuries to run out of them, but a program
// that says `must not panic` can't be released with a counter that might overflow.
fn Roster.renumber(edit self) {
  claim never panics
  claim identical(@order(), (old self).order())
  claim @next_number < Int.max_value()

  owners = @list()
  for number, owner in owners {
    invariant @nodes.size == owners.size and are_linked(@nodes, owners)
    invariant every other: Owner { @nodes.has(other) == owners.has(other) }
    invariant every done in 0..number { number_of(@nodes, owners[done]) == done }

    edit node = @nodes.get(owner) else panic("a link leads to an owner on the roster")
    node.number = number
  }

  @next_number = owners.size
}

// Removes an owner if it's here. The others keep their order.
pub fn Roster.remove(edit self, owner: Owner) {
  claim never panics
  claim identical(@order(), (old self).order().filter(other => other != owner))

  spec order = @order()
  spec before = @nodes
  Node { earlier, later, number: _ } = @nodes.swap_remove(owner) else {
    prove not order.has(owner)
    proof filter_all(order, other => other != owner)
    return
  }

  spec at = order.find(owner) else -1
  prove 0 <= at < order.size and order[at] == owner
  prove earlier == order.get(at - 1) and later == order.get(at + 1)
  proof filtering_removes_owner(order, at)
  if earlier is some(previous) {
    edit links = @nodes.get(previous) else panic("a link leads to an owner on the roster")
    links.later = later
  } else {
    @first = later
  }

  if later is some(next) {
    edit links = @nodes.get(next) else panic("a link leads to an owner on the roster")
    links.earlier = earlier
  } else {
    @last = earlier
  }

  prove closes_gap(before, @nodes, owner, order.get(at - 1), order.get(at + 1))
  proof closing_keeps_links(before, @nodes, order, at)
  proof closing_keeps_numbers(before, @nodes, order, at, @next_number)
  @arrivals = proof_only(Arrivals { owners: order.without(at) })
}

// Whether one owner arrived after another. If this were `pub`, each importer's release would prove
// its `proved require` again.
internal fn Roster.is_later(self, owner: Owner, other: Owner) -> Bool {
  proved require @order().has(owner) and @order().has(other)

  claim never panics
  claim result == comes_after(@order(), owner, other)

  node = @nodes.get(owner) else panic("only owners on the roster are compared")
  other_node = @nodes.get(other) else panic("only owners on the roster are compared")
  node.number > other_node.number
}

pub fn Roster.list(self) -> List<Owner> {
  claim never panics
  claim terminates
  claim identical(result, @order())

  spec total = @order().size
  var owners = List<Owner>(), next = @first
  while next is some(owner) {
    invariant owners.size <= @order().size and identical(owners, @order()[..owners.size])
    invariant next == @order().get(owners.size)
    decreases total - owners.size

    found = @nodes.get(owner) else panic("a link leads to an owner on the roster")
    owners.push(owner)
    next = found.later
  }

  owners
}
