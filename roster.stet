// The registered owners, earliest first.

part terms/links

// The owners are linked to their neighbors, so that one can leave without touching the rest.
// Numbering them would take a counter, which could overflow.
pub type Roster<Owner: Key + Copy + Owned> {
  neighbors: Map<Owner, Neighbors<Owner>>,
  first: Owner?,
  last: Owner?,
  arrivals: ProofOnly<Arrivals<Owner>>,
}
  // The links agree with the order, and nothing is kept for an owner that has left.
  claim @order().all_distinct(owner => owner)
  claim every owner: Owner { @neighbors.has(owner) == @order().has(owner) }
  claim @first == @order().first() and @last == @order().last()
  claim are_linked(@neighbors, @order())
  claim @neighbors.size == @order().size

type Neighbors<Owner> { earlier: Owner?, later: Owner? }

// A bare List in a ProofOnly could hold texts too long for code, and so for the Map's keys.
type Arrivals<Owner> { owners: List<Owner> }

pub spec fn Roster.order(self) -> [Owner] { @arrivals.owners }

pub fn Roster.new() -> Roster<Owner> {
  claim result.order().size == 0

  Roster {
    neighbors: Map(),
    first: none,
    last: none,
    arrivals: proof_only(Arrivals { owners: [] }),
  }
}

// Adds an owner as the latest, unless it's already here.
pub fn Roster.add(edit self, owner: Owner) {
  claim never panics
  claim identical(
    @order(),
    if (old self).order().has(owner) { (old self).order() } else { (old self).order() + [owner] },
  )

  if @neighbors.has(owner) { return }
  spec order = @order()
  earlier = replace(edit @last, some(owner))
  if earlier is some(previous) {
    edit links = @neighbors.get(previous) else panic("a link leads to an owner on the roster")
    links.later = some(owner)
  } else {
    @first = some(owner)
  }

  @neighbors.put(owner, Neighbors { earlier, later: none })
  @arrivals = proof_only(Arrivals { owners: order + [owner] })
}

// Removes an owner if it's here. The others keep their order.
pub fn Roster.remove(edit self, owner: Owner) {
  claim never panics
  claim identical(@order(), (old self).order().filter(other => other != owner))

  spec order = @order()
  spec before = @neighbors
  Neighbors { earlier, later } = @neighbors.swap_remove(owner) else {
    prove not order.has(owner)
    proof filter_all(order, other => other != owner)
    return
  }

  spec at = order.find(owner) else -1
  prove 0 <= at < order.size and order[at] == owner
  prove earlier == order.get(at - 1) and later == order.get(at + 1)
  proof leaves_from(order, at)
  if earlier is some(previous) {
    edit links = @neighbors.get(previous) else panic("a link leads to an owner on the roster")
    links.later = later
  } else {
    @first = later
  }

  if later is some(next) {
    edit links = @neighbors.get(next) else panic("a link leads to an owner on the roster")
    links.earlier = earlier
  } else {
    @last = earlier
  }

  prove closes_gap(before, @neighbors, owner, order.get(at - 1), order.get(at + 1))
  proof closing_keeps_links(before, @neighbors, order, at)
  @arrivals = proof_only(Arrivals { owners: order.without(at) })
}

pub fn Roster.list(self) -> List<Owner> {
  claim never panics
  claim terminates
  claim identical(result, @order())

  spec total = @order().size
  var owners = List<Owner>(), next = @first
  while next is some(owner) {
    invariant owners.size <= @order().size and identical(owners, @order()[..owners.size])
    invariant next == @order().get(owners.size)
    decreases total - owners.size

    found = @neighbors.get(owner) else panic("a link leads to an owner on the roster")
    owners.push(owner)
    next = found.later
  }

  owners
}
