// The contenders for one key.

part terms/stack, proofs/stack

import ./roster { Roster, comes_after, position_in }

// One owner's value for a key.
pub data Contender<Owner, Value> {
  owner: Owner,
  value: Value,
  priority: Int,
  is_exclusive: Bool = false,
  is_suspended: Bool = false,
}

// The positions in a stack of an old winner and a new one. The stack's size stands for no winner.
pub data Handover { from: Int, to: Int }

// The strongest contender comes first. One that has left the stack leaves no trace, and one that is
// suspended stays in its place.
pub type Stack<Owner: Key + Owned, Value: Equal + Owned> {
  pub readonly contenders: List<Contender<Owner, Value>>,
  // The most contenders that `remove` has seen since it last freed the list's spare room.
  peak: Int = 0,
}
  claim is_ranked(@contenders)

pub fn Stack.new() -> Stack<Owner, Value> { Stack { contenders: [] } }

pub fn Stack.winner(self) -> read Contender<Owner, Value>? {
  // Nobody who takes part has a higher priority than the winner.
  claim every rival in @contenders {
    rival.is_suspended or (result is some(winner) and winner.priority >= rival.priority)
  }

  @contenders[try find_active(@contenders)]
}

// Returns every contender but the winner, strongest first.
pub fn Stack.hidden<Owner: Copy, Value: Copy>(self) -> List<Contender<Owner, Value>> {
  at = find_active(@contenders) else return @contenders
  @contenders[..at] + @contenders[at + 1..]
}

// Adds the latest contender, ahead of any that have the same priority. Returns whether the visible
// value changed. `put` would do the same more slowly, since it searches for the owner's old
// contender, and looks up each tie in the roster.
pub fn Stack.add(edit self, take contender: Contender<Owner, Value>) -> Bool {
  require not contender.is_suspended

  claim identical(@contenders, with_latest(old @contenders, old contender))
  claim if places_held(old @contenders, old contender.owner) == 0 {
    result == shows_change(old @contenders, @contenders)
  }

  at = @contenders.partition_point(other => other.priority > contender.priority)
  proof splits_at(@contenders, at, contender.priority)
  @contenders.insert(at, contender)
  @makes_a_difference(at)
}

// Adds a contender in place of any that its owner has here. The roster breaks its ties. Returns
// whether the visible value changed. If this were `pub`, each importer's release would prove its
// `proved require` again.
internal fn Stack.put<Owner: Copy, Value>(
  edit self,
  take contender: Contender<Owner, Value>,
  roster: Roster<Owner>,
) -> Bool {
  proved require can_place(roster.order(), @contenders, contender.owner)

  spec owner = old contender.owner
  spec others = without(old @contenders, owner)

  claim never panics
  claim identical(@contenders, with_placed(others, old contender, roster.order()))
  claim @contenders.size > 0
  claim result == shows_replacement(old @contenders, @contenders, owner)

  // A winner that is replaced leaves the stack, so no handover can name it, and it's held here to
  // be compared. Leaving it in place until then would make a full list grow.
  var old_winner: Contender<Owner, Value>? = none
  if @position(contender.owner) is some(place) {
    proof leaving_removes_place(@contenders, place)
    was_winning = find_active(@contenders) == place
    replaced = @contenders.remove(place)
    if was_winning { old_winner = replaced }
  }

  prove identical(@contenders, others)
  proof leaving_keeps_order(roster.order(), old @contenders, owner)
  at = @place_for(contender, roster)
  proof placed_at(others, contender, roster.order(), at)
  @contenders.insert(at, contender)
  if old_winner is some(was) { differs(@winner(), was) } else { @makes_a_difference(at) }
}

// Returns the position just below all those that outrank a contender.
inline fn Stack.place_for<Owner: Copy, Value>(
  self,
  contender: Contender<Owner, Value>,
  roster: Roster<Owner>,
) -> Int {
  proved require can_place(roster.order(), @contenders, contender.owner)

  claim never panics
  claim is_place_for(@contenders, contender, roster.order(), result)

  proof unfold is_in_order(roster.order(), @contenders)
  @contenders.partition_point(other => if other.priority == contender.priority {
    roster.is_later(other.owner, contender.owner)
  } else {
    other.priority > contender.priority
  })
}

// Returns none if the owner doesn't contend for this key. It's inline so that a caller knows the
// position is in range, or else each importer's release would prove the claims again to show that.
pub inline fn Stack.position(self, owner: Owner) -> Int? {
  @contenders.find_where(contender => contender.owner == owner)
}

// Removes the contender at a position. Returns whether the visible value changed.
pub fn Stack.remove(edit self, at: Int) -> Bool {
  require 0 <= at < @contenders.size

  spec owner = (old @contenders)[at].owner

  claim if places_held(old @contenders, owner) == 1 {
    identical(@contenders, without(old @contenders, owner))
      and result == shows_change(old @contenders, @contenders)
  }

  proof leaving_removes_place(@contenders, at)
  is_change = @makes_a_difference(at)
  @peak = max(@peak, @contenders.size)
  _ = @contenders.remove(at)

  // A list keeps its room as it empties, so a key would go on paying for the largest crowd that it
  // ever had. Waiting until most have left saves moving the rest at every removal.
  if @peak > 4 * @contenders.size {
    @contenders.shrink_to_fit()
    @peak = @contenders.size
  }

  is_change
}

// Suspends or resumes the contender at a position. Returns none if the winner stays the same.
pub fn Stack.set_suspended(edit self, at: Int, is_suspended: Bool) -> Handover? {
  require 0 <= at < @contenders.size

  spec owner = (old @contenders)[at].owner

  claim if places_held(old @contenders, owner) == 1 {
    identical(@contenders, with_suspended(old @contenders, owner, is_suspended))
  }

  claim if result is some(handover) {
    handover.from == winning_place(old @contenders) and handover.to == winning_place(@contenders)
  } else {
    winning_place(@contenders) == winning_place(old @contenders)
  }

  if @contenders[at].is_suspended == is_suspended { return none }
  @contenders[at].is_suspended = is_suspended
  handover = try @handover_from(at)
  if is_suspended { handover } else { Handover { from: handover.to, to: handover.from } }
}

// Whether a handover changes the visible value. Both winners are still in the stack, which saves
// copying the value from before a change.
pub inline fn Stack.is_changed_by(self, handover: Handover) -> Bool {
  claim result == changes_value(@contenders, handover.from, handover.to)

  if handover.from == handover.to { return false }
  was = @contenders.get(handover.from) else return true
  differs(@contenders.get(handover.to), was)
}

// Whether the key would show another value, or none, without the contender at this position. So
// it's asked just after a contender comes, and just before one goes.
inline fn Stack.makes_a_difference(self, at: Int) -> Bool {
  require 0 <= at < @contenders.size

  claim result
    == (winning_place(@contenders) == at and shown(@contenders) != shown(@contenders.without(at)))

  // The callers ask this both ways round, and an importer whose values are Maps needs the step.
  proof equality_goes_both_ways(shown(@contenders), shown(@contenders.without(at)))
  if @contenders[at].is_suspended { return false }
  @handover_from(at) is some(handover) and @is_changed_by(handover)
}

// Returns the handover from the contender at this position to the next active one. Returns none if
// an active one ranks above it, so that it has nothing to hand over.
inline fn Stack.handover_from(self, at: Int) -> Handover? {
  require 0 <= at < @contenders.size

  if find_active(@contenders[..at]) is not none { return none }
  below = @contenders[at + 1..]
  Handover { from: at, to: at + 1 + (find_active(below) else below.size) }
}

// Returns the position of the first contender that isn't suspended.
inline fn find_active<Owner, Value>(contenders: [Contender<Owner, Value>]) -> Int? {
  contenders.find_where(contender => not contender.is_suspended)
}

// Whether a key's new winner, or its lack of one, shows something other than the old winner did.
inline fn differs<Owner, Value: Equal>(
  now: read Contender<Owner, Value>?,
  was: Contender<Owner, Value>,
) -> Bool {
  winner = now else return true
  winner.value != was.value
}
