// What has happened to one key so far, in a call that suspends or resumes several owners.

import ./stack { Handover, Stack }

// A trail begins when its key first changes hands. Keeping the first winner's position saves
// searching the stack again, past all those that are suspended.
pub data Trail {
  first_winner: Int,
  // Whether the visible value differs from the first winner's.
  is_changed: Bool = false,
  // Whether any one handover has changed the visible value.
  is_met: Bool = false,
}

// Follows the key to its next winner. Returns whether this is the first handover to change the
// visible value.
pub fn Trail.follow<Owner: Key + Owned, Value: Equal + Owned>(
  edit self,
  stack: Stack<Owner, Value>,
  handover: Handover,
) -> Bool {
  @is_changed = stack.is_changed_by(Handover { from: @first_winner, to: handover.to })
  if @is_met { return false }
  @is_met = stack.is_changed_by(handover)
  @is_met
}

// If `==` has a tolerance, handovers that aren't changes can add up to one.
pub fn Trail.has_drifted(self) -> Bool { @is_changed and not @is_met }
