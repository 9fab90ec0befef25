// The contenders for one key.

// One owner's value for a key.
pub data Contender<Owner, Value> {
  owner: Owner,
  value: Value,
  priority: Int,
  is_exclusive: Bool = false,
  is_suspended: Bool = false,
}

// The strongest contender comes first. That order is the only record of who registered when, so a
// contender that has left the stack leaves no trace, and one that is suspended stays in its place.
pub type Stack<Owner: Key + Owned, Value: Equal + Owned> {
  pub readonly contenders: List<Contender<Owner, Value>>,
}

pub fn Stack.new() -> Stack<Owner, Value> { Stack { contenders: [] } }

pub fn Stack.winner(self) -> read Contender<Owner, Value>? {
  @contenders.first_where(contender => not contender.is_suspended)
}

// Returns every contender but the winner, strongest first.
pub fn Stack.hidden<Owner: Copy, Value: Copy>(self) -> List<Contender<Owner, Value>> {
  at = @contenders.find_where(contender => not contender.is_suspended) else return @contenders
  @contenders[..at] + @contenders[at + 1..]
}

// Adds the latest contender, ahead of any that have the same priority. Returns whether the visible
// value changed.
pub fn Stack.add(edit self, take contender: Contender<Owner, Value>) -> Bool {
  at = @contenders.partition_point(other => other.priority > contender.priority)
  @contenders.insert(at, contender)
  @makes_a_difference(at)
}

// Removes an owner's contender. Returns whether the visible value changed.
pub fn Stack.remove(edit self, owner: Owner) -> Bool {
  at = @position(owner)
  is_change = not @contenders[at].is_suspended and @makes_a_difference(at)
  _ = @contenders.remove(at)
  is_change
}

// Suspends or resumes an owner's contender. Returns whether the visible value changed.
pub fn Stack.set_suspended(edit self, owner: Owner, is_suspended: Bool) -> Bool {
  at = @position(owner)
  if @contenders[at].is_suspended == is_suspended { return false }
  @contenders[at].is_suspended = is_suspended
  @makes_a_difference(at)
}

fn Stack.position(self, owner: Owner) -> Int {
  @contenders.find_where(contender => contender.owner == owner)
    else panic("an owner is in the stack of each key in its bundle")
}

// Whether the key shows one value when the contender at this position takes part, and another or
// none when it doesn't. Asking this saves copying the value from before a change.
fn Stack.makes_a_difference(self, at: Int) -> Bool {
  if @contenders[..at].any(above => not above.is_suspended) { return false }
  runner_up = @contenders[at + 1..].first_where(below => not below.is_suspended) else return true
  runner_up.value != @contenders[at].value
}
