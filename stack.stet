// The contenders for one key.

// One owner's value for a key.
pub data Contender<Owner, Value> { owner: Owner, value: Value, priority: Int }

// The strongest contender comes first. That order is the only record of who registered when, so a
// contender that has left the stack leaves no trace.
pub type Stack<Owner: Key + Owned, Value: Equal + Owned> {
  pub readonly contenders: List<Contender<Owner, Value>>,
}

pub fn Stack.new() -> Stack<Owner, Value> { Stack { contenders: [] } }

pub fn Stack.winner(self) -> read Contender<Owner, Value>? { @contenders.first() }

// Adds the latest contender, ahead of any that have the same priority. Returns whether the visible
// value changed.
pub fn Stack.add(edit self, take contender: Contender<Owner, Value>) -> Bool {
  at = @contenders.partition_point(other => other.priority > contender.priority)
  @contenders.insert(at, contender)
  @makes_a_difference(at)
}

// Removes an owner's contender. Returns whether the visible value changed.
pub fn Stack.remove(edit self, owner: Owner) -> Bool {
  at = @position(owner)
  is_change = @makes_a_difference(at)
  _ = @contenders.remove(at)
  is_change
}

fn Stack.position(self, owner: Owner) -> Int {
  @contenders.find_where(contender => contender.owner == owner)
    else panic("an owner is in the stack of each key in its bundle")
}

// Whether the visible value depends on the contender at this position being there.
fn Stack.makes_a_difference(self, at: Int) -> Bool {
  if at > 0 { return false }
  runner_up = @contenders.get(1) else return true
  runner_up.value != @contenders[at].value
}
