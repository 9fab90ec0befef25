// A registry where several owners stack competing values on one key. The highest priority wins, and
// the latest registration breaks a tie.

pub module

import ./stack { Stack }

// One owner's value for a key.
pub type Contender<Owner, Value> = stack.Contender<Owner, Value>

// One of the keyed values in a bundle. An exclusive entry claims its key, so that no other owner
// can offer a value for it until this one is withdrawn.
pub data Entry<K, Value> { key: K, value: Value, priority: Int = 0, is_exclusive: Bool = false }

// Why a bundle was refused.
pub type Refusal<Owner, K> =
  | already_registered
  | repeated_key(K)
  // That owner holds the key as exclusive.
  | claimed(K, Owner)
  // The bundle claims the key as exclusive, but that owner already offers a value for it.
  | in_use(K, Owner)

Refusal<Owner: Shown, K: Shown> is Shown {
  fn text(self) -> Text {
    match self {
      :already_registered => "the owner is already registered"
      :repeated_key(key) => "the bundle has more than one entry for {key}"
      :claimed(key, owner) => "{owner} has claimed {key} as exclusive"
      :in_use(key, owner) => "{key} can't be claimed as exclusive, since {owner} offers it"
    }
  }
}

// The owner was never accepted, or has been withdrawn.
pub data UnknownOwner {}

UnknownOwner is Shown {
  fn text(self) -> Text { "the owner isn't registered" }
}

pub type Status = active | suspended

// What the registry remembers of an accepted bundle. Its values are in the stacks.
type Registration<K> { keys: List<K>, status: Status }

pub type Registry<Owner: Key + Copy + Owned, K: Key + Copy + Owned, Value: Equal + Owned> {
  stacks: Map<K, Stack<Owner, Value>>,
  registrations: Map<Owner, Registration<K>>,
}

pub fn Registry.new() -> Registry<Owner, K, Value> {
  Registry { stacks: Map(), registrations: Map() }
}

// Accepts an owner's whole bundle, or else refuses it and changes nothing. Returns the keys whose
// visible value changed, in the bundle's order.
pub fn Registry.register(
  edit self,
  take owner: Owner,
  take bundle: List<Entry<K, Value>>,
) -> List<K> fails Refusal<Owner, K> {
  if @refusal(owner, bundle) is some(refusal) { fail refusal }

  var keys = List<K>(), changed = List<K>()
  for entry in take bundle {
    Entry { key, value, priority, is_exclusive } = take entry
    contender = Contender { owner, value, priority, is_exclusive }
    if @stacks.get_or_insert(key, Stack()).add(contender) { changed.push(key) }
    keys.push(key)
  }

  @registrations.put(owner, Registration { keys, status: :active })
  changed
}

// Removes an owner and its bundle. Returns the keys whose visible value changed, in the bundle's
// order.
pub fn Registry.withdraw(edit self, owner: Owner) -> List<K> fails UnknownOwner {
  registration = @registrations.swap_remove(owner) else fail UnknownOwner {}

  var changed = List<K>()
  for key in registration.keys {
    if @stacks[key].remove(owner) { changed.push(key) }
    if @stacks[key].contenders.is_empty() { _ = @stacks.swap_remove(key) }
  }

  changed
}

// Hides an owner's values until it's resumed, though it keeps its exclusive claims. Returns the
// keys whose visible value changed, in the bundle's order. Suspending it a second time changes
// nothing.
pub fn Registry.suspend(edit self, owner: Owner) -> List<K> fails UnknownOwner {
  @set_status(owner, :suspended)
}

// Gives a suspended owner its original precedence again. Returns the keys whose visible value
// changed, in the bundle's order. Resuming an active owner changes nothing.
pub fn Registry.resume(edit self, owner: Owner) -> List<K> fails UnknownOwner {
  @set_status(owner, :active)
}

// Returns none if the owner isn't registered.
pub fn Registry.status(self, owner: Owner) -> Status? { @registrations.get(owner)?.status }

// Returns the value that a key shows.
pub fn Registry.get(self, key: K) -> read Value? { (try @winner(key)).value }

// Returns the contender whose value a key shows.
pub fn Registry.winner(self, key: K) -> read Contender<Owner, Value>? {
  (try @stacks.get(key)).winner()
}

// Returns a key's contenders other than its winner, strongest first. Those that are suspended are
// listed too, and may rank above the winner.
pub fn Registry.hidden<Owner, K, Value: Copy>(self, key: K) -> List<Contender<Owner, Value>> {
  @stacks.get(key)?.hidden() else []
}

// Returns the keys that show a value, in no particular order.
pub fn Registry.visible_keys(self) -> Set<K> {
  var keys = Set<K>()
  for key, stack in @stacks {
    if stack.winner() is not none { keys.add(key) }
  }

  keys
}

fn Registry.set_status(edit self, owner: Owner, status: Status) -> List<K> fails UnknownOwner {
  edit registration = @registrations.get(owner) else fail UnknownOwner {}
  registration.status = status

  var changed = List<K>()
  for key in registration.keys {
    if @stacks[key].set_suspended(owner, status == :suspended) { changed.push(key) }
  }

  changed
}

// Returns the first reason to refuse a bundle, if there is one.
fn Registry.refusal(self, owner: Owner, bundle: [Entry<K, Value>]) -> Refusal<Owner, K>? {
  if @registrations.has(owner) { return :already_registered }

  var seen = Set<K>()
  for entry in bundle {
    // Both entries would be equally recent, so a tie between them would have no winner.
    if not seen.add(entry.key) { return :repeated_key(entry.key) }
    if @clash(entry) is some(clash) { return clash }
  }

  none
}

// Suspended contenders count here, so that resuming an owner can never cause a clash.
fn Registry.clash(self, entry: Entry<K, Value>) -> Refusal<Owner, K>? {
  // An exclusive contender is alone in its stack, so only the first needs looking at.
  rival = try (try @stacks.get(entry.key)).contenders.first()
  if rival.is_exclusive { return :claimed(entry.key, rival.owner) }
  if entry.is_exclusive { return :in_use(entry.key, rival.owner) }
  none
}
