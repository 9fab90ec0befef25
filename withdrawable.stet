// A registry where several owners stack competing values on one key. The highest priority wins, and
// the latest registration breaks a tie. This file has the public types and calls, with what each
// one promises.

pub module

part refusals, entries, safe_mode
part terms/keys, terms/registry, terms/safe_mode
part proofs/keys, proofs/registry, proofs/safe_mode

// A panic partway through a change would leave a bundle half applied. The lookups that rely on
// Registry's claims panic explicitly, or else an importer's release would have to prove those
// again.
must only panic explicitly

import ./roster { Roster }
import ./stack {
  Handover, Stack, arriving_keeps_order, can_place, changes_value, handover_shows_change,
  has_distinct_owners, is_in_order, is_marked, latest_is_placed, leaving_keeps_marks,
  leaving_keeps_order, places_held, placing_adds, shown, shows_change, shows_replacement,
  single_places_are_distinct, suspending_keeps_order, suspending_one_more, winning_place,
  with_all_suspended, with_latest, with_placed, with_suspended, withdrawing_keeps_order, without,
}

// One owner's value for a key.
pub type Contender<Owner, Value> = stack.Contender<Owner, Value>

// One of the keyed values in a bundle. An exclusive entry claims its key, so that no other owner
// can offer a value for it until this one is withdrawn, or drops the claim by a replacement.
pub data Entry<K, Value> { key: K, value: Value, priority: Int = 0, is_exclusive: Bool = false }

// Why a bundle was refused.
pub type Refusal<Owner, K> =
  | already_registered
  | repeated_key(K)
  // That owner holds the key as exclusive.
  | claimed(K, Owner)
  // The bundle claims the key as exclusive, but that owner already offers a value for it.
  | in_use(K, Owner)

Refusal<Owner: Shown, K: Shown> is Shown {
  fn text(self) -> Text {
    match self {
      :already_registered => "the owner is already registered"
      :repeated_key(key) => "the bundle has more than one entry for {key}"
      :claimed(key, owner) => "{owner} has claimed {key} as exclusive"
      :in_use(key, owner) => "{key} can't be claimed as exclusive, since {owner} offers it"
    }
  }
}

// The owner was never accepted, or has been withdrawn.
pub data UnknownOwner {}

UnknownOwner is Shown {
  fn text(self) -> Text { "the owner isn't registered" }
}

pub type Status = active | suspended

// What the registry remembers of an accepted bundle. Its values are in the stacks.
type Registration<K> { keys: List<K>, status: Status }

pub type Registry<Owner: Key + Copy + Owned, K: Key + Copy + Owned, Value: Equal + Owned> {
  stacks: Map<K, Stack<Owner, Value>>,
  registrations: Map<Owner, Registration<K>>,
  roster: Roster<Owner>,
}
  // An owner contends once for each key in its bundle, and for no other.
  claim every owner: Owner {
    every key: K {
      places_held(@ranking(key), owner) == @keys_of(owner).count_of(key)
    }
  }

  claim every owner: Owner { has_no_repeats(@keys_of(owner)) }

  // The roster has the owners that are registered now, and none that have left.
  claim every owner: Owner { @owner_order().has(owner) == (@status(owner) is not none) }

  // A contender is suspended exactly when its owner is.
  claim every owner: Owner {
    every key: K {
      is_marked(@ranking(key), owner, @status(owner) == :suspended)
    }
  }

  // Contenders are ranked by priority, and then by which owner registered later.
  claim every key: K { is_in_order(@owner_order(), @ranking(key)) }

  // Nobody shares a key that is claimed as exclusive, even with an owner that is suspended.
  claim every key: K { respects_claims(@ranking(key)) }

  // A key that nobody offers any more isn't kept.
  claim has_no_empty_stack(@stacks)

  // A change that fails has no effect.
  claim every method {
    if fails { identical(self, old self) }
  }

pub fn Registry.new() -> Registry<Owner, K, Value> {
  claim every key: K { result.ranking(key).size == 0 }
  claim every owner: Owner { result.status(owner) is none }
  claim result.owner_order().size == 0

  Registry { stacks: Map(), registrations: Map(), roster: Roster() }
}

// Accepts an owner's whole bundle, or else refuses it and changes nothing. Returns the keys whose
// visible value changed, in the bundle's order. Values that can't be copied are used up even if the
// call fails.
pub fn Registry.register(
  edit self,
  take owner: Owner,
  take bundle: List<Entry<K, Value>>,
) -> List<K> fails Refusal<Owner, K> {
  claim never panics
  claim succeeds == (old self).accepts(old owner, old bundle)
  claim if fails reason { (old self).is_first_reason(reason, old owner, old bundle) }
  claim if fails reason { (old self).blames_fairly(reason, old bundle) }
  claim if succeeds { @has_new_status(old self, old owner, :active) }
  claim if succeeds {
    every key: K {
      identical(@ranking(key), with_bundle((old self).ranking(key), key, old owner, old bundle))
    }
  }

  claim if succeeds { @has_new_keys(old self, old owner, keys_in(old bundle)) }
  claim if succeeds {
    identical(@owner_order(), (old self).owner_order() + [old owner])
  }

  claim if succeeds { lists_changes(result, keys_in(old bundle), old self, self) }

  if @registrations.has(owner) { fail :already_registered }
  if @refusal(owner, bundle) is some(refusal) { fail refusal }

  prove every entry in bundle { has_room_for(@ranking(entry.key), entry) }
  (keys, changed) = add_entries(edit @stacks, owner, bundle)
  prove every key: K { keys.count_of(key) == entries_for(old bundle, key) }
  prove every key: K {
    is_in_order((old self).owner_order() + [owner], ranking_in(@stacks, key))
  } by {
    registering_keeps_order(
      (old self).owner_order(),
      (old self).ranking(key),
      key,
      owner,
      old bundle,
    )
  }

  proof registering_keeps_marks(old self, @stacks, owner, old bundle)
  @roster.add(owner)
  @registrations.put(owner, Registration { keys, status: :active })
  changed
}

// Swaps a registered owner's whole bundle, or else refuses the new one and changes nothing. The
// owner keeps its status, and its place among the owners. Returns the keys whose visible value
// changed: those in the new bundle, in its order, and then the dropped ones, in the old bundle's.
// Values that can't be copied are used up even if the call fails.
pub fn Registry.replace(edit self, owner: Owner, take bundle: List<Entry<K, Value>>) -> List<K>
    fails UnknownOwner | Refusal<Owner, K> {
  claim never panics
  claim (fails UnknownOwner) == ((old self).status(owner) is none)
  claim succeeds == ((old self).status(owner) is not none and (old self).fits(owner, old bundle))
  claim if fails Refusal(reason) { (old self).is_first_fault(reason, owner, old bundle) }
  claim if fails Refusal(reason) { (old self).blames_fairly(reason, old bundle) }
  claim if fails Refusal(reason) { not blames(reason, owner) }
  claim @has_new_status(old self, owner, (old self).status(owner))
  claim identical(@owner_order(), (old self).owner_order())
  claim if succeeds {
    every key: K {
      identical(@ranking(key), (old self).ranking_with(owner, old bundle, key))
    }
  }

  claim if succeeds { @has_new_keys(old self, owner, keys_in(old bundle)) }
  claim if succeeds { lists_replacements(result, owner, old self, self) }

  registration = @registrations.get(owner) else fail UnknownOwner {}
  if @refusal(owner, bundle) is some(refusal) { fail refusal }

  status = registration.status
  keys = bundle.map(entry => entry.key)
  kept = Set.of(keys)
  dropped = registration.keys.filter(key => not kept.has(key))

  prove identical(dropped, missing_from(keys, @keys_of(owner))) by {
    filter_same(registration.keys, key => not kept.has(key), key => not keys.has(key))
  }

  proof distinct_keys_occur_once(bundle)
  prove every key: K { can_place(@roster.order(), ranking_in(@stacks, key), owner) }
  var changed = put_entries(edit @stacks, @roster, owner, status, bundle)
  spec halfway = @stacks
  proof dropped_are_still_held(old self, halfway, owner, status, old bundle)
  uncovered = remove_entries(edit @stacks, owner, dropped)
  proof halves_replace(old self, halfway, @stacks, owner, status, old bundle)
  proof reports_join(changed, keys, uncovered, dropped)
  proof replacing_keeps_claims(old self, @stacks, owner, status, old bundle)
  changed.append(uncovered)
  @registrations.put(owner, Registration { keys, status })
  changed
}

// Removes an owner and its bundle. Returns the keys whose visible value changed, in the bundle's
// order.
pub fn Registry.withdraw(edit self, owner: Owner) -> List<K> fails UnknownOwner {
  claim never panics
  claim fails == ((old self).status(owner) is none)
  claim if succeeds { @has_new_status(old self, owner, none) }
  claim if succeeds {
    every key: K {
      identical(@ranking(key), without((old self).ranking(key), owner))
    }
  }

  claim if succeeds { @has_new_keys(old self, owner, []) }
  claim if succeeds {
    identical(@owner_order(), (old self).owner_order().filter(other => other != owner))
  }

  claim if succeeds {
    lists_changes(result, (old self).keys_of(owner), old self, self)
  }

  registration = @registrations.swap_remove(owner) else fail UnknownOwner {}
  @roster.remove(owner)
  changed = remove_entries(edit @stacks, owner, registration.keys)

  proof withdrawing_keeps_claims(old self, @stacks, owner)
  changed
}

// Hides an owner's values until it's resumed, though it keeps its exclusive claims. Returns the
// keys whose visible value changed, in the bundle's order. Suspending it a second time changes
// nothing.
pub fn Registry.suspend(edit self, owner: Owner) -> List<K> fails UnknownOwner {
  claim never panics
  claim fails == ((old self).status(owner) is none)
  claim if succeeds { @differs_only_in_status(old self, owner, :suspended) }
  claim @has_new_keys(old self, owner, (old self).keys_of(owner))
  claim identical(@owner_order(), (old self).owner_order())
  claim if succeeds { lists_changes(result, @keys_of(owner), old self, self) }

  @set_status(owner, :suspended)
}

// Gives a suspended owner its original precedence again. Returns the keys whose visible value
// changed, in the bundle's order. Resuming an active owner changes nothing.
pub fn Registry.resume(edit self, owner: Owner) -> List<K> fails UnknownOwner {
  claim never panics
  claim fails == ((old self).status(owner) is none)
  claim if succeeds { @differs_only_in_status(old self, owner, :active) }
  claim @has_new_keys(old self, owner, (old self).keys_of(owner))
  claim identical(@owner_order(), (old self).owner_order())
  claim if succeeds { lists_changes(result, @keys_of(owner), old self, self) }

  @set_status(owner, :active)
}

// Suspends each of these owners in turn, or else fails and changes nothing. Returns the keys whose
// visible value changed, each where it first comes in the lists that `suspend` would have returned.
// Any that only changed over several steps come last, as they're first met in the owners' bundles.
// A key that ends up with the value that it began with hasn't changed.
pub fn Registry.suspend_all(edit self, owners: [Owner]) -> List<K> fails UnknownOwner {
  claim never panics
  claim fails == owners.any(owner => (old self).status(owner) is none)
  claim if succeeds { @differs_only_in_statuses(old self, owners, :suspended) }
  claim if succeeds { lists_switches(result, owners, :suspended, old self, self) }

  @set_statuses(owners, :suspended)
}

// Resumes each of these owners in turn, or else fails and changes nothing. Returns the keys whose
// visible value changed, each where it first comes in the lists that `resume` would have returned.
// Any that only changed over several steps come last, as they're first met in the owners' bundles.
// A key that ends up with the value that it began with hasn't changed.
pub fn Registry.resume_all(edit self, owners: [Owner]) -> List<K> fails UnknownOwner {
  claim never panics
  claim fails == owners.any(owner => (old self).status(owner) is none)
  claim if succeeds { @differs_only_in_statuses(old self, owners, :active) }
  claim if succeeds { lists_switches(result, owners, :active, old self, self) }

  @set_statuses(owners, :active)
}

// Returns none if the owner isn't registered.
pub fn Registry.status(self, owner: Owner) -> Status? { @registrations.get(owner)?.status }

// Returns the registered owners, earliest registration first, including those that are suspended.
pub fn Registry.owners(self) -> List<Owner> {
  claim never panics
  claim terminates
  claim identical(result, @owner_order())

  @roster.list()
}

// Returns an owner's entries as they were last accepted, whether they're winning, hidden or
// suspended. Returns none if the owner isn't registered.
pub fn Registry.bundle<Owner, K, Value: Copy>(self, owner: Owner) -> List<Entry<K, Value>>? {
  claim never panics
  claim (result is none) == (@status(owner) is none)
  claim if result is some(found) { identical(keys_in(found), @keys_of(owner)) }
  claim if result is some(found) {
    every entry in found { @has_entry(owner, entry) }
  }

  registration = try @registrations.get(owner)

  var entries = List<Entry<K, Value>>()
  for at, key in registration.keys {
    invariant identical(keys_in(entries), registration.keys[..at])
    invariant every entry in entries { @has_entry(owner, entry) }

    proof occurs_once(registration.keys, at)
    prove places_held(@ranking(key), owner) == 1
    (slot, place) = locate(@stacks, owner, key)
    Contender { value, priority, is_exclusive, .. } = @stacks.value_at(slot).contenders[place]
    entries.push(Entry { key, value, priority, is_exclusive })
  }

  entries
}

// Returns the value that a key shows.
pub fn Registry.get(self, key: K) -> read Value? {
  claim identical(result, shown(@ranking(key)))

  (try @winner(key)).value
}

// Returns the contender whose value a key shows.
pub fn Registry.winner(self, key: K) -> read Contender<Owner, Value>? {
  claim identical(result, @ranking(key).first_where(contender => not contender.is_suspended))

  // No active owner offers this key at a higher priority than the winner.
  claim every rival in @ranking(key) {
    if @status(rival.owner) == :active {
      result is some(winner) and winner.priority >= rival.priority
    }
  }

  claim if result is some(winner) { @status(winner.owner) == :active }

  proof marks_follow_statuses(self, key)
  (try @stacks.get(key)).winner()
}

// Returns a key's contenders other than its winner, strongest first. Those that are suspended are
// listed too, and may rank above the winner.
pub fn Registry.hidden<Owner, K, Value: Copy>(self, key: K) -> List<Contender<Owner, Value>> {
  spec all = @ranking(key)

  claim if all.find_where(contender => not contender.is_suspended) is some(at) {
    identical(result, all.without(at))
  } else {
    identical(result, all)
  }

  @stacks.get(key)?.hidden() else []
}

// Returns the keys that show a value. Each stands where it's first met, taking the owners from the
// earliest registration on, suspended or not, and each one's entries in its bundle's order.
pub fn Registry.visible_keys(self) -> Set<K> {
  claim never panics
  claim every key: K { result.has(key) == (shown(@ranking(key)) is not none) }
  claim identical(result.keys(), @listing())

  // Finding a winner skips any suspended contenders, so it's done for each key and not each entry.
  var keys = @keys_offered_by(@owners(), _ => true)
  proof filter_all(@keys_of_all(@owner_order()), _ => true)
  spec offered = keys
  keys.retain(key => @winner(key) is not none)
  prove identical(
    keys.items(),
    offered.items().filter(item => shown(@ranking(item.key)) is not none),
  )
  proof filtering_members(self, offered.items())
  prove identical(members(keys), @listing())
  prove every key: K { keys.has(key) == members(keys).has(key) }
  prove every key: K { @listing().has(key) == (shown(@ranking(key)) is not none) } by {
    lists_if_shown(self, key)
  }

  keys
}
