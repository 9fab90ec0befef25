// How `suspend_all` and `resume_all` work. The owners take their turns one by one, and each key
// that changes hands gets a trail, which tells at the end whether its value has changed.
part of withdrawable

fn Registry.set_statuses(edit self, owners: [Owner], status: Status) -> List<K> fails UnknownOwner {
  claim never panics
  claim fails == owners.any(owner => (old self).status(owner) is none)
  claim if succeeds { @differs_only_in_statuses(old self, owners, status) }
  claim if succeeds { lists_switches(result, owners, status, old self, self) }

  // Every owner is looked up before any is changed, so that a failure changes nothing.
  if owners.any(owner => @status(owner) is none) { fail UnknownOwner {} }

  var trails = Trails(), changed_in_turn = List<K>()
  for done, owner in owners {
    invariant @differs_only_in_statuses(old self, owners[..done], status)
    invariant identical(
      changed_in_turn,
      without_repeats((old self).changes_in_turn(owners[..done], status)),
    )
    invariant are_trails(@stacks, trails, changed_in_turn) and @began_as(old self, trails)

    spec before = self
    spec keys = @changes_by(owner, status)
    proof meeting_more((old self).changes_in_turn(owners[..done], status), keys)
    @take_turn(owner, status, edit trails, edit changed_in_turn)
    proof changes_are_listed(before, self, owner, status)
    proof taking_a_turn(old self, before, self, owners, done, status, keys)
  }

  // A key that one turn changed may have been changed back by a later one.
  proof turns_add_up(old self, self, owners, status, trails, changed_in_turn)
  var changed = changed_in_turn.into_filtered(key => has_changed(@stacks, trails, key))

  // The keys that changed though no one turn changed them come last.
  if trails.any((_, trail) => trail.has_drifted()) {
    changed.append(@keys_offered_by(owners, key => has_drifted(@stacks, trails, key)).into_list())
  }

  changed
}

// Gives one of several owners a status, and lists the keys that it's the first to change. It can't
// call `set_status`, since a trail also needs the handovers that leave an equal value, and listing
// those would slow down every `suspend` and `resume`.
fn Registry.take_turn(
  edit self,
  owner: Owner,
  status: Status,
  edit trails: Trails,
  edit changed_in_turn: List<K>,
) fails UnknownOwner {
  proved require are_trails(@stacks, trails, changed_in_turn)

  claim never panics
  claim fails == ((old self).status(owner) is none)
  claim if succeeds { @differs_only_in_status(old self, owner, status) }
  claim @has_new_keys(old self, owner, (old self).keys_of(owner))
  claim identical(@owner_order(), (old self).owner_order())
  claim are_trails(@stacks, trails, changed_in_turn)
  claim have_same_starts(old @stacks, old trails, @stacks, trails)
  claim if succeeds {
    identical(changed_in_turn, with_keys(old changed_in_turn, (old self).changes_by(owner, status)))
  }

  edit registration = @registrations.get(owner) else fail UnknownOwner {}
  registration.status = status
  for at, key in registration.keys {
    invariant has_no_empty_stack(@stacks)
    invariant has_switched(old @stacks, @stacks, owner, status, registration.keys[..at])
    invariant are_trails(@stacks, trails, changed_in_turn)
    invariant have_same_starts(old @stacks, old trails, @stacks, trails)
    invariant identical(
      changed_in_turn,
      with_keys(
        old changed_in_turn,
        (old self).changes_among(registration.keys[..at], owner, status),
      ),
    )

    proof occurs_once(registration.keys, at)
    prove identical(ranking_in(@stacks, key), (old self).ranking(key))
    prove places_held(ranking_in(@stacks, key), owner) == 1
    proof owners_are_distinct(old self, key)
    proof changing_next(old self, old changed_in_turn, registration.keys, at, owner, status)
    switch_and_follow(edit @stacks, owner, status, key, edit trails, edit changed_in_turn)
  }

  proof switching_keeps_claims(old self, @stacks, owner, status)
}

// Suspends or resumes an owner's contender for one key, and follows the key if it changes hands.
fn switch_and_follow<Owner: Key + Owned, K: Key + Copy + Owned, Value: Equal + Owned>(
  edit stacks: Map<K, Stack<Owner, Value>>,
  owner: Owner,
  status: Status,
  key: K,
  edit trails: Trails,
  edit changed_in_turn: List<K>,
) {
  proved require places_held(ranking_in(stacks, key), owner) == 1
  proved require has_distinct_owners(ranking_in(stacks, key))
  proved require are_trails(stacks, trails, changed_in_turn)

  spec before = ranking_in(old stacks, key)
  spec after = with_suspended(before, owner, status == :suspended)

  claim never panics
  claim stacks.has(key) and identical(ranking_in(stacks, key), after)
  claim differ_only_at(old stacks, stacks, key)
  claim are_trails(stacks, trails, changed_in_turn)
  claim have_same_starts(old stacks, old trails, stacks, trails)
  claim identical(
    changed_in_turn,
    if shows_change(before, after) and not (old changed_in_turn).has(key) {
      old changed_in_turn + [key]
    } else {
      old changed_in_turn
    },
  )

  proof handover_shows_change(before, after)
  (slot, handover) = switch_entry(edit stacks, owner, status, key)
  if handover is some(made) {
    edit trail = trails.get_or_insert(slot, Trail { first_winner: made.from })
    if trail.follow(stacks.value_at(slot), made) { changed_in_turn.push(key) }
  }

  prove every other: K {
    map_index(stacks.entry_list(), other) == map_index((old stacks).entry_list(), other)
  }

  prove every other: K {
    if other != key {
      trail_in(stacks, trails, other) == trail_in(old stacks, old trails, other)
    }
  }
}

// What has happened to one key since it first changed hands. Keeping the first winner's position
// saves searching the stack again, past all those that are suspended.
data Trail {
  first_winner: Int,
  // Whether the visible value now differs from the first winner's.
  is_changed: Bool = false,
  // Whether any one owner's turn has changed the visible value.
  was_changed_in_turn: Bool = false,
}

// Follows the key to its next winner. Returns whether this is the first handover to change the
// visible value.
fn Trail.follow<Owner: Key + Owned, Value: Equal + Owned>(
  edit self,
  stack: Stack<Owner, Value>,
  handover: Handover,
) -> Bool {
  @is_changed = stack.is_changed_by(Handover { from: @first_winner, to: handover.to })
  if @was_changed_in_turn { return false }
  @was_changed_in_turn = stack.is_changed_by(handover)
  @was_changed_in_turn
}

// If `==` has a tolerance, handovers that aren't changes can add up to one.
fn Trail.has_drifted(self) -> Bool { @is_changed and not @was_changed_in_turn }

// Each trail is filed under its key's slot among the stacks, which saves copying the key. No slot
// changes while owners are suspended or resumed.
type Trails = Map<Int, Trail>

// Returns none if the key hasn't changed hands.
fn trail_of<K: Key, V>(stacks: Map<K, V>, trails: Trails, key: K) -> Trail? {
  trails.get(try stacks.position(key))
}

fn has_changed<K: Key, V>(stacks: Map<K, V>, trails: Trails, key: K) -> Bool {
  trail_of(stacks, trails, key) is some(trail) and trail.is_changed
}

fn has_drifted<K: Key, V>(stacks: Map<K, V>, trails: Trails, key: K) -> Bool {
  trail_of(stacks, trails, key) is some(trail) and trail.has_drifted()
}
