// The lemmas behind suspend_all and resume_all.
part of withdrawable

// One more owner's turn leaves what the terms say, and reports what they say.
internal proof fn taking_a_turn<Owner: Key + Copy + Owned, K: Key + Copy + Owned, Value: Equal + Owned>(
  start: Registry<Owner, K, Value>,
  before: Registry<Owner, K, Value>,
  after: Registry<Owner, K, Value>,
  owners: [Owner],
  at: Int,
  status: Status,
  changed: [K],
) {
  require 0 <= at < owners.size
  require before.differs_only_in_statuses(start, owners[..at], status)
  require after.differs_only_in_status(before, owners[at], status)
  require after.has_new_keys(before, owners[at], before.keys_of(owners[at]))
  require identical(after.owner_order(), before.owner_order())
  require lists_changes(changed, after.keys_of(owners[at]), before, after)

  claim after.differs_only_in_statuses(start, owners[..at + 1], status)
  claim identical(
    start.changes_in_turn(owners[..at + 1], status),
    start.changes_in_turn(owners[..at], status) + changed,
  )

  prove every key: K {
    identical(after.ranking(key), start.ranking_when(owners[..at + 1], status, key))
  } by {
    suspending_one_more(start.ranking(key), owners[..at], owners[at], status == :suspended)
  }

  filter_same(
    start.keys_of(owners[at]),
    key => changed.has(key),
    key => {
      shows_change(
        start.ranking_when(owners[..at], status, key),
        start.ranking_when(owners[..at + 1], status, key),
      )
    },
  )
}

proof fn changing_next<Owner: Key + Copy + Owned, K: Key + Copy + Owned, Value: Equal + Owned>(
  registry: Registry<Owner, K, Value>,
  changed_in_turn: [K],
  keys: [K],
  at: Int,
  owner: Owner,
  status: Status,
) {
  require 0 <= at < keys.size

  spec so_far = with_keys(changed_in_turn, registry.changes_among(keys[..at], owner, status))
  spec ranking = registry.ranking(keys[at])
  spec is_change = shows_change(ranking, with_suspended(ranking, owner, status == :suspended))

  claim identical(
    with_keys(changed_in_turn, registry.changes_among(keys[..at + 1], owner, status)),
    if is_change and not so_far.has(keys[at]) { so_far + [keys[at]] } else { so_far },
  )
}

// The keys that an owner's turn changes are those that `suspend` or `resume` would return.
proof fn changes_are_listed<Owner: Key + Copy + Owned, K: Key + Copy + Owned, Value: Equal + Owned>(
  before: Registry<Owner, K, Value>,
  after: Registry<Owner, K, Value>,
  owner: Owner,
  status: Status,
) {
  require after.differs_only_in_status(before, owner, status)

  claim lists_changes(before.changes_by(owner, status), before.keys_of(owner), before, after)

  filtering_keeps_order(before.keys_of(owner), key => {
    shows_change(
      before.ranking(key),
      with_suspended(before.ranking(key), owner, status == :suspended),
    )
  })
}

// A key's trail says whether it has changed, and if it has, one of the owners offers it.
proof fn trail_tells_change<Owner: Key + Copy + Owned, K: Key + Copy + Owned, Value: Equal + Owned>(
  start: Registry<Owner, K, Value>,
  after: Registry<Owner, K, Value>,
  owners: [Owner],
  status: Status,
  trails: Trails,
  changed_in_turn: [K],
  key: K,
) {
  require after.differs_only_in_statuses(start, owners, status)
  require are_trails(after.stacks, trails, changed_in_turn) and after.began_as(start, trails)

  spec is_changed = shows_change(start.ranking(key), after.ranking(key))

  claim has_changed(after.stacks, trails, key) == is_changed
  claim has_drifted(after.stacks, trails, key) == (is_changed and not changed_in_turn.has(key))
  claim if is_changed { start.keys_of_all(owners).has(key) }

  owners_are_distinct(start, key)
  handover_shows_change(start.ranking(key), after.ranking(key))
  if start.ranking(key).first_where(contender => owners.has(contender.owner)) is some(listed) {
    prove places_held(start.ranking(key), listed.owner) > 0
    prove start.keys_of(listed.owner).has(key)
    prove start.keys_of_all(owners).has(key)
  } else {
    prove identical(after.ranking(key), start.ranking(key))
  }
}

// The keys that a turn changed and that still differ, and then those that drifted, are the changes.
proof fn turns_add_up<Owner: Key + Copy + Owned, K: Key + Copy + Owned, Value: Equal + Owned>(
  start: Registry<Owner, K, Value>,
  after: Registry<Owner, K, Value>,
  owners: [Owner],
  status: Status,
  trails: Trails,
  changed_in_turn: [K],
) {
  require after.differs_only_in_statuses(start, owners, status)
  require are_trails(after.stacks, trails, changed_in_turn) and after.began_as(start, trails)
  require identical(changed_in_turn, without_repeats(start.changes_in_turn(owners, status)))

  spec kept = changed_in_turn.filter(key => has_changed(after.stacks, trails, key))
  spec drifted = without_repeats(after.drifted_among(after.keys_of_all(owners), trails))

  claim lists_switches(kept + drifted, owners, status, start, after)
  claim if every _, trail in trails { not trail.has_drifted() } { drifted.size == 0 }

  spec turns = start.changes_in_turn(owners, status)
  spec offered = start.keys_of_all(owners)
  prove identical(after.keys_of_all(owners), offered)
  prove every key: K {
    has_changed(after.stacks, trails, key) == shows_change(start.ranking(key), after.ranking(key))
      and has_drifted(after.stacks, trails, key)
        == (has_changed(after.stacks, trails, key) and not turns.has(key))
      and if has_changed(after.stacks, trails, key) { offered.has(key) }
  } by {
    trail_tells_change(start, after, owners, status, trails, changed_in_turn, key)
  }

  filtering_joined(
    turns,
    offered,
    key => has_changed(after.stacks, trails, key),
    key => has_drifted(after.stacks, trails, key),
  )
  first_met_once(turns + offered)
  filtering_keeps_order(
    without_repeats(turns + offered),
    key => has_changed(after.stacks, trails, key),
  )
}
