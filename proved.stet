// Laws about whole histories of calls. This file is only here for its proofs, and the package's
// users can't import it.
part proved_types, terms/history, terms/laws
part proofs/laws/precedence, proofs/laws/withdrawal, proofs/laws/suspension, proofs/laws/listing
part proofs/laws/reading, proofs/laws/safe_mode

import ./roster { comes_after, position_in }
import ./stack {
  Contender, arriving_moves_nobody, is_in_order, is_marked, is_ranked, leaving_keeps_order,
  leaving_removes_place, others_keep_order, outranks, placed_at, places_held, placing_adds, shown,
  shows_change, sides_meet_at, suspending_one_more, with_latest, with_placed, with_suspended,
  without,
}
import ./withdrawable {
  Entry, Registry, Status, UnknownOwner, filtering_joined, keys_in, offer_in, taking_a_turn,
  with_bundle, with_offer, without_repeats,
}

pub type Plugins = Registry<Text, Text, Text>
pub type Bundle = List<Entry<Text, Text>>
pub type Action = register(Bundle) | replace(Bundle) | withdraw | suspend | resume
pub data Change { owner: Text, action: Action }

// Returns a registry that has been through a history, and the changes that it accepted.
pub fn the_strongest_offer_wins(history: [Change]) -> (Plugins, List<Change>) {
  // A winner is what an owner that isn't suspended registered for that key.
  claim every key: Text {
    if result.0.winner(key) is some(winner) {
      offer(result.1, winner.owner, key) == winner and not winner.is_suspended
    }
  }

  // It beats every other such offer, by a higher priority or else by a later registration.
  claim every key: Text {
    every owner: Text {
      if offer(result.1, owner, key) is some(rival) and not rival.is_suspended {
        result.0.winner(key) is some(winner) and (winner == rival or beats(result.1, winner, rival))
      }
    }
  }

  replay(history)
}

// Returns the same two things, for the laws about what each accepted bundle leaves in the registry.
pub fn every_offer_is_kept(history: [Change]) -> (Plugins, List<Change>) {
  // Each offer either wins or is hidden, and never both.
  claim every key: Text {
    every owner: Text {
      if offer(result.1, owner, key) is some(offered) {
        result.0.hidden(key).has(offered) == (result.0.winner(key) != offered)
      }
    }
  }

  // Nothing else is hidden, and the strongest comes first.
  claim every key: Text {
    are_offered(result.1, key, result.0.hidden(key))
      and are_in_order(result.1, result.0.hidden(key))
  }

  // An owner has the status that its own calls gave it. Its keys, whose order a later change
  // follows, are those of the bundle that it registered.
  claim every owner: Text { knows_owner(result.0, result.1, owner) }

  (registry, accepted) = replay(history)

  // No contender is in a ranking twice, so the winner isn't also hidden.
  prove every key: Text { has_no_twins(registry.ranking(key)) } by {
    order_has_no_twins(accepted, registry.ranking(key))
  }

  (registry, accepted)
}

// Returns the same two things, for the law about the order of the visible keys.
pub fn keys_stand_where_first_offered(history: [Change]) -> (Plugins, List<Change>) {
  claim result.0.visible_keys().keys() == keys_to_list(result.1)

  (registry, accepted) = replay(history)
  proof listing_follows(registry, accepted)
  (registry, accepted)
}

// Returns the same two things, for the laws about reading back.
pub fn bundles_read_back(history: [Change], owner: Text) -> (Plugins, List<Change>) {
  claim result.0.owners() == standing_owners(result.1)
  claim result.0.bundle(owner) == standing(result.1, owner)?.bundle

  (registry, accepted) = replay(history)
  if registry.bundle(owner) is some(read_back) {
    proof bundle_follows(registry, accepted, owner, read_back)
  }

  (registry, accepted)
}

fn replay(history: [Change]) -> (Plugins, List<Change>) {
  claim reflects(result.0, result.1)
  claim identical(result.0.owner_order(), standing_owners(result.1))

  var registry = Plugins.new(), accepted = List<Change>()
  for change in history {
    // Each ranking has just the standing offers, in order, at every point in the history.
    invariant reflects(registry, accepted)

    // The owners are in the order of their latest registrations.
    invariant identical(registry.owner_order(), standing_owners(accepted))

    // So a replacement, which goes by that order, breaks its ties as the history does.
    invariant follows_registrations(registry.owner_order(), accepted)

    apply_and_record(edit registry, edit accepted, change)
  }

  (registry, accepted)
}

fn apply_and_record(edit registry: Plugins, edit accepted: List<Change>, change: Change) {
  proved require reflects(registry, accepted)
  proved require identical(registry.owner_order(), standing_owners(accepted))
  proved require follows_registrations(registry.owner_order(), accepted)

  claim reflects(registry, accepted)
  claim identical(registry.owner_order(), standing_owners(accepted))
  claim follows_registrations(registry.owner_order(), accepted)
  claim accepted
    == if is_allowed(old registry, change) { old accepted + [change] } else { old accepted }

  prove every key: Text {
    if is_allowed(registry, change) {
      ranks_offers(accepted + [change], key, ranking_after(registry, key, change))
    }
  } by {
    ranking_follows(accepted, change, key, registry.ranking(key), setting_of(registry, change))
  }

  proof order_follows(registry, accepted, change)
  if apply(edit registry, change) { accepted.push(change) }
}

// Returns two registries. One has been through the history, and then had an owner withdrawn. The
// other has been through the accepted changes of everyone else, and has never heard of that owner.
pub fn withdrawal_leaves_no_trace(history: [Change], leaver: Text) -> (Plugins, Plugins) {
  claim are_alike(result.0, result.1)
  claim result.0.visible_keys().keys() == result.1.visible_keys().keys()

  var actual = Plugins.new(), never_joined = Plugins.new()
  for change in history {
    // Filtering the leaver out of one registry gives the other, at every point in the history.
    invariant lacks_only(never_joined, actual, leaver)
    invariant places_all_but(never_joined, actual, leaver)

    apply_unless_by(edit actual, edit never_joined, change, leaver)
  }

  _ = actual.withdraw(leaver) catch _ {}
  proof alike_list_alike(actual, never_joined)
  (actual, never_joined)
}

// Applies a change, and repeats it on the smaller registry if it was accepted from another owner.
fn apply_unless_by(edit actual: Plugins, edit smaller: Plugins, change: Change, leaver: Text) {
  proved require lacks_only(smaller, actual, leaver)
  proved require places_all_but(smaller, actual, leaver)

  claim lacks_only(smaller, actual, leaver)
  claim places_all_but(smaller, actual, leaver)

  proof leaving_commutes_for_keys(smaller, actual, change, leaver)
  proof leaving_commutes_for_owners(actual.owner_order(), change, leaver)
  proof leaving_makes_room(smaller, actual, change, leaver)
  if apply(edit actual, change) and change.owner != leaver { _ = apply(edit smaller, change) }
}

// Returns two registries that began alike, and have been through the same changes. In one of them,
// an owner was suspended before those and resumed after them. Its own changes are replacements.
pub fn resuming_restores_precedence(
  start: Plugins,
  sleeper: Text,
  history: [Change],
) -> (Plugins, Plugins) {
  require start.status(sleeper) == :active

  claim succeeds and are_alike(result.0, result.1)
  claim if succeeds {
    result.0.visible_keys().keys() == result.1.visible_keys().keys()
  }

  var actual = copy start, never_suspended = copy start
  _ = actual.suspend(sleeper)
  for change in history {
    // The sleeper keeps its place in every ranking, at every point in the history.
    invariant actual.differs_only_in_status(never_suspended, sleeper, :suspended)
    invariant never_suspended.status(sleeper) == :active
    invariant place_keys_alike(actual, never_suspended)

    if change.owner != sleeper or change.action is :replace(_) {
      apply_to_both(edit actual, edit never_suspended, change, sleeper)
    }
  }

  prove every key: Text {
    identical(with_suspended(actual.ranking(key), sleeper, false), never_suspended.ranking(key))
  } by {
    resuming_undoes_suspending(never_suspended.ranking(key), sleeper)
  }

  _ = actual.resume(sleeper)
  proof alike_list_alike(actual, never_suspended)
  (actual, never_suspended)
}

fn apply_to_both(edit paused: Plugins, edit running: Plugins, change: Change, sleeper: Text) {
  proved require change.owner != sleeper or change.action is :replace(_)
  proved require paused.differs_only_in_status(running, sleeper, :suspended)
  proved require running.status(sleeper) == :active
  proved require place_keys_alike(paused, running)

  claim paused.differs_only_in_status(running, sleeper, :suspended)
  claim running.status(sleeper) == :active
  claim place_keys_alike(paused, running)

  proof suspending_makes_no_room(paused, running, change, sleeper)
  proof suspending_commutes_for_keys(paused, running, change, sleeper)
  _ = apply(edit paused, change)
  _ = apply(edit running, change)
}

// Returns the visible keys from before and after an owner is suspended or resumed.
pub fn suspending_never_reorders(start: Plugins, change: Change) -> (List<Text>, List<Text>) {
  require change.action is :suspend | :resume

  // The keys that are in both lists come in the same order in each.
  claim result.0.filter(key => result.1.has(key)) == result.1.filter(key => result.0.has(key))

  var registry = copy start
  _ = apply(edit registry, change)
  proof common_keys_keep_order(start, registry)
  (start.visible_keys().keys(), registry.visible_keys().keys())
}

// A registry after some owners were suspended or resumed, and the keys that were returned.
pub data Switched { registry: Plugins, keys: List<Text> }

// Returns what comes of suspending or resuming some owners in one call, and of doing so one by one.
pub fn one_call_matches_the_loop(
  start: Plugins,
  owners: [Text],
  status: Status,
) -> (Switched, Switched) {
  require owners.all(owner => start.status(owner) is not none)

  claim succeeds and are_alike(result.0.registry, result.1.registry)
  claim if succeeds {
    result.0.registry.visible_keys().keys() == result.1.registry.visible_keys().keys()
  }

  // The call returns the loop's keys, each where it first comes, but for those that end as they
  // began.
  claim if succeeds {
    result.0.keys
      == without_repeats(result.1.keys).filter(key => result.1.registry.get(key) != start.get(key))
  }

  var registry = copy start
  keys = if status == :suspended {
    registry.suspend_all(owners)
  } else {
    registry.resume_all(owners)
  }

  looped = switch_one_by_one(start, owners, status)
  proof alike_list_alike(registry, looped.registry)

  // No text can change without some one step changing it.
  prove every key: Text {
    if keys.has(key) { looped.keys.has(key) }
  } by {
    some_turn_changes(start, owners, status, key)
  }

  proof filtering_joined(looped.keys, start.keys_of_all(owners), key => keys.has(key), _ => false)
  proof filter_same(
    without_repeats(looped.keys),
    key => keys.has(key),
    key => looped.registry.get(key) != start.get(key),
  )
  (Switched { registry, keys }, looped)
}

// The keys are each call's in turn, so one may come several times.
fn switch_one_by_one(start: Plugins, owners: [Text], status: Status) -> Switched {
  proved require every owner in owners { start.status(owner) is not none }

  claim succeeds and result.registry.differs_only_in_statuses(start, owners, status)
  claim if succeeds {
    identical(result.keys, start.changes_in_turn(owners, status))
  }

  var registry = copy start, keys = List<Text>()
  for done, owner in owners {
    invariant registry.differs_only_in_statuses(start, owners[..done], status)

    // The real calls have returned just what the claims of the one call take them to.
    invariant identical(keys, start.changes_in_turn(owners[..done], status))

    spec before = registry
    changed = if status == :suspended { registry.suspend(owner) } else { registry.resume(owner) }
    proof taking_a_turn(start, before, registry, owners, done, status, changed)
    keys.append(changed)
  }

  Switched { registry, keys }
}

// Returns a registry where an owner's bundle was read, replaced if the upgrade was accepted, and
// put back.
pub fn rolling_back_restores(start: Plugins, owner: Text, upgrade: Bundle) -> Plugins {
  require start.status(owner) is not none

  claim succeeds and are_alike(result, start)
  claim if succeeds { result.visible_keys().keys() == start.visible_keys().keys() }

  var registry = copy start
  saved = registry.bundle(owner) else fail UnknownOwner {}
  _ = registry.replace(owner, upgrade) catch _ {}
  prove every key: Text {
    identical(registry.rivals(owner, key), start.rivals(owner, key))
  } by {
    replacing_keeps_rivals(start, owner, upgrade, key)
  }

  proof saved_goes_back(start, registry, owner, saved)
  _ = registry.replace(owner, saved)
  proof alike_list_alike(registry, start)
  registry
}

// Returns a fresh registry where the same owners registered their present bundles in the same
// order, and the same ones were suspended. This holds of any registry, whatever it has been
// through.
pub fn a_fresh_registry_agrees(actual: Plugins) -> Plugins {
  claim succeeds and are_alike(result, actual)
  claim if succeeds { result.visible_keys().keys() == actual.visible_keys().keys() }

  var fresh = Plugins.new()
  for done in 0..actual.owners().size {
    // The fresh registry has just what the owners so far have in the other.
    invariant has_only(fresh, actual, actual.owner_order()[..done])

    register_as_in(edit fresh, actual, done)
  }

  proof all_owners_have_all(fresh, actual)
  proof alike_list_alike(fresh, actual)
  fresh
}

// Gives the fresh registry the other one's next owner.
fn register_as_in(edit fresh: Plugins, actual: Plugins, done: Int) {
  proved require 0 <= done < actual.owner_order().size
  proved require has_only(fresh, actual, actual.owner_order()[..done])

  claim succeeds and has_only(fresh, actual, actual.owner_order()[..done + 1])

  owner = actual.owners()[done]
  bundle = actual.bundle(owner) else fail UnknownOwner {}
  proof next_owner_joins(fresh, actual, done, bundle)
  _ = fresh.register(owner, bundle)
  if actual.status(owner) == :suspended { _ = fresh.suspend(owner) }
}

// Returns whether the change was accepted.
fn apply(edit registry: Plugins, change: Change) -> Bool {
  claim result == is_allowed(old registry, change)
  claim if result {
    every key: Text {
      identical(registry.ranking(key), ranking_after(old registry, key, change))
    }
  } else {
    identical(registry, old registry)
  }

  claim if result {
    registry.has_new_status(old registry, change.owner, status_after(old registry, change))
      and registry.has_new_keys(old registry, change.owner, keys_after(old registry, change))
  }

  claim if result {
    identical(registry.owner_order(), owners_after((old registry).owner_order(), change))
  }

  match change.action {
    :register(bundle) => _ = registry.register(change.owner, bundle) catch _ { return false }
    :replace(bundle) => _ = registry.replace(change.owner, bundle) catch _ { return false }
    :withdraw => _ = registry.withdraw(change.owner) catch _ { return false }
    :suspend => _ = registry.suspend(change.owner) catch _ { return false }
    :resume => _ = registry.resume(change.owner) catch _ { return false }
  }

  true
}
