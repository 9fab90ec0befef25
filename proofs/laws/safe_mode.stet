// The lemma behind one_call_matches_the_loop.
part of proved

// A text that has changed in the end was changed in some owner's turn. This is only for texts,
// since it's false for values whose `==` isn't transitive.
proof fn some_turn_changes(start: Plugins, owners: [Text], status: Status, key: Text) {
  spec was_changed_in_turn = start.changes_in_turn(owners, status).has(key)

  claim if shows_change(start.ranking(key), start.ranking_when(owners, status, key)) {
    was_changed_in_turn
  }

  last = owners.last() else {
    prove identical(start.ranking_when(owners, status, key), start.ranking(key))
    return
  }

  earlier = owners[..owners.size - 1]
  some_turn_changes(start, earlier, status, key)
  suspending_one_more(start.ranking(key), earlier, last, status == :suspended)

  spec is_changed =
    shows_change(start.ranking_when(earlier, status, key), start.ranking_when(owners, status, key))
  prove if is_changed { start.keys_of(last).has(key) }
  prove was_changed_in_turn == (start.changes_in_turn(earlier, status).has(key) or is_changed)
}
