type Name = ann | bob | cat | dan | eve

// An owner can be an optional, and none mustn't be taken for the end of the roster.
type Step = add(Name?) | remove(Name?)

test "a roster matches a plain list, and keeps nothing for those that left" (steps: List<Step>) {
  var roster = Roster<Name?>.new(), plain = List<Name?>()
  roster.next_number = each(0, Int.max_value() - 3)
  for step in steps {
    match step {
      :add(owner) => {
        roster.add(owner)
        plain.push_unique(owner)
      }
      :remove(owner) => {
        roster.remove(owner)
        plain.retain(other => other != owner)
      }
    }

    expect roster.list() == plain and roster.nodes.size == plain.size
    for i, owner in plain {
      for j, other in plain { expect roster.is_later(owner, other) == (i > j) }
    }
  }
}

test "a roster that runs out of numbers starts again, and keeps its order" {
  var roster = Roster<Name>.new()
  roster.next_number = Int.max_value() - 3
  for owner in [Name.ann, Name.bob, Name.cat] { roster.add(owner) }
  roster.remove(:ann)
  roster.add(:dan)
  expect roster.next_number == 3
  expect roster.is_later(:dan, :cat) and roster.is_later(:cat, :bob)
}
