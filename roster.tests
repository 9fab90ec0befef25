type Name = ann | bob | cat | dan | eve

// An owner can be an optional, and none mustn't be taken for the end of the roster.
type Step = add(Name?) | remove(Name?)

test "a roster matches a plain list, and keeps nothing for those that left" (steps: List<Step>) {
  var roster = Roster<Name?>.new(), plain = List<Name?>()
  for step in steps {
    match step {
      :add(owner) => {
        roster.add(owner)
        plain.push_unique(owner)
      }
      :remove(owner) => {
        roster.remove(owner)
        plain.retain(other => other != owner)
      }
    }

    expect roster.list() == plain and roster.neighbors.size == plain.size
  }
}
