// The laws would be empty if the functions that replay a history left its changes out.

fn joins(owner: Str, value: Str) -> Change {
  Change { owner, action: :register([Entry { key: "save", value }]) }
}

test "a replayed history keeps every change that was accepted, and no other" {
  history: List<Change> = [
    joins("core", "disk"),
    joins("theme", "cloud"),
    joins("core", "refused"),
    Change { owner: "core", action: :withdraw },
    Change { owner: "core", action: :suspend },
    joins("core", "tape"),
  ]

  (icons, accepted) = the_strongest_offer_wins(history)
  expect accepted == [history[0], history[1], history[3], history[5]]
  expect icons.get("save") == "tape"
}
