// The laws would be empty if the functions that replay a history left its changes out.

fn joins(owner: Str, value: Str) -> Change {
  Change { owner, action: :register([Entry { key: "save", value }]) }
}

fn upgrades(owner: Str, value: Str) -> Change {
  Change { owner, action: :replace([Entry { key: "save", value }]) }
}

test "a replayed history keeps every change that was accepted, and no other" {
  history: List<Change> = [
    joins("core", "disk"),
    joins("theme", "cloud"),
    joins("core", "refused"),
    Change { owner: "core", action: :withdraw },
    Change { owner: "core", action: :suspend },
    joins("core", "tape"),
  ]

  (icons, accepted) = the_strongest_offer_wins(history)
  expect accepted == [history[0], history[1], history[3], history[5]]
  expect icons.get("save") == "tape"
}

test "both sides of the law about withdrawal go through the others' accepted changes" {
  history: List<Change> = [
    joins("core", "disk"),
    joins("theme", "cloud"),
    joins("holiday", "pumpkin"),
    joins("core", "refused"),
    Change { owner: "holiday", action: :suspend },
  ]

  (actual, never_joined) = withdrawal_leaves_no_trace(history, "theme")
  for icons in [actual, never_joined] {
    expect icons.get("save") == "disk" and icons.status("theme") is none
    expect icons.hidden("save").map(contender => contender.value) == ["pumpkin"]
  }
}

test "both sides of the law about resuming go through the other owners' changes" {
  (start, _) = the_strongest_offer_wins([joins("core", "disk"), joins("theme", "cloud")])
  history: List<Change> = [joins("holiday", "pumpkin"), Change { owner: "core", action: :withdraw }]

  (actual, never_suspended) = resuming_restores_precedence(start, "theme", history)
  for icons in [actual, never_suspended] {
    expect icons.get("save") == "pumpkin" and icons.status("theme") == :active
    expect icons.hidden("save").map(contender => contender.value) == ["cloud"]
  }
}

test "the laws about the order of keys go through their changes" {
  bundle: List<Entry<Text, Text>> = [Entry { key: "open", value: "folder" }]
  history: List<Change> = [
    Change { owner: "core", action: :register(bundle) },
    joins("theme", "cloud"),
  ]

  (icons, accepted) = keys_stand_where_first_offered(history)
  expect accepted == history
  (before, after) = suspending_never_reorders(icons, Change { owner: "core", action: :suspend })
  expect before == ["open", "save"] and after == ["save"]
}

test "the laws go through replacements, even those of an owner that is suspended" {
  history: List<Change> = [
    joins("core", "disk"),
    joins("theme", "cloud"),
    upgrades("core", "tape"),
    upgrades("ghost", "refused"),
  ]

  (icons, accepted) = the_strongest_offer_wins(history)
  expect accepted == history[..3] and icons.get("save") == "cloud"
  (withdrawn, never_joined) = withdrawal_leaves_no_trace(history, "theme")
  expect withdrawn.get("save") == "tape" and never_joined.get("save") == "tape"
  (resumed, never_suspended) =
    resuming_restores_precedence(icons, "theme", [upgrades("theme", "star")])
  expect resumed.get("save") == "star" and never_suspended.get("save") == "star"
}

test "the laws about reading back go through their changes" {
  history: List<Change> = [
    joins("core", "disk"),
    joins("theme", "cloud"),
    upgrades("core", "tape"),
    Change { owner: "theme", action: :suspend },
  ]

  (icons, accepted) = bundles_read_back(history, "core")
  expect accepted == history
  restored = rolling_back_restores(icons, "core", [])
  fresh = a_fresh_registry_agrees(icons)
  expect restored.get("save") == "tape" and fresh.get("save") == "tape"
}

test "both sides of the law about several owners go through all of them" {
  history: List<Change> = [joins("core", "disk"), joins("git", "tick"), joins("theme", "disk")]
  (start, _) = the_strongest_offer_wins(history)
  (called, looped) = one_call_matches_the_loop(start, ["theme", "git"], :suspended)
  expect called.keys == [] and looped.keys == ["save", "save"]
  for icons in [called.registry, looped.registry] { expect icons.winner("save")?.owner == "core" }

  (resumed, _) = one_call_matches_the_loop(called.registry, ["git"], :active)
  expect resumed.keys == ["save"] and resumed.registry.get("save") == "tick"
}
