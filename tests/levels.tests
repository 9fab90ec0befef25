// Levels are equal if they're within 0.1, so two steps that aren't changes can add up to one.
import withdrawable { Entry, Registry }

type Level { amount: F64 }

Level is Equal {
  fn equals(self, other: Level) -> Bool { (@amount - other.amount).abs() <= 0.1 }
}

type Mixer = Registry<Text, Text, Level>

fn level(key: Str, amount: F64) -> Entry<Text, Level> { Entry { key, value: Level { amount } } }

test "small steps that add up to a change are reported" {
  var mixer = Mixer.new()
  for at, amount in [1.0, 1.06, 1.12] { _ = mixer.register("o{at}", [level("gain", amount)]) }
  expect mixer.suspend_all(["o2", "o1"]) == ["gain"] and mixer.get("gain")?.amount == 1.0
  expect mixer.resume_all(["o1", "o2"]) == ["gain"] and mixer.get("gain")?.amount == 1.12
  expect mixer.suspend_all(["o2"]) == []
}

test "keys that no step would report come last, as they're first met in the bundles" {
  var mixer = Mixer.new()
  _ = mixer.register("o0", [level("pan", 1.0), level("gain", 1.0)])
  _ = mixer.register("o1", [level("pan", 1.06), level("gain", 1.06), level("mute", 5.0)])
  _ = mixer.register("o2", [level("gain", 1.12), level("pan", 1.12), level("echo", 5.0)])
  expect mixer.suspend_all(["o2", "o1"]) == ["echo", "mute", "gain", "pan"]
  expect mixer.resume_all(["o1", "o2"]) == ["mute", "echo", "pan", "gain"]
  expect mixer.suspend("o2") == ["echo"] and mixer.suspend("o1") == ["mute"]
}

test "such keys are met even in the bundle of an owner that is hidden or already suspended" {
  var mixer = Mixer.new()
  _ = mixer.register("idle", [level("pan", 5.0), level("gain", 5.0)])
  for at, amount in [1.0, 1.06, 1.12] {
    _ = mixer.register("o{at}", [level("gain", amount), level("pan", amount)])
  }

  if each(false, true) { _ = mixer.suspend("idle") }
  expect mixer.suspend_all(["idle", "o2", "o1"]) == ["pan", "gain"]
}

type Plugin = ann | bob | cat | dan
type Slot = gain | pan | echo

// A level equals those one notch away, and no others.
type Notch = Int where 0 <= it <= 3

data Offer { slot: Slot, notch: Notch }

type Change =
  | register(Plugin, List<Offer>)
  | replace(Plugin, List<Offer>)
  | withdraw(Plugin)
  | suspend(Plugin)
  | resume(Plugin)
  | suspend_all(List<Plugin>)
  | resume_all(List<Plugin>)

fn bundle_of(offers: [Offer]) -> List<Entry<Text, Level>> {
  Map
    .of(offers, offer => (offer.slot, offer.notch))
    .map((slot, notch) => level(slot.name, F64(notch) * 0.06))
}

fn names(plugins: [Plugin]) -> List<Text> { plugins.map(plugin => plugin.name) }

// A call that fails returns no keys.
fn apply(edit mixer: Mixer, change: Change) -> List<Text> {
  match change {
    :register(owner, offers) => mixer.register(owner.name, bundle_of(offers))
    :replace(owner, offers) => mixer.replace(owner.name, bundle_of(offers))
    :withdraw(owner) => mixer.withdraw(owner.name)
    :suspend(owner) => mixer.suspend(owner.name)
    :resume(owner) => mixer.resume(owner.name)
    :suspend_all(owners) => mixer.suspend_all(names(owners))
    :resume_all(owners) => mixer.resume_all(names(owners))
  } catch _ {
    []
  }
}

fn differing(before: Mixer, after: Mixer) -> List<Text> {
  Slot.all.map(slot => "{slot.name}").filter(key => before.get(key) != after.get(key))
}

// The keys of each owner's step in turn, and then those of each one's bundle.
fn meeting_order(start: Mixer, owners: [Plugin], step: fn(Plugin) -> Change) -> List<Text> {
  var mixer = copy start, keys = List<Text>()
  for owner in owners { keys.append(apply(edit mixer, step(owner))) }
  keys + owners.flat_map(owner => (start.bundle(owner.name) else []).map(entry => entry.key))
}

fn expect_reports_what_differs(edit mixer: Mixer, change: Change) {
  before = copy mixer
  returned = apply(edit mixer, change)
  expect returned.sorted() == differing(before, mixer).sorted()

  order = match change {
    :suspend_all(owners) => meeting_order(before, owners, owner => :suspend(owner))
    :resume_all(owners) => meeting_order(before, owners, owner => :resume(owner))
    else => return
  }

  expect returned == returned.sorted_by(key => order.find(key) else panic("an owner offers it"))
}

test "any change returns just the keys that differ from before it to after it" (
  bundles: [List<Offer>; 4],
  changes: List<Change>,
) {
  var mixer = Mixer.new()
  for at, owner in Plugin.all {
    expect_reports_what_differs(edit mixer, :register(owner, bundles[at]))
  }

  for change in changes { expect_reports_what_differs(edit mixer, change) }
}

// Random changes seldom add up on two keys at once, so this tries every order of three owners.
test "any safe mode among any three levels returns those keys in order" {
  var mixer = Mixer.new()
  for at, owner in Plugin.all[..3] {
    var offers: List<Offer> = [
      Offer { slot: :gain, notch: each(0, 1, 2, 3) },
      Offer { slot: :pan, notch: at },
    ]

    if each(false, true) { offers.reverse() }
    _ = apply(edit mixer, :register(owner, offers))
  }

  owners = List.filled_by(each(2, 3), _ => Plugin.all[each(0..3)])
  expect_reports_what_differs(edit mixer, :suspend_all(owners))
  expect_reports_what_differs(edit mixer, :resume_all(owners.reversed()))
}
