// Levels are equal if they're within 0.1, so two steps that aren't changes can add up to one.
import withdrawable { Entry, Registry }

type Level { amount: F64 }

Level is Equal {
  fn equals(self, other: Level) -> Bool { (@amount - other.amount).abs() <= 0.1 }
}

type Mixer = Registry<Text, Text, Level>

fn level(key: Str, amount: F64) -> Entry<Text, Level> { Entry { key, value: Level { amount } } }

test "small steps that add up to a change are reported" {
  var mixer = Mixer.new()
  for at, amount in [1.0, 1.06, 1.12] { _ = mixer.register("o{at}", [level("gain", amount)]) }
  expect mixer.suspend_all(["o2", "o1"]) == ["gain"] and mixer.get("gain")?.amount == 1.0
  expect mixer.resume_all(["o1", "o2"]) == ["gain"] and mixer.get("gain")?.amount == 1.12
  expect mixer.suspend_all(["o2"]) == []
}

test "keys that no step would report come last, as they're first met in the bundles" {
  var mixer = Mixer.new()
  _ = mixer.register("o0", [level("pan", 1.0), level("gain", 1.0)])
  _ = mixer.register("o1", [level("pan", 1.06), level("gain", 1.06), level("mute", 5.0)])
  _ = mixer.register("o2", [level("gain", 1.12), level("pan", 1.12), level("echo", 5.0)])
  expect mixer.suspend_all(["o2", "o1"]) == ["echo", "mute", "gain", "pan"]
  expect mixer.resume_all(["o1", "o2"]) == ["mute", "echo", "pan", "gain"]
  expect mixer.suspend("o2") == ["echo"] and mixer.suspend("o1") == ["mute"]
}

test "such keys are met even in the bundle of an owner that is hidden or already suspended" {
  var mixer = Mixer.new()
  _ = mixer.register("idle", [level("pan", 5.0), level("gain", 5.0)])
  for at, amount in [1.0, 1.06, 1.12] {
    _ = mixer.register("o{at}", [level("gain", amount), level("pan", amount)])
  }

  if each(false, true) { _ = mixer.suspend("idle") }
  expect mixer.suspend_all(["idle", "o2", "o1"]) == ["pan", "gain"]
}
