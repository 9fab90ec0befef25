// Values are compared by `==`, so a NaN differs even from itself, and so does a record that holds
// one. Most stories here are told with bare floats, and again with such records.
import withdrawable { Entry, Registry }

data Gain { channel: Text, level: F64 }

const nan: F64 = 0.0 / 0.0
const always_changed: List<List<Text>> = [["gain"], ["gain"], ["gain"], ["gain"]]
const never_changed: List<List<Text>> = [[], [], [], []]

fn gain(level: F64) -> Gain { Gain { channel: "left", level } }

fn offer<Value: Copy>(value: Value, priority: Int = 0) -> List<Entry<Text, Value>> {
  [Entry { key: "gain", value, priority }]
}

// Hands the key back and forth between two owners in every way, and returns what each call reports.
fn handovers<Value: Equal + Copy + Owned>(below: Value, above: Value) -> List<List<Text>> {
  var gains = Registry<Text, Text, Value>.new(), reports = List<List<Text>>()
  _ = gains.register("core", offer(below))
  reports.push(gains.register("top", offer(above, 1)))
  reports.push(gains.suspend("top"))
  reports.push(gains.resume("top"))
  reports.push(gains.withdraw("top"))
  reports
}

test "a NaN that beats, is beaten by, reveals or is revealed by any value is a change" {
  (below, above) = each((nan, 1.0), (1.0, nan), (nan, nan))
  expect handovers(below, above) == always_changed
  expect handovers(gain(below), gain(above)) == always_changed
}

test "equal floats take over from each other without a change, even the two zeros" {
  (below, above) = each((1.0, 1.0), (0.0, -0.0), (-0.0, 0.0))
  expect handovers(below, above) == never_changed
  expect handovers(gain(below), gain(above)) == never_changed
}

// The same, by replacements: one gains the key, lowers its priority, raises it, and drops the key.
fn swaps<Value: Equal + Copy + Owned>(below: Value, above: Value) -> List<List<Text>> {
  var gains = Registry<Text, Text, Value>.new(), reports = List<List<Text>>()
  _ = gains.register("top", [])
  _ = gains.register("core", offer(below))
  reports.push(gains.replace("top", offer(above, 1)))
  reports.push(gains.replace("top", offer(above)))
  reports.push(gains.replace("top", offer(above, 1)))
  reports.push(gains.replace("top", []))
  reports
}

test "a replacement that hands a key to or from a NaN is a change, but not between zeros" {
  (below, above) = each((nan, 1.0), (1.0, nan), (nan, nan))
  expect swaps(below, above) == always_changed
  expect swaps(gain(below), gain(above)) == always_changed
  expect swaps(0.0, -0.0) == never_changed and swaps(gain(0.0), gain(-0.0)) == never_changed
}

// Suspends and resumes the top two of three owners, in both orders.
fn safe_modes<Value: Equal + Copy + Owned>(
  below: Value,
  between: Value,
  above: Value,
) -> List<List<Text>> {
  var gains = Registry<Text, Text, Value>.new(), reports = List<List<Text>>()
  _ = gains.register("core", offer(below))
  _ = gains.register("middle", offer(between))
  _ = gains.register("top", offer(above))
  reports.push(gains.suspend_all(["top", "middle"]))
  reports.push(gains.resume_all(["middle", "top"]))
  reports.push(gains.suspend_all(["middle", "top"]))
  reports.push(gains.resume_all(["top", "middle"]))
  reports
}

test "a NaN that wins before or after several owners are switched is a change" {
  (below, above) = each((nan, 1.0), (1.0, nan), (nan, nan))
  between = each(nan, 1.0, 2.0)
  expect safe_modes(below, between, above) == always_changed
  expect safe_modes(gain(below), gain(between), gain(above)) == always_changed
}

test "a value that only wins partway through such a call isn't a change, even a NaN" {
  (below, above) = each((1.0, 1.0), (0.0, -0.0), (-0.0, 0.0))
  between = each(nan, 1.0, 2.0)
  expect safe_modes(below, between, above) == never_changed
  expect safe_modes(gain(below), gain(between), gain(above)) == never_changed
}

// Shows and hides a key's only value in every way, and returns what each call reports.
fn comings_and_goings<Value: Equal + Copy + Owned>(value: Value) -> List<List<Text>> {
  var gains = Registry<Text, Text, Value>.new(), reports = List<List<Text>>()
  reports.push(gains.register("core", offer(value)))
  reports.push(gains.suspend("core"))
  reports.push(gains.resume("core"))
  reports.push(gains.withdraw("core"))
  reports
}

test "a lone NaN that appears or disappears is a change" {
  expect comings_and_goings(nan) == always_changed
  expect comings_and_goings(gain(nan)) == always_changed
}

// Makes every kind of call that leaves the winner in place, and returns all the keys they report.
fn calls_around<Value: Equal + Copy + Owned>(winner: Value, loser: Value) -> List<Text> {
  var gains = Registry<Text, Text, Value>.new(), reported = List<Text>()
  _ = gains.register("sleeper", offer(loser, 2))
  _ = gains.suspend("sleeper")
  _ = gains.register("winner", offer(winner, 1))

  reported.append(gains.resume("winner"))
  reported.append(gains.register("loser", offer(loser)))
  reported.append(gains.replace("loser", []))
  reported.append(gains.replace("loser", offer(loser)))
  reported.append(gains.replace("loser", offer(winner)))
  reported.append(gains.replace("loser", offer(loser)))
  reported.append(gains.replace("sleeper", offer(loser, 2)))
  reported.append(gains.suspend("loser"))
  reported.append(gains.resume("loser"))
  reported.append(gains.suspend_all(["sleeper", "loser"]))
  reported.append(gains.resume_all(["winner", "loser"]))
  reported.append(gains.withdraw("loser"))
  reported.append(gains.suspend("sleeper"))
  reported.append(gains.withdraw("sleeper"))
  reported
}

test "a NaN that stays the winner, or stays hidden, isn't a change" {
  (winner, loser) = each((nan, 1.0), (1.0, nan), (nan, nan))
  expect calls_around(winner, loser) == []
  expect calls_around(gain(winner), gain(loser)) == []
}

test "a NaN counts as changed when its winner changes, and only then" {
  var gains = Registry<Text, Text, F64>.new()
  expect gains.register("core", offer(nan)) == ["gain"]
  expect gains.register("mixer", offer(nan)) == ["gain"]
  expect gains.withdraw("core") == []
}

test "a NaN that is replaced counts as changed, but another owner's that stays doesn't" {
  var gains = Registry<Text, Text, F64>.new()
  _ = gains.register("a", offer(nan) + [Entry { key: "pan", value: 0.0 }])
  _ = gains.register("b", offer(1.0, -1))
  expect gains.replace("b", offer(2.0, -1)) == []
  expect gains.replace("a", offer(nan) + [Entry { key: "pan", value: -0.0 }]) == ["gain"]
  expect gains.get("pan") is some(pan) and 1.0 / pan == -F64.infinity()
}

test "a NaN that is revealed is the value that was registered" {
  var gains = Registry<Text, Text, Gain>.new()
  _ = gains.register("core", offer(gain(nan)))
  _ = gains.register("top", offer(gain(1.0)))
  expect gains.hidden("gain").map(contender => contender.value.level.is_nan()) == [true]
  _ = gains.withdraw("top")
  expect gains.get("gain") is some(shown) and shown.channel == "left" and shown.level.is_nan()
  expect gains.hidden("gain").is_empty()
}
