// Times suspend_all and resume_all against the loops that a user would write in their place.
import withdrawable { Entry, Registry }

type Menu = Registry<Text, Text, Int>

const max_ratio = 2.0

// Twelve owners have 30 keys each, and the sleepers are suspended owners that offer all 360.
data Shape { sleepers: Size, name_size: Size }

fn Shape.name(self, number: Int) -> Text { number.zero_pad(@name_size) }

fn offers(keys: [Text], value: Int) -> List<Entry<Text, Int>> {
  keys.map(key => Entry { key, value })
}

fn Shape.build(self, owners: [Text]) -> Menu {
  keys = List.filled_by(360, number => "command.{number}")
  var menu = Menu.new()
  for at, owner in owners {
    _ = menu.register(owner, offers(keys[at * 30..(at + 1) * 30], at))
  }

  for number in 100..100 + @sleepers {
    _ = menu.register(@name(number), offers(keys, number))
    _ = menu.suspend(@name(number))
  }

  menu
}

// This and the next return how many keys there were to redraw.
fn switch_at_once(edit menu: Menu, owners: [Text]) -> Int {
  switched_off = menu.suspend_all(owners)
  switched_off.size + menu.resume_all(owners).size
}

fn switch_in_loops(edit menu: Menu, owners: [Text]) -> Int {
  var switched_off = Set<Text>(), switched_on = Set<Text>()
  for owner in owners {
    for key in take menu.suspend(owner) { switched_off.put(key) }
  }

  for owner in owners {
    for key in take menu.resume(owner) { switched_on.put(key) }
  }

  switched_off.size + switched_on.size
}

// The two take turns, and each one's best time counts, so a busy machine slows neither.
fn time_ratio(shape: Shape) -> F64 {
  owners = List.filled_by(12, number => shape.name(number))
  var menu = shape.build(owners), best_call = 1h, best_loop = 1h
  for _ in 0..20 + 3_000 / (shape.sleepers + 1) {
    started = Clock.monotonic()
    by_call = switch_at_once(edit menu, owners)
    halfway = Clock.monotonic()
    by_loop = switch_in_loops(edit menu, owners)
    best_loop = min(best_loop, Clock.monotonic() - halfway)
    best_call = min(best_call, halfway - started)
    if by_call != 720 or by_loop != 720 { panic("expected that every key changes, both ways") }
  }

  best_call.float_seconds() / best_loop.float_seconds()
}

fn main() -> u8 {
  var code: u8 = 0
  for sleepers in [0, 30, 3_000] {
    for name_size in [1, 70] {
      shape = Shape { sleepers, name_size }
      ratio = time_ratio(shape)
      Console.print("{shape}: {ratio.to_fixed(1)} times as long as the loops")
      if ratio > max_ratio { code = 1 }
    }
  }

  code
}
