// Times suspend_all and resume_all against the loops that a user would write in their place.
import withdrawable { Entry, Registry }

type Menu = Registry<Text, Text, Int>

const max_ratio = 2.0

// Twelve owners have 30 keys each, and the sleepers are suspended owners that offer all 360.
data Shape { sleepers: Size, name_size: Size, place: Place = :above, role: Role = :winning }

// Where the sleepers rank, against the twelve.
type Place = above | below | both_sides

// The twelve win their keys, lose them to an active owner, or all compete for the same 30.
type Role = winning | hidden | competing

fn Shape.name(self, number: Int) -> Text { number.zero_pad(@name_size) }

fn offers(keys: [Text], value: Int, priority: Int = 0) -> List<Entry<Text, Int>> {
  keys.map(key => Entry { key, value, priority })
}

fn Shape.build(self, owners: [Text]) -> Menu {
  keys = List.filled_by(360, number => "command.{number}")
  var menu = Menu.new()
  for at, owner in owners {
    first = if @role == :competing { 0 } else { at * 30 }
    _ = menu.register(owner, offers(keys[first..first + 30], at))
  }

  if @role == :hidden { _ = menu.register(@name(99), offers(keys, 99)) }
  for number in 100..100 + @sleepers {
    is_below = @place == :below or (@place == :both_sides and number % 2 == 0)
    _ = menu.register(@name(number), offers(keys, number, if is_below { -1 } else { 0 }))
    _ = menu.suspend(@name(number))
  }

  menu
}

table changed_count(role: Role) -> Int {
  :winning   => 360
  :hidden    => 0
  :competing => 30
}

// This and the next return how many keys there were to redraw.
fn switch_at_once(edit menu: Menu, owners: [Text]) -> Int {
  switched_off = menu.suspend_all(owners)
  switched_off.size + menu.resume_all(owners).size
}

fn switch_in_loops(edit menu: Menu, owners: [Text]) -> Int {
  var switched_off = Set<Text>(), switched_on = Set<Text>()
  for owner in owners {
    for key in take menu.suspend(owner) { switched_off.put(key) }
  }

  for owner in owners {
    for key in take menu.resume(owner) { switched_on.put(key) }
  }

  switched_off.size + switched_on.size
}

// The two take turns, and each one's best time counts, so a busy machine slows neither.
fn time_ratio(shape: Shape) -> F64 {
  owners = List.filled_by(12, number => shape.name(number))
  var menu = shape.build(owners), best_call = 1h, best_loop = 1h
  for _ in 0..20 + 3_000 / (shape.sleepers + 1) {
    started = Clock.monotonic()
    by_call = switch_at_once(edit menu, owners)
    halfway = Clock.monotonic()
    by_loop = switch_in_loops(edit menu, owners)
    best_loop = min(best_loop, Clock.monotonic() - halfway)
    best_call = min(best_call, halfway - started)
    if by_call != 2 * changed_count(shape.role) or by_loop != by_call {
      panic("expected that the keys which the twelve win change, both ways")
    }
  }

  best_call.float_seconds() / best_loop.float_seconds()
}

fn shapes() -> List<Shape> {
  var all = List<Shape>()
  for name_size in [1, 70] {
    for sleepers in [0, 30, 3_000] { all.push(Shape { sleepers, name_size }) }
    for place in Place.all {
      for role in Role.all { all.push(Shape { sleepers: 200, name_size, place, role }) }
    }
  }

  all
}

fn main() -> u8 {
  var code: u8 = 0
  for shape in shapes() {
    ratio = time_ratio(shape)
    Console.print("{shape}: {ratio.to_fixed(1)} times as long as the loops")
    if ratio > max_ratio { code = 1 }
  }

  code
}
