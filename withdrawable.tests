test "owners that come and go leave no keys behind" {
  var registry = Registry<Int, Int, Int>.new()
  for owner in 0..100 {
    _ = registry.register(owner, [Entry { key: owner, value: 1 }, Entry { key: -1, value: 2 }])
  }

  for owner in 0..100 { _ = registry.withdraw(owner) }
  expect registry.stacks.is_empty() and registry.registrations.is_empty()
  expect registry.roster.list().is_empty()
}

test "replacements leave no keys behind" {
  var registry = Registry<Int, Int, Int>.new()
  _ = registry.register(0, [])
  for key in 0..100 {
    _ = registry.replace(0, [Entry { key, value: 1 }, Entry { key: -1, value: key }])
    expect registry.stacks.map((_, stack) => stack.contenders.size) == [1, 1]
  }
}
