// For the programs that the scripts run, which can't use `expect`.

pub fn insist(holds: Bool, rule: Str) {
  if not holds { panic("expected that {rule}") }
}
