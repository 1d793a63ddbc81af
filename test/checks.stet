// A built program has no `expect`, so the scripts use this.

pub fn check(holds: Bool, what: Str) {
  if not holds { panic("expected that {what}") }
}
