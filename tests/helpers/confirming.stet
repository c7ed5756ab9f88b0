// The programs in test/ and slow/ use this in place of `expect`, which only a test can use.
pub fn confirm(holds: Bool, what: Str) {
  if not holds { panic("wrong: {what}") }
}
