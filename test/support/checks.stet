// A built program has no `expect`, so the ones in test/ check their answers with this.

pub fn expect_that(is_true: Bool, what: Str) {
  if not is_true { panic("expected {what}") }
}
