// What a script uses in place of `expect`. The first check that fails ends it, and says which it
// is.

// `what` says what should have been true.
pub data CheckFailed { what: Text }

pub CheckFailed is Shown {
  fn text(self) -> Text { "this check failed: {@what}" }
}

pub fn check(what: Str, is_true: Bool) {
  if not is_true { fail CheckFailed { what } }
}

pub fn check_equal<T: Equal + Shown>(what: Str, found: T, expected: T) {
  check("{what} should be {expected}, and is {found}", found == expected)
}

pub fn check_below<T: Ordered + Shown>(what: Str, found: T, limit: T) {
  check("{what} should be below {limit}, and is {found}", found < limit)
}
