// Reads what a call came to.

// The message that the call is refused with, or none if it isn't refused.
pub fn refusal_of<R, E: Shown>(call: fn() -> R fails E) -> Text? {
  _ = call() catch error { return "{error}" }
  none
}
