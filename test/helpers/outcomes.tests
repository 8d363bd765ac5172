// Reads what a call came to.

import clumps { Outcome, Report }

// The report, whether or not it's settled.
pub fn report_of(take outcome: Outcome) -> Report {
  (:settled(report) | :unsettled(report)) = take outcome
  report
}

// The message that the call is refused with, or none if it isn't refused.
pub fn refusal_of<R, E: Shown>(call: fn() -> R fails E) -> Text? {
  _ = call() catch error { return "{error}" }
  none
}
