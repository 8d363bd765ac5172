// Why it makes no difference how a run was split into rounds, or taken up again.

part of clumps

// `sample` claims that its settings lead to its report, and `go_on` that its report continues the
// earlier one. So the settings still lead to a report however often it has gone on.
pub proof fn going_on_keeps_the_origin(
  model: Model,
  settings: Settings,
  earlier: Report,
  later: Report,
) {
  require settings.lead_to(earlier, model) and later.continues(earlier)

  claim settings.lead_to(later, model)

  prove every at, each_run in later.runs {
    settings.first_chain(model, at, settings.starts_for(model)[at]) is some(first)
      and each_run.chain.continues(first)
  } by {
    if settings.first_chain(model, at, settings.starts_for(model)[at]) is some(first) {
      continuing_twice(first, earlier.runs[at].chain, each_run.chain)
    }
  }
}

// Any such report has the answer that `sample` gives in a single round of the same length.
pub proof fn splitting_changes_nothing(
  model: Model,
  settings: Settings,
  split: Report,
  single: Outcome,
) {
  require settings.lead_to(split, model)
  require sample(model, Settings {
    ..settings,
    burn_in: split.last_round().burn_in,
    draws: split.last_round().draws,
    threshold: split.comparison.threshold,
    sweep_limit: none,
  }) returns found and identical(found, single)

  claim split.has_answer_of(single.report())
  claim split.comparison.is_settled() == (single is :settled(_))

  same_chains_give_the_same_answer(split, single.report())
}
