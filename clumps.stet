// Draws labelings of a graph in which neighbors tend to agree, by Swendsen-Wang sampling.
//
// Describe the graph in a Model, and pass it to `sample`, which runs chains from very different
// starts and says whether they came to agree. To see every sweep, drive a Chain yourself.

pub module

part proofs/clumps

must only panic explicitly

import random
import ./chain { Sweeper, continuing_twice }
import ./comparison
import ./labeling
import ./model
import ./nodes
import ./patches
import ./report { going_on_twice, same_chains_give_the_same_answer }
import ./round { fits }
import ./run
import ./sampling { first_round, next_round }
import ./sieve
import ./starts

pub type Model = model.Model
pub type ModelError = model.ModelError
pub type Label = nodes.Label
pub type Count = nodes.Count

pub type Chain = chain.Chain
pub type Start = starts.Start
pub type SweepKind = chain.SweepKind
pub type Patch = patches.Patch

pub type Report = report.Report
pub type PatchSizeError = sieve.PatchSizeError
pub type Round = round.Round
pub type Draws = run.Draws
pub type Run = run.Run
pub type Labeling = labeling.Labeling
pub type Comparison = comparison.Comparison

pub data Settings {
  seed: Int = 0,

  // Each chain discards this many sweeps, and then makes one draw with each further sweep.
  burn_in: Int = 500,
  draws: Int = 2000,

  // How many of each chain's draws are returned in full. Frequencies count all of them.
  labelings_per_chain: Int = 1,

  // Chains are unsettled if a gap between two of them is wider than this, which is from 0 to 1.
  threshold: F64 = 0.1,

  // There's a chain for each start. If this is none, they're contrasting_starts(model).
  starts: List<Start>? = none,

  // Fine sweeps take longer, but let a node leave neighbors that it's strongly linked to.
  sweep_kind: SweepKind = :plain,

  // The most sweeps that each chain may make, counting the burn-in. Within that, an unsettled round
  // is followed by one with twice the draws. If this is none, there's one round.
  sweep_limit: Int? = none,
}

// Whether these settings make sense for this model.
pub spec fn Settings.suit(self, model: Model) -> Bool {
  @burn_in >= 0
    and 1 <= @draws < 1 << 32
    and 0 <= @labelings_per_chain <= @draws
    and 0.0 <= @threshold <= 1.0
    and (@sweep_limit is not some(limit) or @burn_in + @draws <= limit)
    and if @starts is some(starts) {
      starts.size >= 2 and every start in starts { start.suits(model) }
    }
}

spec fn Settings.starts_for(self, model: Model) -> [Start] {
  @starts else contrasting_starts(model)
}

// The chain for the start at this position, before any sweep. It's only for claims.
fn Settings.first_chain(self, model: Model, at: Int, start: Start) -> Chain? {
  sweeper = Sweeper.of(@sweep_kind, model)
  Chain.sharing(Frozen.of(model), random.stream(@seed, at), start, sweeper) catch _ { return none }
}

// Whether the report's chains are what the model, the seed, the starts and the kind of sweep give
// when they're swept without a break.
pub spec fn Settings.lead_to(self, found: Report, model: Model) -> Bool {
  starts = @starts_for(model)
  found.runs.size == starts.size and every at, each_run in found.runs {
    @first_chain(model, at, starts[at]) is some(first)
      and each_run.chain.continues(first)
      and first.history.size == 1
      and each_run.labelings.size == @labelings_per_chain
  }
}

pub type SettingsError =
  | bad_burn_in(Int)
  | bad_draws(Int)
  | bad_labelings_per_chain(Int)
  | bad_threshold(F64)
  | too_few_starts(Int)
  | bad_sweep_limit(Int)

SettingsError is Shown {
  fn text(self) -> Text {
    match self {
      :bad_burn_in(sweeps) => "burn_in must be at least 0, not {sweeps}"
      :bad_draws(draws) => "draws must be from 1 to 4,294,967,295, not {draws}"
      :bad_labelings_per_chain(count) => "labelings_per_chain must be from 0 to draws, not {count}"
      :bad_threshold(threshold) => "threshold must be from 0 to 1, not {threshold}"
      :too_few_starts(count) => "comparing chains takes at least 2 starts, not {count}"
      :bad_sweep_limit(limit) => "sweep_limit must cover a round's burn_in and draws, not {limit}"
    }
  }
}

// The report is inside the verdict, so that it can't be read without seeing whether to trust it.
pub type Outcome = settled(Report) | unsettled(Report)

spec fn Outcome.report(self) -> Report {
  match self {
    :settled(found) | :unsettled(found) => found
  }
}

// Whether sampling stopped just when it should have, given that it first judged the round at this
// position: at the first settled round, or else at the last that fits.
pub spec fn Outcome.stops_in_time(self, first: Int, sweep_limit: Int) -> Bool {
  rounds = @report().rounds
  last = @report().last_round()
  threshold = @report().comparison.threshold
  0 <= first < rounds.size
    and (every at in first..rounds.size - 1 { not rounds[at].is_within(threshold) })
    and last.sweeps() <= sweep_limit
    and (self is :settled(_)
      or last.sweeps() + 2 * last.draws > sweep_limit
      or 2 * last.draws >= 1 << 32)
}

// A random start, and then one for each label with that label everywhere. If there are more labels
// than `most_labels`, it picks that many, beginning with those that nodes are pinned to. By default
// that's 32 in a model that has pins or bans, and otherwise 7. If there's evidence, `:favorites`
// follows, and if labels were left out of a model that has pins or bans, so does `:joined`.
pub fn contrasting_starts(model: Model, most_labels: Count? = none) -> List<Start> {
  starts.contrasting(model, most_labels)
}

// Runs the chains side by side and compares them, in as many rounds as it takes and the limit
// allows. The result doesn't depend on how many cores there are. A bad setting or start fails
// before any sweep is made.
pub fn sample(take model: Model, settings: Settings = Settings {}) -> Outcome
    fails SettingsError | ModelError uses nothing {
  claim succeeds == settings.suit(old model)
  claim if succeeds {
    every each_run in result.report().runs { each_run.is_of(old model) }
  }

  claim if succeeds {
    (result is :settled(_)) == comparison.are_all_within(settings.threshold, result.report().runs)
  }

  claim if succeeds {
    (result is :settled(_)) == result.report().comparison.is_settled()
  }

  claim if succeeds {
    result.report().node_count == (old model).node_count()
      and result.report().comparison.threshold == settings.threshold
  }

  // The verdict isn't reached by leaving chains or draws out.
  claim if succeeds {
    result.report().runs.size >= 2
      and result.report().runs.size == settings.starts_for(old model).size
      and every each_run in result.report().runs {
        each_run.draws == result.report().last_round().draws
      }
  }

  // The first round is the one that was asked for, and each later one follows from it.
  claim if succeeds {
    result.report().rounds[0].burn_in == settings.burn_in
      and result.report().rounds[0].draws == settings.draws
      and if settings.sweep_limit is some(limit) {
        result.stops_in_time(0, limit)
      } else {
        result.report().rounds.size == 1
      }
  }

  // Each chain begins at its own start, and discards and keeps as many draws as it was told to.
  claim if succeeds {
    every at, each_run in result.report().runs {
      each_run.chain.history.size == 1 + result.report().last_round().sweeps()
        and each_run.chain.sweeper.kind() == settings.sweep_kind
        and each_run.labelings.size == settings.labelings_per_chain
        and settings.starts_for(old model)[at].leads_to(each_run.chain.history[0], old model)
    }
  }

  claim if succeeds { settings.lead_to(result.report(), old model) }

  if settings.burn_in < 0 { fail SettingsError.bad_burn_in(settings.burn_in) }
  draws = run.Draws.of(settings.draws) else fail SettingsError.bad_draws(settings.draws)
  kept = settings.labelings_per_chain
  if not 0 <= kept <= draws { fail SettingsError.bad_labelings_per_chain(kept) }
  check_threshold(settings.threshold)
  if settings.sweep_limit is some(limit) and not fits(settings.burn_in, draws, limit) {
    fail SettingsError.bad_sweep_limit(limit)
  }

  starts = settings.starts else contrasting_starts(model)
  if starts.size < 2 { fail SettingsError.too_few_starts(starts.size) }

  sweeper = Sweeper.of(settings.sweep_kind, model)
  shared_model = Frozen.of(model)
  var chains = List<Chain>()
  for at, start in starts {
    invariant chains.size == at and every before, started in chains {
      identical(started.model.value, old model)
        and started.sweeper.kind() == settings.sweep_kind
        and started.history.size == 1
        and identical(settings.first_chain(old model, before, starts[before]), some(started))
        and starts[before].leads_to(started.history[0], old model)
    }

    chains.push(Chain.sharing(shared_model, random.stream(settings.seed, at), start, sweeper))
  }

  first = first_round(chains, settings.burn_in, draws, kept, settings.threshold)
  spec begun = first
  prove settings.lead_to(first, old model)
  outcome = if settings.sweep_limit is some(limit) {
    add_rounds(first, limit)
  } else {
    Outcome.of(first)
  }

  proof going_on_keeps_the_origin(old model, settings, begun, outcome.report())
  outcome
}

// Takes up a report's chains where they stopped. Its last round is judged by the threshold, which
// is the report's own if it's none, and then rounds follow as in `sample`. The limit counts the
// sweeps that were already made.
pub fn go_on(take earlier: Report, sweep_limit: Int, threshold: F64? = none) -> Outcome
    fails SettingsError uses nothing {
  spec applies = threshold else (old earlier).comparison.threshold

  claim succeeds == ((old earlier).last_round().sweeps() <= sweep_limit and 0.0 <= applies <= 1.0)
  claim if succeeds {
    every each_run in result.report().runs { each_run.is_of((old earlier).model()) }
  }

  claim if succeeds {
    (result is :settled(_)) == comparison.are_all_within(applies, result.report().runs)
      and (result is :settled(_)) == result.report().comparison.is_settled()
      and result.report().comparison.threshold == applies
  }

  // No chain is left out or begun again, and the earlier rounds stay in the list.
  claim if succeeds {
    result.report().continues(old earlier)
      and result.stops_in_time((old earlier).rounds.size - 1, sweep_limit)
  }

  last = earlier.last_round()
  if not fits(last.burn_in, last.draws, sweep_limit) {
    fail SettingsError.bad_sweep_limit(sweep_limit)
  }

  new_threshold = threshold else earlier.comparison.threshold
  check_threshold(new_threshold)
  add_rounds(earlier.judged_by(new_threshold), sweep_limit)
}

fn check_threshold(threshold: F64) {
  if not 0.0 <= threshold <= 1.0 { fail SettingsError.bad_threshold(threshold) }
}

// Adds rounds until one is settled, or the next wouldn't fit.
fn add_rounds(take latest: Report, sweep_limit: Int) -> Outcome {
  proved require latest.last_round().sweeps() <= sweep_limit

  claim result.report().continues(old latest)
  claim identical(result.report().comparison.threshold, (old latest).comparison.threshold)
  claim (result is :settled(_)) == result.report().comparison.is_settled()
  claim result.stops_in_time((old latest).rounds.size - 1, sweep_limit)

  while not latest.comparison.is_settled() and latest.last_round().leaves_room(sweep_limit) {
    decreases (1 << 32) - latest.last_round().draws
    invariant latest.continues(old latest) and latest.last_round().sweeps() <= sweep_limit
    invariant every at in (old latest).rounds.size - 1..latest.rounds.size - 1 {
      not latest.rounds[at].is_within(latest.comparison.threshold)
    }

    spec before = latest
    latest = next_round(latest)
    proof going_on_twice(old latest, before, latest)
  }

  Outcome.of(latest)
}

fn Outcome.of(take found: Report) -> Outcome {
  if found.comparison.is_settled() { :settled(found) } else { :unsettled(found) }
}
