// Draws labelings of a graph in which neighbors tend to agree, by Swendsen-Wang sampling.
//
// Describe the graph in a Model, and pass it to `sample`, which runs chains from very different
// starts and says whether they came to agree. To see every sweep, drive a Chain yourself.

pub module

must only panic explicitly

import parallel
import random
import ./chain { Sweeper }
import ./comparison
import ./model
import ./patches
import ./picks { pick_labels }
import ./report
import ./run

pub type Model = model.Model
pub type ModelError = model.ModelError
pub type Label = model.Label
pub type Count = model.Count

pub type Chain = chain.Chain
pub type Start = chain.Start
pub type SweepKind = chain.SweepKind
pub type Patch = patches.Patch

pub type Report = report.Report
pub type Run = run.Run
pub type Labeling = run.Labeling
pub type Comparison = comparison.Comparison

// Each chain costs time and memory, so a model with more labels than this starts from just some.
// Pins and bans can make any label the one that wins, so they call for more.
const default_uniform_starts = 7
const default_uniform_starts_with_bans = 32

pub data Settings {
  seed: Int = 0,

  // Each chain discards this many sweeps, and then makes one draw with each further sweep.
  burn_in: Int = 500,
  draws: Int = 2000,

  // How many of each chain's draws are returned in full. Frequencies count all of them.
  labelings_per_chain: Int = 1,

  // Chains are unsettled if a gap between two of them is wider than this, which is from 0 to 1.
  threshold: F64 = 0.1,

  // There's a chain for each start. If this is none, they're contrasting_starts(model).
  starts: List<Start>? = none,

  // Fine sweeps take longer, but let a node leave neighbors that it's strongly linked to.
  sweep_kind: SweepKind = :plain,
}

// Whether these settings make sense for this model.
pub spec fn Settings.suit(self, model: Model) -> Bool {
  @burn_in >= 0
    and 1 <= @draws < 1 << 32
    and 0 <= @labelings_per_chain <= @draws
    and 0.0 <= @threshold <= 1.0
    and if @starts is some(starts) {
      starts.size >= 2 and every start in starts { start.suits(model) }
    }
}

spec fn Settings.starts_for(self, model: Model) -> [Start] {
  @starts else contrasting_starts(model)
}

pub type SettingsError =
  | bad_burn_in(Int)
  | bad_draws(Int)
  | bad_labelings_per_chain(Int)
  | bad_threshold(F64)
  | too_few_starts(Int)

SettingsError is Shown {
  fn text(self) -> Text {
    match self {
      :bad_burn_in(sweeps) => "burn_in must be at least 0, not {sweeps}"
      :bad_draws(draws) => "draws must be from 1 to 4,294,967,295, not {draws}"
      :bad_labelings_per_chain(count) => "labelings_per_chain must be from 0 to draws, not {count}"
      :bad_threshold(threshold) => "threshold must be from 0 to 1, not {threshold}"
      :too_few_starts(count) => "comparing chains takes at least 2 starts, not {count}"
    }
  }
}

// The report is inside the verdict, so that it can't be read without seeing whether to trust it.
pub type Outcome = settled(Report) | unsettled(Report)

spec fn Outcome.report(self) -> Report {
  match self {
    :settled(found) | :unsettled(found) => found
  }
}

// A random start, and then one for each label with that label everywhere. If there are more labels
// than `most_labels`, it picks that many, beginning with those that nodes are pinned to. By default
// that's 32 in a model that has pins or bans, and otherwise 7. If there's evidence, `:favorites`
// follows, and if labels were left out of a model that has pins or bans, so does `:joined`.
pub fn contrasting_starts(model: Model, most_labels: Count? = none) -> List<Start> {
  spec uniform = min(model.label_count, most_labels else if model.has_bans() { 32 } else { 7 })
  spec needs_joining = uniform < model.label_count and model.has_bans()

  claim result.size == 1 + uniform + Int(model.has_evidence()) + Int(needs_joining)
  claim result[0] == :random
  claim every at in 1..1 + uniform { result[at] is :all(_) }
  claim every start in result { start.suits(model) }
  claim result.has(:favorites) == model.has_evidence() and result.has(:joined) == needs_joining

  // If there's room for every label, each has a start.
  claim if uniform == model.label_count {
    every label in 0..uniform { result[1 + label] == :all(label) }
  }

  // A pinned label is only left out if other pinned labels have taken all of the room.
  claim (every start in result { start is not :all(label) or model.has_pin_at(label) })
    or every label in 0..model.label_count {
      result.has(:all(label)) or not model.has_pin_at(label)
    }

  // No two are the same.
  claim every later in 0..result.size {
    every earlier in 0..later { result[earlier] != result[later] }
  }

  by_default = if model.has_bans() {
    default_uniform_starts_with_bans
  } else {
    default_uniform_starts
  }

  count = min(model.label_count, most_labels else by_default)
  var starts: List<Start> = [:random]
  for label in pick_labels(model, count) { starts.push(:all(label)) }

  // Those can all bond nodes that the evidence would keep apart, and strong bonds don't let go.
  if model.has_evidence() { starts.push(:favorites) }

  // The only labels that some nodes can agree on may be among those that were left out.
  if count < model.label_count and model.has_bans() { starts.push(:joined) }
  starts
}

// Runs the chains side by side, and compares them. The result doesn't depend on how many cores
// there are. A bad setting or start fails before any sweep is made.
pub fn sample(take model: Model, settings: Settings = Settings {}) -> Outcome
    fails SettingsError | ModelError uses nothing {
  claim succeeds == settings.suit(old model)
  claim if succeeds {
    every each_run in result.report().runs { each_run.is_of(old model) }
  }

  claim if succeeds {
    (result is :settled(_)) == comparison.are_all_within(settings.threshold, result.report().runs)
  }

  claim if succeeds {
    result.report().node_count == (old model).node_count()
      and result.report().comparison.threshold == settings.threshold
  }

  // The verdict isn't reached by leaving chains or draws out.
  claim if succeeds {
    result.report().runs.size >= 2
      and result.report().runs.size == settings.starts_for(old model).size
      and every each_run in result.report().runs { each_run.draws == settings.draws }
  }

  // Each chain begins at its own start, and discards and keeps as many draws as it was told to.
  claim if succeeds {
    every at, each_run in result.report().runs {
      each_run.chain.history.size == 1 + settings.burn_in + settings.draws
        and each_run.chain.sweeper.kind() == settings.sweep_kind
        and each_run.labelings.size == settings.labelings_per_chain
        and settings.starts_for(old model)[at].leads_to(each_run.chain.history[0], old model)
    }
  }

  if settings.burn_in < 0 { fail SettingsError.bad_burn_in(settings.burn_in) }
  draws = run.Draws.of(settings.draws) else fail SettingsError.bad_draws(settings.draws)
  kept = settings.labelings_per_chain
  if not 0 <= kept <= draws { fail SettingsError.bad_labelings_per_chain(kept) }
  if not 0.0 <= settings.threshold <= 1.0 { fail SettingsError.bad_threshold(settings.threshold) }
  starts = settings.starts else contrasting_starts(model)
  if starts.size < 2 { fail SettingsError.too_few_starts(starts.size) }

  sweeper = Sweeper.of(settings.sweep_kind, model)
  shared_model = Frozen.of(model)
  var chains = List<Chain>()
  for at, start in starts {
    invariant chains.size == at and every before, started in chains {
      identical(started.model.value, old model)
        and started.sweeper.kind() == settings.sweep_kind
        and started.history.size == 1
        and starts[before].leads_to(started.history[0], old model)
    }

    chains.push(Chain.sharing(shared_model, random.stream(settings.seed, at), start, sweeper))
  }

  runs = parallel.map(chains, chain => Run.of(chain, settings.burn_in, draws, kept))
  report = Report.of(runs, shared_model.value, settings.threshold)
  if report.comparison.is_settled() { :settled(report) } else { :unsettled(report) }
}
