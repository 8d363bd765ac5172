// Checks README.md's figure for the memory that sampling takes, which is four bytes for each label
// at each node, in each chain.

import clumps { Model, Settings, SweepKind }
import ../test/helpers/checks { check, check_below, check_equal }
import ../test/helpers/usage { peak_megabytes }

// The counts of eight chains come to 640 MB.
fn samples_two_nodes() {
  var model = Model.new(2, 10_000_000)
  model.link(0, 1, 1.0)
  outcome = clumps.sample(model)
  (:settled(report) | :unsettled(report)) = outcome
  check("two nodes settle", outcome is :settled(_))
  check("a node's frequencies add up to 1", report.frequencies(0).sum().is_near(1.0, 1e-9))
  check_equal("the chains for two nodes", report.runs.size, 8)
  check_peak("2 nodes with 10,000,000 labels", 1000)
}

// However 20 million counts are divided between nodes and labels, and in a second round as in the
// first, the peak is within a quarter of that same 640 MB.
fn samples_in_two_rounds(node_count: Int, sweep_kind: SweepKind) {
  name = "{node_count} nodes with {sweep_kind.name} sweeps"
  model = Model.grid(node_count, 1, 20_000_000 / node_count, 1.0)
  settings = Settings { burn_in: 0, draws: 2, threshold: 0.0, sweep_kind, sweep_limit: 6 }
  outcome = clumps.sample(model, settings)
  (:settled(report) | :unsettled(report)) = outcome
  check("{name} are unsettled", outcome is :unsettled(_))
  check_equal("the rounds for {name}", report.rounds.size, 2)
  check_equal("the chains for {name}", report.runs.size, 8)
  check_peak(name, 800)
}

fn check_peak(name: Str, megabytes: Int) {
  Console.print("{name}: a peak of {peak_megabytes()} MB")
  check_below("the peak in MB for {name}", peak_megabytes(), megabytes)
}

// The peak is the whole program's, so the lower limit goes first.
fn main() {
  for node_count in [1, 2, 5, 16, 100, 10_000, 100_000] {
    for sweep_kind in SweepKind.all { samples_in_two_rounds(node_count, sweep_kind) }
  }

  samples_two_nodes()
}
