// Checks README.md's figure for the memory that sampling takes, which is four bytes for each label
// at each node, in each chain.

import clumps { Model, Settings, SweepKind }
import ../test/helpers/usage { peak_megabytes }

// The counts of eight chains come to 640 MB.
fn samples_two_nodes() -> Bool {
  var model = Model.new(2, 10_000_000)
  model.link(0, 1, 1.0)
  :settled(report) = clumps.sample(model) else return false
  is_whole = report.frequencies(0).sum().is_near(1.0, 1e-9)
  Console.print("2 nodes with 10,000,000 labels: a peak of {peak_megabytes()} MB")
  is_whole and report.runs.size == 8 and peak_megabytes() < 1000
}

// However 20 million counts are divided between nodes and labels, and in a second round as in the
// first, the peak is within a quarter of that same 640 MB.
fn samples_any_shape() -> Bool {
  [1, 2, 5, 16, 100, 10_000, 100_000].all(node_count => SweepKind.all.all(sweep_kind => {
    model = Model.grid(node_count, 1, 20_000_000 / node_count, 1.0)
    settings = Settings { burn_in: 0, draws: 2, threshold: 0.0, sweep_kind, sweep_limit: 6 }
    has_two_rounds = clumps.sample(model, settings) is :unsettled(report)
      and report.rounds.size == 2
      and report.runs.size == 8

    Console.print("{node_count} nodes, {sweep_kind.name} sweeps: a peak of {peak_megabytes()} MB")
    has_two_rounds and peak_megabytes() < 800
  }))
}

fn main() -> u8 {
  if samples_any_shape() and samples_two_nodes() { 0 } else { 1 }
}
