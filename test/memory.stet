// Checks README.md's figure for the memory that sampling takes, which is four bytes for each label
// at each node, in each chain.

import clumps { Model }
import ./usage { peak_megabytes }

// The counts of eight chains come to 640 MB.
fn samples_two_nodes() -> Bool {
  var model = Model.new(2, 10_000_000)
  model.link(0, 1, 1.0)
  :settled(report) = clumps.sample(model) else return false
  is_whole = report.frequencies(0).sum().is_near(1.0, 1e-9)
  Console.print("2 nodes with 10,000,000 labels: a peak of {peak_megabytes()} MB")
  is_whole and report.runs.size == 8 and peak_megabytes() < 1000
}

fn main() -> u8 {
  if samples_two_nodes() { 0 } else { 1 }
}
