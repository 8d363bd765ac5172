// What several chains found, taken together.

import ./comparison { Comparison, are_all_within, are_comparable }
import ./model { Label }
import ./run { Labeling, Run }

// runs has one item for each start, in the same order.
pub type Report {
  pub readonly node_count: Size,
  pub readonly runs: List<Run>,
  pub readonly comparison: Comparison,
}

internal fn Report.of(take runs: List<Run>, node_count: Size, threshold: F64) -> Report {
  proved require are_comparable(runs, node_count)

  claim identical(result.runs, old runs)
  claim if threshold >= 0.0 {
    result.comparison.is_settled() == are_all_within(threshold, result.runs)
  }

  comparison = Comparison.of(runs, node_count, threshold)
  Report { node_count, runs, comparison }
}

// The labelings that were kept, from the first chain to the last.
pub fn Report.labelings(self) -> List<Labeling> { @runs.flat_map(run => run.labelings) }

// The share of all the chains' draws in which the node had each label.
pub fn Report.frequencies(self, node: Size) -> List<F64> {
  require node < @node_count

  draws = F64(@runs.sum(run => run.draws))
  @counts(node).map(count => F64(count) / draws)
}

// The label that each node had most often, or the lowest of them in a tie.
pub fn Report.likeliest_labels(self) -> List<Label> {
  List.filled_by(@node_count, node => {
    u32(@counts(node).find_max_by(count => count) else panic("a model has at least one label"))
  })
}

fn Report.counts(self, node: Size) -> List<Int> {
  List.filled_by(@runs[0].counts.size, label => @runs.sum(run => Int(run.counts[label][node])))
}
