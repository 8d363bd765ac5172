// What several chains found, taken together.

part proofs/report

import ./comparison {
  Comparison, are_all_within, are_comparable, frequency_lead, is_node_agreement_gap, is_node_gap,
  node_agreement_lead,
}
import ./model { Label, Model }
import ./run { Labeling, Run, times_drawn }

// runs has one item for each start, in the same order.
pub type Report {
  pub readonly node_count: Size,
  pub readonly runs: List<Run>,
  pub readonly comparison: Comparison,
}
  claim are_comparable(@runs, @node_count) and @comparison.measures(@runs, @node_count)
  claim every run in @runs { identical(run.model(), @runs[0].model()) }

pub spec fn Report.model(self) -> Model { @runs[0].model() }

pub spec fn Report.draw_count(self) -> Int { @runs.sum(run => run.drawn().size) }

// The number of draws, in all of the chains, in which the node had the label.
pub spec fn Report.times_drawn(self, node: Int, label: Int) -> Int {
  @runs.sum(run => times_drawn(run.drawn(), node, label))
}

internal fn Report.of(take runs: List<Run>, model: Model, threshold: F64) -> Report {
  proved require are_comparable(runs, model.nodes.size)
  proved require every run in runs { identical(run.model(), model) }

  claim identical(result.runs, old runs) and identical(result.comparison.threshold, threshold)
  claim if threshold >= 0.0 {
    result.comparison.is_settled() == are_all_within(threshold, result.runs)
  }

  comparison = Comparison.of(runs, model.link_counts(), threshold)
  Report { node_count: model.nodes.size, runs, comparison }
}

// The labelings that were kept, from the first chain to the last.
pub fn Report.labelings(self) -> List<Labeling> {
  claim result.size == @runs.sum(run => run.labelings.size)
  claim every labeling in result { labeling.is_of(@model()) }

  // Each is one that a chain drew, and not just one that the model allows.
  claim every labeling in result {
    any run in @runs { run.labelings.has(labeling) }
  }

  claim every run in @runs {
    every labeling in run.labelings { result.has(labeling) }
  }

  @runs.flat_map(run => run.labelings)
}

// The share of all the chains' draws in which the node had each label.
pub fn Report.frequencies(self, node: Size) -> List<F64> {
  require node < @node_count

  claim result.size == @model().label_count
  claim every label, share in result {
    share == F64(@times_drawn(node, label)) / F64(@draw_count())
  }

  // A forbidden label is never reported as even slightly likely.
  claim every label, share in result { @model().allows(node, label) or share == 0.0 }

  draws = @total(run => run.draws)
  counts = @counts(node)
  proof sum_same(@runs, run => run.draws, run => run.drawn().size)
  proof shares_are_those_drawn(self, node, counts, draws)
  counts.map(count => F64(count) / F64(draws))
}

// The label that each node had most often, or the lowest of them in a tie.
pub fn Report.likeliest_labels(self) -> List<Label> {
  claim @model().permits(result)
  claim every node, label in result { @is_likeliest(node, label) }

  List.filled_by(@node_count, node => @likeliest_label(node))
}

fn Report.likeliest_label(self, node: Size) -> Label {
  proved require node < @node_count

  claim @is_likeliest(node, result) and @model().allows(node, result)

  u32(@counts(node).find_max_by(count => count) else panic("a model has at least one label"))
}

pub spec fn Report.is_likeliest(self, node: Int, label: Int) -> Bool {
  (every lower in 0..label { @times_drawn(node, lower) < @times_drawn(node, label) })
    and every other in 0..@model().label_count {
      @times_drawn(node, other) <= @times_drawn(node, label)
    }
}

fn Report.counts(self, node: Size) -> List<Int> {
  proved require node < @node_count

  claim result.size == @model().label_count
  claim every label, count in result { count == @times_drawn(node, label) }

  // The node has had some label, and none that it forbids.
  claim any count in result { count > 0 }
  claim every label, count in result { count == 0 or @model().allows(node, label) }

  proof only_allowed_labels_are_drawn(self, node)
  proof some_label_is_drawn(self, node)
  List.filled_by(@runs[0].counts.size, label => @total(run => run.counts[label][node]))
}

fn Report.total(self, count: pure fn(Run) -> Int) -> Int {
  claim result == @runs.sum(run => count(run))

  Int.of(@runs.sum(run => i128(count(run)))) else panic("no report is made from 2^63 draws")
}

// A node is listed as unsettled just when two chains' draws differ there beyond the threshold.
pub proof fn unsettled_nodes_are_those_in_dispute(report: Report, node: Size) {
  require node < report.node_count

  claim report.comparison.unsettled_nodes().has(node) == any a in report.runs {
    any b in report.runs {
      any label in 0..a.model().label_count {
        frequency_lead(a, b, node, label) > report.comparison.threshold
      }
    }
  }

  prove is_node_gap(report.comparison.node_gaps[node], report.runs, node)
}

// The same goes for the nodes whose agreement is listed as unsettled.
pub proof fn unsettled_agreement_nodes_are_those_in_dispute(report: Report, node: Size) {
  require node < report.node_count

  claim report.comparison.unsettled_agreement_nodes().has(node) == any a in report.runs {
    any b in report.runs {
      node_agreement_lead(a, b, node) > report.comparison.threshold
    }
  }

  prove is_node_agreement_gap(report.comparison.node_agreement_gaps[node], report.runs, node)
}
