// What a report's counts, shares and gaps have to be, given its chains' draws.

part of report

// A node is listed as unsettled just when two chains' draws differ there beyond the threshold.
pub proof fn unsettled_nodes_are_those_in_dispute(report: Report, node: Size) {
  require node < report.node_count

  claim report.comparison.unsettled_nodes().has(node) == any a in report.runs {
    any b in report.runs {
      any label in 0..a.model().label_count {
        frequency_lead(a, b, node, label) > report.comparison.threshold
      }
    }
  }

  prove is_node_gap(report.comparison.node_gaps[node], report.runs, node)
}

// The same goes for the nodes whose agreement is listed as unsettled.
pub proof fn unsettled_agreement_nodes_are_those_in_dispute(report: Report, node: Size) {
  require node < report.node_count

  claim report.comparison.unsettled_agreement_nodes().has(node) == any a in report.runs {
    any b in report.runs {
      node_agreement_lead(a, b, node) > report.comparison.threshold
    }
  }

  prove is_node_agreement_gap(report.comparison.node_agreement_gaps[node], report.runs, node)
}

// Whether this is the node's likeliest of the labels below `end`, and was drawn `count` times.
spec fn Report.leads(self, node: Int, label: Int, count: Int, end: Int) -> Bool {
  label < end
    and count == @times_drawn(node, label)
    and (every lower in 0..label { @times_drawn(node, lower) < count })
    and every other in 0..end { @times_drawn(node, other) <= count }
}

proof fn only_allowed_labels_are_drawn(report: Report, node: Size) {
  claim every label in 0..report.model().label_count {
    if not report.model().allows(node, label) { report.times_drawn(node, label) == 0 }
  } by {
    prove every run in report.runs { times_drawn(run.drawn(), node, label) == 0 }
  }
}

proof fn some_label_is_drawn(report: Report, node: Size) {
  require node < report.node_count

  claim any label in 0..report.model().label_count { report.times_drawn(node, label) > 0 }

  first = report.runs[0].drawn()[0][node]
  prove report.times_drawn(node, first) > 0
}

proof fn shares_are_those_drawn(report: Report, node: Size, counts: [Int], draws: Int) {
  require draws == report.draw_count() and 1 <= draws <= Int.max_value()
  require every label, count in counts {
    count == report.times_drawn(node, label) and 0 <= count <= Int.max_value()
  }

  claim F64(0) / F64(draws) == 0.0
  claim every label, count in counts {
    F64(count) / F64(draws) == F64(report.times_drawn(node, label)) / F64(report.draw_count())
  } by {
    share_is_a_number(count, draws)
  }
}

proof fn share_is_a_number(count: Int, draws: Int) {
  require 0 <= count <= Int.max_value() and 1 <= draws <= Int.max_value()

  claim F64(count) / F64(draws) >= 0.0
}

internal proof fn going_on_twice(first: Report, middle: Report, last: Report) {
  require middle.continues(first) and last.continues(middle)

  claim last.continues(first)

  prove every at, run in last.runs { run.chain.continues(first.runs[at].chain) } by {
    continuing_twice(first.runs[at].chain, middle.runs[at].chain, run.chain)
  }
}

internal proof fn same_chains_give_the_same_answer(a: Report, b: Report) {
  require a.runs.size == b.runs.size and a.comparison.threshold == b.comparison.threshold
  require every at, run in a.runs {
    identical(run.chain, b.runs[at].chain)
      and run.draws == b.runs[at].draws
      and run.labelings.size == b.runs[at].labelings.size
  }

  claim a.has_answer_of(b)

  prove a.node_count == b.node_count
  prove every at, run in a.runs {
    every nth, labeling in run.labelings { labeling.labels == b.runs[at].labelings[nth].labels }
  } by {
    same_draws_are_kept(run, b.runs[at], nth)
  }

  prove every node in 0..a.node_count {
    a.comparison.node_gaps[node] == b.comparison.node_gaps[node]
      and a.comparison.node_agreement_gaps[node] == b.comparison.node_agreement_gaps[node]
  } by {
    node_gap_is_no_wider(
      a.runs,
      b.runs,
      node,
      a.comparison.node_gaps[node],
      b.comparison.node_gaps[node],
    )
    node_gap_is_no_wider(
      b.runs,
      a.runs,
      node,
      b.comparison.node_gaps[node],
      a.comparison.node_gaps[node],
    )
    node_agreement_gap_is_no_wider(
      a.runs,
      b.runs,
      node,
      a.comparison.node_agreement_gaps[node],
      b.comparison.node_agreement_gaps[node],
    )
    node_agreement_gap_is_no_wider(
      b.runs,
      a.runs,
      node,
      b.comparison.node_agreement_gaps[node],
      a.comparison.node_agreement_gaps[node],
    )
  }

  agreement_gap_is_no_wider(a.runs, b.runs, a.comparison.agreement_gap, b.comparison.agreement_gap)
  agreement_gap_is_no_wider(b.runs, a.runs, b.comparison.agreement_gap, a.comparison.agreement_gap)
  prove a.comparison.frequency_gap == b.comparison.frequency_gap
  prove a.comparison.widest_node_agreement_gap == b.comparison.widest_node_agreement_gap
}

spec fn drew_alike(a: [Run], b: [Run]) -> Bool {
  a.size == b.size and every at, run in a {
    identical(run.chain, b[at].chain) and run.draws == b[at].draws
  }
}

proof fn node_gap_is_no_wider(a: [Run], b: [Run], node: Int, gap: F64, other: F64) {
  require drew_alike(a, b) and is_node_gap(gap, a, node) and is_node_gap(other, b, node)

  claim gap <= other

  prove every i in 0..a.size {
    every j in 0..a.size {
      every label in 0..a[i].model().label_count {
        identical(frequency_lead(a[i], a[j], node, label), frequency_lead(b[i], b[j], node, label))
      }
    }
  }
}

proof fn node_agreement_gap_is_no_wider(a: [Run], b: [Run], node: Int, gap: F64, other: F64) {
  require drew_alike(a, b)
    and is_node_agreement_gap(gap, a, node)
    and is_node_agreement_gap(other, b, node)

  claim gap <= other
}

proof fn agreement_gap_is_no_wider(a: [Run], b: [Run], gap: F64, other: F64) {
  require drew_alike(a, b) and is_agreement_gap(gap, a) and is_agreement_gap(other, b)

  claim gap <= other
}

proof fn same_draws_are_kept(a: Run, b: Run, nth: Int) {
  require identical(a.chain, b.chain) and a.draws == b.draws
  require 0 <= nth < a.labelings.size == b.labelings.size

  claim a.labelings[nth].labels == b.labelings[nth].labels
}
