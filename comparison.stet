// Measures how far apart chains are.

part proofs/comparison

import ./run { Run, times_drawn, total_agreeing, total_agreeing_at }

// Each gap is the widest between any two chains, and runs from 0 to 1.
pub data Comparison {
  threshold: F64,

  // For each node, the gap in how often it had a label. frequency_gap is the widest of these.
  node_gaps: List<F64>,
  frequency_gap: F64,

  // The gap in the share of links that agreed. If the model treats all labels alike, then so do its
  // frequencies, and only agreement can tell a chain that's one big patch from one that's in
  // pieces.
  agreement_gap: F64,

  // For each node, that gap in just its own links, which the rest of the graph can't outvote.
  node_agreement_gaps: List<F64>,
  widest_node_agreement_gap: F64,
}

// Gaps are found in whole numbers and divided last, so that 8 draws in 10 against 7 is a gap of
// just 0.1, which 0.8 - 0.7 isn't. link_counts has the number of links at each node.
internal fn Comparison.of(runs: [Run], link_counts: [Size], threshold: F64) -> Comparison {
  proved require are_comparable(runs, link_counts.size) and are_link_counts_of(link_counts, runs)

  claim identical(result.threshold, threshold) and result.measures(runs, link_counts.size)
  claim if threshold >= 0.0 { result.is_settled() == are_all_within(threshold, runs) }

  node_count = link_counts.size
  count_gaps = List.filled_by(node_count, node => count_gap(runs, node))
  widest_count_gap = count_gaps.max() else 0
  total_gap = spread(runs, run => run.agreeing_total)
  node_agreement_gaps =
    List.filled_by(node_count, node => node_agreement_gap(runs, link_counts, node))
  comparison = Comparison {
    threshold,
    node_gaps: count_gaps.map(gap => runs[0].share_of_draws(gap)),
    frequency_gap: runs[0].share_of_draws(widest_count_gap),
    agreement_gap: runs[0].share_of_links(total_gap, runs[0].link_count),
    widest_node_agreement_gap: node_agreement_gaps.max() else 0.0,
    node_agreement_gaps,
  }

  prove every node, gap in comparison.node_gaps { is_node_gap(gap, runs, node) } by {
    count_gap_is_widest(runs, node_count, node, count_gaps[node])
  }

  prove every node, gap in comparison.node_gaps { gap <= comparison.frequency_gap } by {
    share_of_draws_grows(runs[0], count_gaps[node], runs[0], widest_count_gap)
  }

  prove runs[0].share_of_draws(0) == 0.0
  proof total_gap_is_widest(runs, node_count, total_gap)
  prove comparison.measures(runs, node_count)
  proof widest_gaps_decide(comparison, runs, node_count)
  comparison
}

fn count_gap(runs: [Run], node: Size) -> Int {
  proved require runs.size > 0
  proved require every run in runs {
    run.counts.label_count == runs[0].counts.label_count and node < run.counts.node_count
  }

  claim is_widest_gap(result, runs, node, runs[0].counts.label_count)

  var widest = 0
  for label in 0..runs[0].counts.label_count {
    widest = max(widest, spread(runs, run => run.counts.get(label, node)))
  }

  widest
}

fn node_agreement_gap(runs: [Run], link_counts: [Size], node: Size) -> F64 {
  proved require are_comparable(runs, link_counts.size) and are_link_counts_of(link_counts, runs)
  proved require node < link_counts.size

  claim result >= 0.0 and is_node_agreement_gap(result, runs, node)

  gap = spread(runs, run => run.node_totals[node])
  proof node_total_gap_is_widest(runs, link_counts, node, gap)
  runs[0].share_of_links(gap, link_counts[node])
}

// The highest value less the lowest.
fn spread(runs: [Run], value: pure fn(Run) -> Int) -> Int {
  claim every a in runs {
    every b in runs { value(a) - value(b) <= result }
  }

  claim any a in runs {
    any b in runs { value(a) - value(b) == result }
  }

  var lowest = value(runs[0]), highest = lowest
  for at, run in runs {
    invariant every done in 0..at { lowest <= value(runs[done]) <= highest }
    invariant runs.any(other => value(other) == lowest)
      and runs.any(other => value(other) == highest)

    lowest = min(lowest, value(run))
    highest = max(highest, value(run))
  }

  highest - lowest
}

// A gap that equals the threshold isn't beyond it.
pub fn Comparison.is_settled(self) -> Bool {
  @frequency_gap <= @threshold
    and @agreement_gap <= @threshold
    and @widest_node_agreement_gap <= @threshold
}

// The nodes whose gap in a label's frequency is beyond the threshold, in order.
pub fn Comparison.unsettled_nodes(self) -> List<Int> {
  claim are_nodes_beyond(result, @node_gaps, @threshold)

  nodes_beyond(@node_gaps, @threshold)
}

// The nodes whose gap in agreement is beyond the threshold, in order.
pub fn Comparison.unsettled_agreement_nodes(self) -> List<Int> {
  claim are_nodes_beyond(result, @node_agreement_gaps, @threshold)

  nodes_beyond(@node_agreement_gaps, @threshold)
}

fn nodes_beyond(gaps: [F64], threshold: F64) -> List<Int> {
  List.filled_by(gaps.size, node => node).filter(node => gaps[node] > threshold)
}

pub spec fn are_nodes_beyond(nodes: [Int], gaps: [F64], threshold: F64) -> Bool {
  (every node: Int {
    nodes.has(node) == (0 <= node < gaps.size and gaps[node] > threshold)
  }) and every at in 1..nodes.size { nodes[at - 1] < nodes[at] }
}

// How much more often the node had the label in a's draws than in b's, as a share of the draws.
pub spec fn frequency_lead(a: Run, b: Run, node: Int, label: Int) -> F64 {
  F64(times_drawn(a.drawn(), node, label) - times_drawn(b.drawn(), node, label)) / F64(a.draws)
}

// How much more often links agreed in a's draws than in b's, as a share of all that could have.
pub spec fn agreement_lead(a: Run, b: Run) -> F64 {
  links = a.model().link_count()
  lead = total_agreeing(a.drawn(), a.model()) - total_agreeing(b.drawn(), b.model())
  if links == 0 { 0.0 } else { F64(lead) / (F64(links) * F64(a.draws)) }
}

// The same for just this node's own links.
pub spec fn node_agreement_lead(a: Run, b: Run, node: Int) -> F64 {
  links = a.model().links_at(node)
  lead =
    total_agreeing_at(a.drawn(), a.model(), node) - total_agreeing_at(b.drawn(), b.model(), node)
  if links == 0 { 0.0 } else { F64(lead) / (F64(links) * F64(a.draws)) }
}

// Whether no run is further than the threshold from any other, in its agreeing links, in those of
// any node, or in any label at any node.
pub spec fn are_all_within(threshold: F64, runs: [Run]) -> Bool {
  every a in runs {
    every b in runs {
      agreement_lead(a, b) <= threshold and every node in 0..a.model().node_count() {
        node_agreement_lead(a, b, node) <= threshold and every label in 0..a.model().label_count {
          frequency_lead(a, b, node, label) <= threshold
        }
      }
    }
  }
}

// Whether each gap is the widest of its kind between two of these runs.
pub spec fn Comparison.measures(self, runs: [Run], node_count: Int) -> Bool {
  @node_gaps.size == node_count
    and (every node, gap in @node_gaps { is_node_gap(gap, runs, node) and gap <= @frequency_gap })
    and (if node_count == 0 { @frequency_gap == 0.0 } else { @node_gaps.has(@frequency_gap) })
    and is_agreement_gap(@agreement_gap, runs)
    and @node_agreement_gaps.size == node_count
    and (every node, gap in @node_agreement_gaps {
      is_node_agreement_gap(gap, runs, node) and gap <= @widest_node_agreement_gap
    })
    and (if node_count == 0 {
      @widest_node_agreement_gap == 0.0
    } else {
      @node_agreement_gaps.has(@widest_node_agreement_gap)
    })
}

pub spec fn is_node_gap(gap: F64, runs: [Run], node: Int) -> Bool {
  (every a in runs {
    every b in runs {
      every label in 0..a.model().label_count { frequency_lead(a, b, node, label) <= gap }
    }
  })
    and any a in runs {
      any b in runs {
        any label in 0..a.model().label_count { frequency_lead(a, b, node, label) == gap }
      }
    }
}

pub spec fn is_agreement_gap(gap: F64, runs: [Run]) -> Bool {
  (every a in runs {
    every b in runs { agreement_lead(a, b) <= gap }
  })
    and any a in runs {
      any b in runs { agreement_lead(a, b) == gap }
    }
}

pub spec fn is_node_agreement_gap(gap: F64, runs: [Run], node: Int) -> Bool {
  (every a in runs {
    every b in runs { node_agreement_lead(a, b, node) <= gap }
  })
    and any a in runs {
      any b in runs { node_agreement_lead(a, b, node) == gap }
    }
}

spec fn are_link_counts_of(link_counts: [Size], runs: [Run]) -> Bool {
  every run in runs {
    every node, count in link_counts { count == run.model().links_at(node) }
  }
}

// Whether there are some runs, and they're of the same length on graphs of the same size.
internal spec fn are_comparable(runs: [Run], node_count: Size) -> Bool {
  runs.size > 0 and every run in runs {
    run.draws == runs[0].draws
      and run.link_count == runs[0].link_count
      and run.counts.label_count == runs[0].counts.label_count
      and run.node_totals.size == node_count
      and run.counts.node_count == node_count
  }
}

// Whether this is the widest gap between two runs' counts at a node, for the labels below `end`.
spec fn is_widest_gap(gap: Int, runs: [Run], node: Int, end: Int) -> Bool {
  (every label in 0..end {
    every a in runs {
      every b in runs { a.counts.get(label, node) - b.counts.get(label, node) <= gap }
    }
  })
    and (gap == 0 or any label in 0..end {
      any a in runs {
        any b in runs { a.counts.get(label, node) - b.counts.get(label, node) == gap }
      }
    })
}
