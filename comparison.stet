// Measures how far apart chains are.

import ./run { Run }

// Each gap is the widest between any two chains, and runs from 0 to 1.
pub data Comparison {
  threshold: F64,

  // For each node, the gap in how often it had a label. frequency_gap is the widest of these.
  node_gaps: List<F64>,
  frequency_gap: F64,

  // The gap in the share of links that agreed. If the model treats all labels alike, then so do its
  // frequencies, and only this can tell a chain that's one big patch from one that's in pieces.
  agreement_gap: F64,
}

// Gaps are found in whole numbers and divided last, so that 8 draws in 10 against 7 is a gap of
// just 0.1, which 0.8 - 0.7 isn't.
internal fn Comparison.of(runs: [Run], node_count: Size, threshold: F64) -> Comparison {
  require runs.size > 0

  count_gaps = List.filled_by(node_count, node => count_gap(runs, node))
  Comparison {
    threshold,
    node_gaps: count_gaps.map(gap => runs[0].share_of_draws(gap)),
    frequency_gap: runs[0].share_of_draws(count_gaps.max() else 0),
    agreement_gap: runs[0].share_of_links(spread(runs, run => run.agreeing_total)),
  }
}

fn count_gap(runs: [Run], node: Size) -> Int {
  var widest = 0
  for label in 0..runs[0].counts.size {
    widest = max(widest, spread(runs, run => run.counts[label][node]))
  }

  widest
}

// The highest value less the lowest.
fn spread(runs: [Run], value: pure fn(Run) -> Int) -> Int {
  var lowest = value(runs[0]), highest = lowest
  for run in runs {
    lowest = min(lowest, value(run))
    highest = max(highest, value(run))
  }

  highest - lowest
}

// A gap that equals the threshold isn't beyond it.
pub fn Comparison.is_settled(self) -> Bool {
  @frequency_gap <= @threshold and @agreement_gap <= @threshold
}

// The nodes whose gap is beyond the threshold, in order.
pub fn Comparison.unsettled_nodes(self) -> List<Int> {
  List.filled_by(@node_gaps.size, node => node).filter(node => @node_gaps[node] > @threshold)
}
