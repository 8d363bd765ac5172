// Adds up what several runs counted.

import ./run { Run }

// Some of a run's counts: its draws, each label's count at a node, or a label's count at each node.
internal type Tally = draws | at_node(Size) | of_label(Size)

internal fn Tally.size(self, run: Run) -> Size {
  match self {
    :draws => 1
    :at_node(_) => run.counts.label_count
    :of_label(_) => run.counts.node_count
  }
}

internal spec fn Tally.is_in(self, run: Run) -> Bool {
  match self {
    :draws => true
    :at_node(node) => node < run.counts.node_count
    :of_label(label) => label < run.counts.label_count
  }
}

internal inline fn Tally.get(self, run: Run, place: Size) -> Int {
  proved require @is_in(run) and place < @size(run)

  match self {
    :draws => run.draws
    :at_node(node) => run.counts.get(place, node)
    :of_label(label) => run.counts.get(label, place)
  }
}

// Each of the tally's counts, added up over the runs. Going a run at a time is faster than a count
// at a time, since it reads one run's counts in order.
internal inline fn pooled(runs: [Run], tally: Tally) -> List<Int> {
  proved require runs.size > 0
  proved require every run in runs { tally.is_in(run) and tally.size(run) == tally.size(runs[0]) }

  claim result.size == tally.size(runs[0])
  claim every place, total in result { total == runs.sum(run => tally.get(run, place)) }

  var totals = List.filled(tally.size(runs[0]), 0)
  for run in runs {
    for place in 0..totals.size {
      totals[place] = totals[place].checked_add(tally.get(run, place))
        else panic("no report is made from 2^63 draws")
    }
  }

  totals
}
