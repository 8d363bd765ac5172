// A run of ten draws on a graph with five links, whose counts a test chooses, in a row for each
// label. Its chain is only there to fill the field.
pub fn made_up_run(counts: [List<u32>], agreeing_total: Int, take node_totals: List<Total>) -> Run {
  Run {
    labelings: [],
    draws: 10,
    counts: counts_of(counts),
    link_count: 5,
    agreeing_total,
    node_totals,
    chain: Chain.new(Model.new(0, 1), 0),
  }
}

fn counts_of(rows: [List<u32>]) -> Counts {
  var counts = Counts.new(rows.size, rows[0].size)
  for draw in 0..10 {
    counts.add(List.filled_by(rows[0].size, node => label_in_draw(rows, node, draw)))
  }

  counts
}

// The node has each label in turn, for as many draws as that label's row says.
fn label_in_draw(rows: [List<u32>], node: Int, draw: Int) -> Label {
  var end = 0
  for label, row in rows {
    end += row[node]
    if draw < end { return u32(label) }
  }

  panic("a node's counts add up to ten")
}
