// A run of ten draws on a graph with five links, whose counts a test chooses. Its chain is only
// there to fill the field.
pub fn made_up_run(
  take counts: List<List<u32>>,
  agreeing_total: Int,
  take node_totals: List<Total>,
) -> Run {
  Run {
    labelings: [],
    draws: 10,
    counts,
    link_count: 5,
    agreeing_total,
    node_totals,
    chain: Chain.new(Model.new(0, 1), 0),
  }
}
