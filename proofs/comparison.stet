// Why it's enough to find the widest gap in whole numbers: rounding never turns a wider gap into a
// smaller share.

part of comparison

proof fn count_gap_is_widest(runs: [Run], node_count: Size, node: Int, gap: Int) {
  require are_comparable(runs, node_count) and 0 <= node < node_count
  require is_widest_gap(gap, runs, node, runs[0].counts.label_count)

  claim is_node_gap(runs[0].share_of_draws(gap), runs, node)

  prove every a in runs {
    every b in runs {
      every label in 0..a.model().label_count {
        identical(
          frequency_lead(a, b, node, label),
          runs[0].share_of_draws(a.counts.get(label, node) - b.counts.get(label, node)),
        ) and frequency_lead(a, b, node, label) <= runs[0].share_of_draws(gap)
      }
    }
  } by {
    share_of_draws_grows(a, a.counts.get(label, node) - b.counts.get(label, node), runs[0], gap)
  }

  prove if gap == 0 {
    frequency_lead(runs[0], runs[0], node, 0) == runs[0].share_of_draws(gap)
  }
}

proof fn total_gap_is_widest(runs: [Run], node_count: Size, gap: Int) {
  require are_comparable(runs, node_count)
  require every a in runs {
    every b in runs { a.agreeing_total - b.agreeing_total <= gap }
  }

  require any a in runs {
    any b in runs { a.agreeing_total - b.agreeing_total == gap }
  }

  claim is_agreement_gap(runs[0].share_of_links(gap, runs[0].link_count), runs)

  prove every a in runs {
    every b in runs {
      identical(
        agreement_lead(a, b),
        runs[0].share_of_links(a.agreeing_total - b.agreeing_total, runs[0].link_count),
      ) and agreement_lead(a, b) <= runs[0].share_of_links(gap, runs[0].link_count)
    }
  } by {
    share_of_links_grows(a, a.agreeing_total - b.agreeing_total, runs[0], gap, runs[0].link_count)
  }
}

proof fn node_total_gap_is_widest(runs: [Run], link_counts: [Size], node: Size, gap: Int) {
  require are_comparable(runs, link_counts.size) and are_link_counts_of(link_counts, runs)
  require node < link_counts.size
  require every a in runs {
    every b in runs { a.node_totals[node] - b.node_totals[node] <= gap }
  }

  require any a in runs {
    any b in runs { a.node_totals[node] - b.node_totals[node] == gap }
  }

  spec links = link_counts[node]

  claim is_node_agreement_gap(runs[0].share_of_links(gap, links), runs, node)

  prove every a in runs {
    every b in runs {
      identical(
        node_agreement_lead(a, b, node),
        runs[0].share_of_links(a.node_totals[node] - b.node_totals[node], links),
      ) and node_agreement_lead(a, b, node) <= runs[0].share_of_links(gap, links)
    }
  } by {
    share_of_links_grows(a, a.node_totals[node] - b.node_totals[node], runs[0], gap, links)
  }
}

proof fn widest_gaps_decide(comparison: Comparison, runs: [Run], node_count: Size) {
  require are_comparable(runs, node_count) and comparison.measures(runs, node_count)

  claim if comparison.threshold >= 0.0 {
    comparison.is_settled() == are_all_within(comparison.threshold, runs)
  }

  prove every a in runs { a.model().node_count() == node_count }
}

proof fn share_of_draws_grows(a: Run, less: Int, b: Run, more: Int) {
  require a.draws == b.draws, Int.min_value() <= less <= more <= Int.max_value()

  claim a.share_of_draws(less) <= b.share_of_draws(more)
}

proof fn share_of_links_grows(a: Run, less: Int, b: Run, more: Int, links: Size) {
  require a.draws == b.draws
  require Int.min_value() <= less <= more <= Int.max_value()

  claim a.share_of_links(less, links) <= b.share_of_links(more, links)
}
