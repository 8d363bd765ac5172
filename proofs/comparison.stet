// Why it's enough to compare the widest gap with the threshold: rounding never turns a wider gap
// into a smaller share.

part of comparison

proof fn widest_count_gap_decides(runs: [Run], gaps: [Int], widest: Int, threshold: F64) {
  require gaps.size <= 1 << 56 and are_comparable(runs, gaps.size)
  require every node, gap in gaps {
    is_widest_gap(gap, runs, node, runs[0].counts.size) and gap <= widest
  }

  require 0 <= widest <= Int.max_value() and (widest == 0 or gaps.has(widest))

  claim if threshold >= 0.0 {
    (runs[0].share_of_draws(widest) <= threshold) == are_counts_within(threshold, runs)
  }

  prove if runs[0].share_of_draws(widest) <= threshold { are_counts_within(threshold, runs) } by {
    prove every a in runs {
      every b in runs {
        every label, row in a.counts {
          every node, count in row { a.share_of_draws(count - b.counts[label][node]) <= threshold }
        }
      }
    } by {
      prove count - b.counts[label][node] <= gaps[node]
      share_of_draws_grows(a, count - b.counts[label][node], runs[0], widest)
    }
  }

  prove runs[0].share_of_draws(0) == 0.0
}

proof fn total_gap_decides(runs: [Run], gap: Int, threshold: F64) {
  require runs.size > 0
  require every run in runs {
    run.draws == runs[0].draws and run.link_count == runs[0].link_count
  }

  require every a in runs {
    every b in runs { a.agreeing_total - b.agreeing_total <= gap }
  }

  require any a in runs {
    any b in runs { a.agreeing_total - b.agreeing_total == gap }
  }

  claim (runs[0].share_of_links(gap) <= threshold) == are_totals_within(threshold, runs)

  prove every a in runs {
    every b in runs {
      a.share_of_links(a.agreeing_total - b.agreeing_total) <= runs[0].share_of_links(gap)
    }
  } by {
    share_of_links_grows(a, a.agreeing_total - b.agreeing_total, runs[0], gap)
  }
}

proof fn share_of_draws_grows(a: Run, less: Int, b: Run, more: Int) {
  require a.draws == b.draws, Int.min_value() <= less <= more <= Int.max_value()

  claim a.share_of_draws(less) <= b.share_of_draws(more)
}

proof fn share_of_links_grows(a: Run, less: Int, b: Run, more: Int) {
  require a.draws == b.draws, a.link_count == b.link_count
  require Int.min_value() <= less <= more <= Int.max_value()

  claim a.share_of_links(less) <= b.share_of_links(more)
}
