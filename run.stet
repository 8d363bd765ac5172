// Runs one chain, and keeps what it saw.

import ./chain { Chain }
import ./model { Count, Label, Model }
import ./patches { Patch }

pub type Draws = Int where 1 <= it < 1 << 32
internal type Total = Int where it >= 0

// One draw, with a label for each node. Its patches are in order of size, largest first.
pub data Labeling { labels: List<Label>, agreeing_links: Int, patches: List<Patch> }

// What one chain drew after its burn-in. counts[label][node] is the number of draws in which the
// node had that label, and agreeing_total adds up the agreeing links of every draw.
pub type Run {
  pub readonly labelings: List<Labeling>,
  internal readonly draws: Draws,
  internal readonly counts: List<List<u32>>,
  internal readonly link_count: Size,
  internal readonly agreeing_total: Total,
}

// Sweeps `burn_in` times, and then once for each draw. It keeps `kept` of the draws in full, evenly
// spaced and ending with the last.
internal fn Run.of(take chain: Chain, burn_in: Int, draws: Draws, kept: Count) -> Run {
  require kept <= draws

  spec model = (old chain).model.value

  claim result.is_of(model) and result.draws == draws and result.labelings.size == kept

  for _ in 0..burn_in { chain.sweep() }

  var counts = List.filled(chain.model.label_count, List.filled(chain.labels.size, u32(0)))
  var labelings = List<Labeling>(), agreeing_total = 0, progress = 0
  for done in 0..draws {
    invariant identical(chain.model.value, model) and are_counts_of(counts, model)
    invariant every labeling in labelings { labeling.is_of(model) }
    invariant 0 <= progress < draws and labelings.size * draws + progress == done * kept

    chain.sweep()
    for node, label in chain.labels { counts[label][node] += 1 }

    agreeing_total += chain.agreeing_links

    progress += kept
    if progress >= draws {
      progress -= draws
      labelings.push(Labeling.of(chain))
    }
  }

  Run { labelings, draws, counts, link_count: chain.model.links.size, agreeing_total }
}

fn Labeling.of(chain: Chain) -> Labeling {
  Labeling { labels: chain.labels, agreeing_links: chain.agreeing_links, patches: chain.patches() }
}

// The share of this chain's draws in which the node had each label.
pub fn Run.frequencies(self, node: Size) -> List<F64> {
  require every row in @counts { node < row.size }

  @counts.map(row => @share_of_draws(row[node]))
}

// The share of links that agreed, on average. It's 0 if there are no links.
pub fn Run.agreement(self) -> F64 { @share_of_links(@agreeing_total) }

internal fn Run.share_of_draws(self, count: Int) -> F64 { F64(count) / F64(@draws) }

// The total is over all of the draws.
internal fn Run.share_of_links(self, total: Int) -> F64 {
  if @link_count == 0 { 0.0 } else { F64(total) / (F64(@link_count) * F64(@draws)) }
}

// Whether the model allows all that this run kept or counted, and the kept counts of agreeing links
// are right.
pub spec fn Run.is_of(self, model: Model) -> Bool {
  @link_count == model.links.size
    and are_counts_of(@counts, model)
    and every labeling in @labelings { labeling.is_of(model) }
}

pub spec fn Labeling.is_of(self, model: Model) -> Bool {
  model.permits(@labels) and @agreeing_links == model.fresh_count(@labels)
}

spec fn are_counts_of(counts: [List<u32>], model: Model) -> Bool {
  counts.size == model.label_count and every label, row in counts {
    row.size == model.nodes.size
      and every node, count in row { count == 0 or model.allows(node, label) }
  }
}
