// Runs one chain, and keeps what it saw.

import ./chain { Chain }
import ./counts { Counts }
import ./labeling { Labeling }
import ./model { Model }
import ./nodes { Count, Label }

pub type Draws = Int where 1 <= it < 1 << 32
internal type Total = Int where it >= 0

// What one chain drew after its burn-in. agreeing_total adds up the agreeing links of every draw,
// and node_totals does that for each node's own links.
pub type Run {
  pub readonly labelings: List<Labeling>,
  internal readonly draws: Draws,
  internal readonly counts: Counts,
  internal readonly link_count: Size,
  internal readonly agreeing_total: Total,
  internal readonly node_totals: List<Total>,

  // The chain as it ended, for the next round to go on from. Only a sweep adds to its history, so
  // no draw can be made up.
  internal readonly chain: Chain,
}
  claim @draws < @chain.history.size and @link_count == @chain.model.links.size
  claim are_counts_of(@counts, @drawn(), @model())
  claim @agreeing_total == total_agreeing(@drawn(), @model())
  claim are_node_totals_of(@node_totals, @drawn(), @model())
  claim every labeling in @labelings { labeling.is_of(@model()) }
  claim are_spaced(@labelings, @drawn(), @labelings.size, @draws)

// Sweeps `burn_in` times, and then once for each draw. It keeps `kept` of the draws in full, evenly
// spaced and ending with the last.
internal fn Run.of(take chain: Chain, burn_in: Int, draws: Draws, kept: Count) -> Run {
  require kept <= draws

  spec model = (old chain).model.value

  claim terminates
  claim identical(result.model(), model) and result.draws == draws and result.labelings.size == kept
  claim result.chain.history.size == (old chain).history.size + max(burn_in, 0) + draws
  claim result.chain.continues(old chain)

  for done in 0..burn_in {
    invariant identical((old chain).after(done), some(chain))

    chain.sweep()
  }

  spec discarded = chain.history
  spec var drawn = List<List<Label>>()
  var counts = Counts.new(chain.model.label_count, chain.model.node_count())
  var node_totals = List<Total>.filled(chain.labels.size, 0)
  var labelings = List<Labeling>(), agreeing_total = 0, progress = 0
  for done in 0..draws {
    invariant chain.history == discarded + drawn and drawn.size == done
    invariant identical((old chain).after(max(burn_in, 0) + done), some(chain))
    invariant are_counts_of(counts, drawn, model) and agreeing_total == total_agreeing(drawn, model)
    invariant are_node_totals_of(node_totals, drawn, model)
    invariant every total in node_totals { total <= agreeing_total }
    invariant every labeling in labelings { labeling.is_of(model) }
    invariant are_spaced(labelings, drawn, kept, draws)
    invariant 0 <= progress < draws and labelings.size * draws + progress == done * kept

    chain.sweep()
    prove every node, label in chain.labels {
      label < counts.label_count
        and counts.get(label, node) == times_drawn(drawn, node, label) <= done
    }

    counts.add(chain.labels)
    spec drawn = drawn + [chain.labels]
    agreeing_total = agreeing_total.checked_add(chain.agreeing_links)
      else panic("no run lasts long enough to visit 2^63 links")
    tally_agreeing(edit node_totals, chain.model.value, chain.labels)

    progress += kept
    if progress >= draws {
      progress -= draws
      labelings.push(Labeling.of(chain.model.value, chain.labels, chain.agreeing_links))
    }
  }

  link_count = chain.model.links.size
  Run { labelings, draws, counts, link_count, agreeing_total, node_totals, chain }
}

// Adds the number of each node's links that agree to its total.
fn tally_agreeing(edit totals: [Total], model: Model, labels: [Label]) {
  proved require totals.size == labels.size == model.node_count()
  proved require every total in totals { total + model.fresh_count(labels) <= Int.max_value() }

  claim every node, total in totals {
    total == (old totals)[node] + model.agreeing_at(node, labels)
      and total <= (old totals)[node] + model.fresh_count(labels)
  }

  for link in model.links {
    agreeing = Int(link.agrees(labels))
    totals[link.a] += agreeing
    if link.b != link.a { totals[link.b] += agreeing }
  }
}

// The share of this chain's draws in which the node had each label.
pub fn Run.frequencies(self, node: Size) -> List<F64> {
  require node < @counts.node_count

  claim result.size == @model().label_count
  claim every label, share in result {
    share == F64(times_drawn(@drawn(), node, label)) / F64(@drawn().size)
  }

  List.filled_by(@counts.label_count, label => @share_of_draws(@counts.get(label, node)))
}

// The share of links that agreed, on average. It's 0 if there are no links.
pub fn Run.agreement(self) -> F64 {
  spec links = @model().link_count()

  claim if links == 0 {
    result == 0.0
  } else {
    result == F64(total_agreeing(@drawn(), @model())) / (F64(links) * F64(@drawn().size))
  }

  proof share_of_links_is_a_number(self, @agreeing_total, @link_count)
  @share_of_links(@agreeing_total, @link_count)
}

internal fn Run.share_of_draws(self, count: Int) -> F64 { F64(count) / F64(@draws) }

// The total is over this many links, in all of the draws.
internal fn Run.share_of_links(self, total: Int, links: Size) -> F64 {
  if links == 0 { 0.0 } else { F64(total) / (F64(links) * F64(@draws)) }
}

proof fn share_of_links_is_a_number(run: Run, total: Total, links: Size) {
  claim run.share_of_links(total, links) >= 0.0
}

pub spec fn Run.model(self) -> Model { @chain.model.value }

// The chain's labels after each of the sweeps that were counted.
pub spec fn Run.drawn(self) -> [List<Label>] { @chain.history.last_items(@draws) }

// Whether the model allows all that this run kept or counted, and the kept labelings' agreeing
// links and patches are right.
pub spec fn Run.is_of(self, model: Model) -> Bool {
  identical(@model(), model)
    and (every labels in @drawn() { model.permits(labels) })
    and every labeling in @labelings { labeling.is_of(model) }
}

// The number of these draws in which the node had the label.
pub spec fn times_drawn(drawn: [List<Label>], node: Int, label: Int) -> Int {
  drawn.count(labels => 0 <= node < labels.size and labels[node] == label)
}

pub spec fn total_agreeing(drawn: [List<Label>], model: Model) -> Int {
  drawn.sum(labels => model.fresh_count(labels))
}

pub spec fn total_agreeing_at(drawn: [List<Label>], model: Model, node: Int) -> Int {
  claim 0 <= result <= total_agreeing(drawn, model) by {
    prove every labels in drawn {
      0 <= model.agreeing_at(node, labels) <= model.fresh_count(labels)
    }

    sum_le(drawn, labels => model.agreeing_at(node, labels), labels => model.fresh_count(labels))
  }

  drawn.sum(labels => model.agreeing_at(node, labels))
}

spec fn are_counts_of(counts: Counts, drawn: [List<Label>], model: Model) -> Bool {
  counts.label_count == model.label_count
    and counts.node_count == model.node_count()
    and every label in 0..counts.label_count {
      every node in 0..counts.node_count {
        counts.get(label, node) == times_drawn(drawn, node, label)
      }
    }
}

spec fn are_node_totals_of(totals: [Total], drawn: [List<Label>], model: Model) -> Bool {
  totals.size == model.node_count()
    and every node, total in totals { total == total_agreeing_at(drawn, model, node) }
}

// Whether the nth labeling is the draw that's n / kept of the way through, rounded up.
spec fn are_spaced(labelings: [Labeling], drawn: [List<Label>], kept: Int, draws: Int) -> Bool {
  every at, labeling in labelings {
    any done, labels in drawn {
      labels == labeling.labels and done * kept < (at + 1) * draws <= (done + 1) * kept
    }
  }
}
