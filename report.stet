// What several chains found, taken together.

part proofs/report

import ./chain { continuing_twice }
import ./comparison {
  Comparison, are_all_within, are_comparable, frequency_lead, is_agreement_gap,
  is_node_agreement_gap, is_node_gap, node_agreement_lead,
}
import ./labeling { Labeling }
import ./model { Model }
import ./nodes { Label }
import ./pooled { pooled }
import ./round { Round }
import ./run { Run, times_drawn }
import ./sieve { PatchSizeError, sieve }
import ./sieve_rules { gives_nothing_ruled_out, is_sieved, keeps_large_patches }

// runs has one item for each start, in the same order. They and the comparison are of the last
// round alone.
pub type Report {
  pub readonly node_count: Size,
  pub readonly runs: List<Run>,
  pub readonly comparison: Comparison,
  pub readonly rounds: List<Round>,
}
  claim are_comparable(@runs, @node_count) and @comparison.measures(@runs, @node_count)
  claim every run in @runs { identical(run.model(), @runs[0].model()) }
  claim if @comparison.threshold >= 0.0 {
    @comparison.is_settled() == are_all_within(@comparison.threshold, @runs)
  }

  // Each round takes up where the one before it ended, and the last is the one that's reported.
  claim @rounds.size >= 1 and every at in 1..@rounds.size { @rounds[at].follows(@rounds[at - 1]) }
  claim @rounds[@rounds.size - 1].has_gaps_of(@comparison) and every run in @runs {
    run.draws == @rounds[@rounds.size - 1].draws
      and run.chain.history.size == 1 + @rounds[@rounds.size - 1].sweeps()
      and run.labelings.size == @runs[0].labelings.size <= run.draws
  }

pub spec fn Report.model(self) -> Model { @runs[0].model() }

pub spec fn Report.draw_count(self) -> Int { @runs.sum(run => run.drawn().size) }

// The number of draws, in all of the chains, in which the node had the label.
pub spec fn Report.times_drawn(self, node: Int, label: Int) -> Int {
  @runs.sum(run => times_drawn(run.drawn(), node, label))
}

internal fn Report.last_round(self) -> Round { @rounds[@rounds.size - 1] }

// Whether these are the other report's chains, after any number of further rounds.
pub spec fn Report.continues(self, earlier: Report) -> Bool {
  @node_count == earlier.node_count
    and @runs.size == earlier.runs.size
    and (every at, run in @runs {
      run.chain.continues(earlier.runs[at].chain)
        and run.labelings.size == earlier.runs[at].labelings.size
    })
    and @rounds.size >= earlier.rounds.size
    and every at, round in earlier.rounds { identical(@rounds[at], round) }
}

// Whether the two have the same draws, and so the same frequencies, and the same kept labels, gaps
// and verdict.
pub spec fn Report.has_answer_of(self, other: Report) -> Bool {
  @runs.size == other.runs.size
    and (every at, run in @runs {
      run.drawn() == other.runs[at].drawn()
        and run.labelings.size == other.runs[at].labelings.size
        and every nth, labeling in run.labelings {
          labeling.labels == other.runs[at].labelings[nth].labels
        }
    })
    and @comparison == other.comparison
}

// The same draws and gaps, with another threshold.
internal fn Report.judged_by(take self, threshold: F64) -> Report {
  claim identical(result.runs, (old self).runs) and identical(result.rounds, (old self).rounds)
  claim identical(result.comparison, Comparison { ..(old self).comparison, threshold })

  @comparison.threshold = threshold
  self
}

// Compares the runs, and lists their round after the earlier ones.
internal fn Report.of(
  take runs: List<Run>,
  take rounds: List<Round>,
  burn_in: Int,
  threshold: F64,
) -> Report {
  proved require runs.size > 0 and burn_in >= 0
  proved require every run in runs {
    identical(run.model(), runs[0].model())
      and run.draws == runs[0].draws
      and run.chain.history.size == 1 + burn_in + run.draws
      and run.labelings.size == runs[0].labelings.size <= run.draws
  }

  proved require every at in 1..rounds.size { rounds[at].follows(rounds[at - 1]) }
  proved require rounds.last() is not some(before)
    or (burn_in == before.sweeps() and runs[0].draws == 2 * before.draws)

  claim identical(result.runs, old runs) and identical(result.comparison.threshold, threshold)
  claim identical(result.rounds, old rounds + [result.last_round()])
  claim result.last_round().burn_in == burn_in

  link_counts = runs[0].chain.model.link_counts()
  comparison = Comparison.of(runs, link_counts, threshold)
  rounds.push(Round.of(burn_in, runs[0].draws, comparison))
  Report { node_count: link_counts.size, runs, comparison, rounds }
}

// The labelings that were kept, from the first chain to the last.
pub fn Report.labelings(self) -> List<Labeling> {
  claim result.size == @runs.sum(run => run.labelings.size)
  claim every labeling in result { labeling.is_of(@model()) }

  // Each is one that a chain drew, and not just one that the model allows.
  claim every labeling in result {
    any run in @runs { run.labelings.has(labeling) }
  }

  claim every run in @runs {
    every labeling in run.labelings { result.has(labeling) }
  }

  @runs.flat_map(run => run.labelings)
}

// The share of all the chains' draws in which the node had each label.
pub fn Report.frequencies(self, node: Size) -> List<F64> {
  require node < @node_count

  claim result.size == @model().label_count
  claim every label, share in result {
    share == F64(@times_drawn(node, label)) / F64(@draw_count())
  }

  // A forbidden label is never reported as even slightly likely.
  claim every label, share in result { @model().allows(node, label) or share == 0.0 }

  draws = pooled(@runs, :draws)[0]
  counts = pooled(@runs, :at_node(node))
  proof sum_same(@runs, run => run.draws, run => run.drawn().size)
  proof only_allowed_labels_are_drawn(self, node)
  proof shares_are_those_drawn(self, node, counts, draws)
  counts.map(count => F64(count) / F64(draws))
}

// The label that each node had most often, or the lowest of them in a tie.
pub fn Report.likeliest_labels(self) -> List<Label> {
  claim @model().permits(result)
  claim every node, label in result { @is_likeliest(node, label) }

  // Going a label at a time reads the counts in order, which is far faster if there are many.
  var labels = List.filled(@node_count, u32(0)), most = @counts_at_each_node(0)
  for label in 1..@runs[0].counts.label_count {
    for node, count in @counts_at_each_node(label) {
      invariant every other, best in labels {
        @leads(other, best, most[other], label + Int(other < node))
      }

      if count > most[node] {
        labels[node] = u32(label)
        most[node] = count
      }
    }
  }

  prove every node, label in labels { @model().allows(node, label) } by {
    only_allowed_labels_are_drawn(self, node)
    some_label_is_drawn(self, node)
  }

  labels
}

pub spec fn Report.is_likeliest(self, node: Int, label: Int) -> Bool {
  (every lower in 0..label { @times_drawn(node, lower) < @times_drawn(node, label) })
    and every other in 0..@model().label_count {
      @times_drawn(node, other) <= @times_drawn(node, label)
    }
}

fn Report.counts_at_each_node(self, label: Size) -> List<Int> {
  proved require label < @model().label_count

  claim result.size == @node_count
  claim every node, count in result { count == @times_drawn(node, label) }

  pooled(@runs, :of_label(label))
}

// The likeliest labels, after each patch with fewer than `smallest_patch` nodes has taken a
// neighbor's label, unless those are all ruled out. That's a map to publish, and not a draw.
//
// A label is ruled out at a node that forbids it, or whose log evidence for it is a million or more
// below that of the best label that it allows.
pub fn Report.sieved_labeling(self, smallest_patch: Int) -> Labeling fails PatchSizeError
    uses nothing {
  claim succeeds == (smallest_patch >= 1)

  // Pins and bans hold, and the agreeing links and patches are those of the labels.
  claim if succeeds { result.is_of(@model()) }

  claim if succeeds {
    gives_nothing_ruled_out(result.labels, @likeliest_labels(), @model())
  }

  claim if succeeds { is_sieved(result.labels, @model(), smallest_patch) }
  claim if succeeds {
    keeps_large_patches(result.labels, @likeliest_labels(), @model(), smallest_patch)
  }

  claim if succeeds and smallest_patch == 1 { result.labels == @likeliest_labels() }

  if smallest_patch < 1 { fail PatchSizeError.bad_smallest_patch(smallest_patch) }

  model = @runs[0].chain.model.value
  labels = sieve(model, @likeliest_labels(), smallest_patch)
  agreeing_links = model.agreeing_links(labels)
  Labeling.of(model, labels, agreeing_links)
}
