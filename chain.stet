// A labeling that changes a sweep at a time.

import random { Rng }
import ./fine { Neighbors, are_neighbors_in, neighbors_of, redraw_each }
import ./model { Link, Model, ModelError, count_agreeing }
import ./nodes { Label }
import ./patches { Patch, are_patches_of, find_patches }
import ./starts { Start, first_labels }
import ./sweep { bond, relabel }

// A plain sweep relabels bonded clusters. A fine one then also redraws each node by itself.
pub type SweepKind = plain | fine

// A kind of sweep with what it needs to know of a model, which that model's chains can share.
internal type Sweeper = plain | fine(Frozen<Neighbors>)

internal fn Sweeper.of(kind: SweepKind, model: Model) -> Sweeper {
  claim result.kind() == kind and result.suits(model)

  match kind {
    :plain => :plain
    :fine => :fine(Frozen.of(neighbors_of(model)))
  }
}

internal spec fn Sweeper.kind(self) -> SweepKind {
  match self {
    :plain => :plain
    :fine(_) => :fine
  }
}

internal spec fn Sweeper.suits(self, model: Model) -> Bool {
  self is not :fine(neighbors) or are_neighbors_in(neighbors.value, model)
}

pub type Chain {
  internal readonly model: Frozen<Model>,
  internal readonly sweeper: Sweeper,
  rng: Rng,
  pub readonly labels: List<Label>,
  pub readonly agreeing_links: Int,

  // The labels at the start and after each sweep, so that a claim can say what was drawn.
  internal readonly history: ProofOnly<List<List<Label>>>,
}
  claim @model.value.permits(@labels) and @sweeper.suits(@model.value)
  claim @agreeing_links == @model.value.fresh_count(@labels)
  claim @history.last() == @labels
  claim every labels in @history { @model.value.permits(labels) }

// What one sweep makes of this chain, random numbers and all. It's only for claims, to which it's
// none if the sweep doesn't return.
internal fn Chain.swept(self) -> Chain? {
  var next = copy self
  next.sweep()
  next
}

// What this many sweeps in a row make of this chain.
pub spec fn Chain.after(self, sweeps: Int) -> Chain? {
  if sweeps <= 0 { return self }
  before = try @after(sweeps - 1)
  before.swept()
}

// Whether this chain is the other after some sweeps in a row, and so has its model, its kind of
// sweep and all of its history.
pub spec fn Chain.continues(self, earlier: Chain) -> Bool {
  identical(earlier.after(@history.size - earlier.history.size), some(self))
    and identical(@model, earlier.model)
    and identical(@sweeper, earlier.sweeper)
    and @history.size >= earlier.history.size
    and every at, labels in earlier.history { @history[at] == labels }
}

// A break between two stretches of sweeps makes no difference.
internal proof fn continuing_twice(first: Chain, middle: Chain, last: Chain) {
  require middle.continues(first) and last.continues(middle)

  claim last.continues(first)

  sweeps_add_up(
    first,
    middle,
    middle.history.size - first.history.size,
    last.history.size - middle.history.size,
  )
}

proof fn sweeps_add_up(first: Chain, middle: Chain, before: Int, further: Int) {
  require before >= 0 and further >= 0 and identical(first.after(before), some(middle))

  claim identical(first.after(before + further), middle.after(further))

  if further > 0 { sweeps_add_up(first, middle, before, further - 1) }
}

// Starts a chain, which keeps the model as it is now. It fails if the start names a label that
// doesn't exist, or gives a labeling that the model doesn't allow.
pub fn Chain.new(
  take model: Model,
  seed: Int,
  start: Start = :random,
  sweep_kind: SweepKind = :plain,
) -> Chain fails ModelError uses nothing {
  claim succeeds == start.suits(old model)
  claim if succeeds {
    identical(result.model.value, old model) and start.leads_to(result.labels, old model)
  }

  claim if succeeds { result.sweeper.kind() == sweep_kind }

  sweeper = Sweeper.of(sweep_kind, model)
  Chain.sharing(Frozen.of(model), random.new(seed), start, sweeper)
}

internal fn Chain.sharing(
  take model: Frozen<Model>,
  take rng: Rng,
  start: Start,
  take sweeper: Sweeper,
) -> Chain {
  proved require sweeper.suits(model.value)

  claim succeeds == start.suits((old model).value)
  claim if succeeds {
    result.history.size == 1 and identical(result.sweeper, old sweeper)
  }

  claim if succeeds {
    identical(result.model, old model) and start.leads_to(result.labels, (old model).value)
  }

  labels = first_labels(model.value, start, edit rng)
  agreeing_links = model.value.agreeing_links(labels)
  Chain { model, sweeper, rng, history: proof_only([labels]), labels, agreeing_links }
}

// Bonds neighbors that agree, each by its link's chance, and draws a new label for each cluster.
// A fine sweep then redraws each node by itself.
pub fn Chain.sweep(edit self) uses nothing {
  claim identical(@model, old @model) and identical(@sweeper, old @sweeper)
  claim @history == old @history + [@labels]

  clusters = bond(@model.value, @labels, edit @rng)
  var labels = relabel(@model.value, clusters.roots, edit @rng)
  match @sweeper {
    :plain => {
      // A bonded link agreed before and still does, so only the loose ones can change the count.
      proof count_in_two_parts(@model.links, clusters.loose, clusters.bonded, @labels)
      proof count_in_two_parts(@model.links, clusters.loose, clusters.bonded, labels)
      @agreeing_links += change_in_agreement(clusters.loose, @labels, labels)
    }
    :fine(neighbors) => {
      redraw_each(@model.value, neighbors.value, edit labels, edit @rng)
      @agreeing_links += change_in_agreement(@model.links, @labels, labels)
    }
  }

  @labels = labels
  @history = proof_only(@history + [@labels])
}

fn change_in_agreement(links: [Link], before: [Label], after: [Label]) -> Int {
  proved require before.size == after.size
  proved require every link in links { link.a < after.size and link.b < after.size }

  claim result == count_agreeing(links, after) - count_agreeing(links, before)

  var change = 0
  for link in links { change += Int(link.agrees(after)) - Int(link.agrees(before)) }
  change
}

proof fn count_in_two_parts(links: [Link], loose: [Link], bonded: [Link], labels: [Label]) {
  require is_permutation(links, loose + bonded)
  require every link in bonded { labels.get(link.a) == labels.get(link.b) }

  claim count_agreeing(links, labels) == count_agreeing(loose, labels) + bonded.size
}

// The patches of the present labeling, largest first. This takes about as long as a sweep.
pub fn Chain.patches(self) -> List<Patch> {
  claim are_patches_of(result, @model.value, @labels)

  find_patches(@model.value, @labels)
}
