// A labeling that changes a sweep at a time.

import random { Rng }
import ./join { join }
import ./model { Label, Link, Model, ModelError, count_agreeing }
import ./patches { Patch, are_patches_of, find_patches }
import ./sweep { bond, relabel }

// Where a chain begins. With `all`, a node that forbids the label gets a random one that it allows.
// With `favorites`, each node has the label that its own evidence favors, and ties fall at random.
// With `joined`, linked nodes agree as far as pins and bans let them, strongest link first.
pub type Start = random | all(Int) | given(List<Label>) | favorites | joined

// Whether a chain on this model can begin here.
pub spec fn Start.suits(self, model: Model) -> Bool {
  match self {
    :random | :favorites | :joined => true
    :all(label) => 0 <= label < model.label_count
    :given(labels) => model.permits(labels)
  }
}

// Whether a chain that begins here may have these labels at first.
pub spec fn Start.leads_to(self, labels: [Label], model: Model) -> Bool {
  match self {
    :random | :joined => true
    :all(wanted) => every node, label in labels {
      label == wanted or not model.allows(node, wanted)
    }
    :given(wanted) => labels == wanted
    :favorites => labels.size == model.nodes.size
      and every node, label in labels { model.nodes[node].favors(label, model.label_count) }
  }
}

pub type Chain {
  internal readonly model: Frozen<Model>,
  rng: Rng,
  pub readonly labels: List<Label>,
  pub readonly agreeing_links: Int,

  // The labels at the start and after each sweep, so that a claim can say what was drawn.
  internal readonly history: ProofOnly<List<List<Label>>>,
}
  claim @model.value.permits(@labels)
  claim @agreeing_links == @model.value.fresh_count(@labels)
  claim @history.last() == @labels
  claim every labels in @history { @model.value.permits(labels) }

// Starts a chain, which keeps the model as it is now. It fails if the start names a label that
// doesn't exist, or gives a labeling that the model doesn't allow.
pub fn Chain.new(take model: Model, seed: Int, start: Start = :random) -> Chain fails ModelError
    uses nothing {
  claim succeeds == start.suits(old model)
  claim if succeeds {
    identical(result.model.value, old model) and start.leads_to(result.labels, old model)
  }

  Chain.sharing(Frozen.of(model), random.new(seed), start)
}

internal fn Chain.sharing(take model: Frozen<Model>, take rng: Rng, start: Start) -> Chain {
  claim succeeds == start.suits((old model).value)
  claim if succeeds { result.history.size == 1 }
  claim if succeeds {
    identical(result.model, old model) and start.leads_to(result.labels, (old model).value)
  }

  labels = first_labels(model.value, start, edit rng)
  agreeing_links = model.links.count(link => link.agrees(labels))
  Chain { model, rng, history: proof_only([labels]), labels, agreeing_links }
}

fn first_labels(model: Model, start: Start, edit rng: Rng) -> List<Label> {
  match start {
    :random => model.nodes.map(node => node.random_label(model.label_count, edit rng))
    :all(label) => {
      model.check_label(label)
      model.nodes.map(node => {
        if node.allows(label) { u32(label) } else { node.random_label(model.label_count, edit rng) }
      })
    }
    :given(labels) => {
      model.check_labeling(labels)
      labels
    }
    :favorites => model.nodes.map(node => node.favorite_label(model.label_count, edit rng))
    :joined => {
      roots = join(model, edit rng)
      relabel(model, roots, edit rng)
    }
  }
}

// Bonds neighbors that agree, each by its link's chance, and draws a new label for each cluster.
pub fn Chain.sweep(edit self) uses nothing {
  claim identical(@model, old @model)
  claim @history == old @history + [@labels]

  clusters = bond(@model.value, @labels, edit @rng)
  labels = relabel(@model.value, clusters.roots, edit @rng)

  // A bonded link agreed before and still does, so only the loose ones can change the count.
  proof count_in_two_parts(@model.links, clusters.loose, clusters.bonded, @labels)
  proof count_in_two_parts(@model.links, clusters.loose, clusters.bonded, labels)
  @agreeing_links += change_in_agreement(clusters.loose, @labels, labels)
  @labels = labels
  @history = proof_only(@history + [@labels])
}

fn change_in_agreement(links: [Link], before: [Label], after: [Label]) -> Int {
  proved require before.size == after.size
  proved require every link in links { link.a < after.size and link.b < after.size }

  claim result == count_agreeing(links, after) - count_agreeing(links, before)

  var change = 0
  for link in links { change += Int(link.agrees(after)) - Int(link.agrees(before)) }
  change
}

proof fn count_in_two_parts(links: [Link], loose: [Link], bonded: [Link], labels: [Label]) {
  require is_permutation(links, loose + bonded)
  require every link in bonded { labels.get(link.a) == labels.get(link.b) }

  claim count_agreeing(links, labels) == count_agreeing(loose, labels) + bonded.size
}

// The patches of the present labeling, largest first. This takes about as long as a sweep.
pub fn Chain.patches(self) -> List<Patch> {
  claim are_patches_of(result, @model.value, @labels)

  find_patches(@model.value, @labels)
}
