// Where chains begin: the kinds of start, and the labels that each of them gives a chain.

import graph { UnionFind }
import random { Rng }
import ./model { Count, Label, Model, Node }
import ./sweep { are_roots, relabel }

// Where a chain begins. With `all`, a node that forbids the label gets a random one that it allows.
// With `favorites`, each node has the label that its own evidence favors, and ties fall at random.
// With `joined`, linked nodes agree as far as pins and bans let them, strongest link first.
pub type Start = random | all(Int) | given(List<Label>) | favorites | joined

// Whether a chain on this model can begin here.
pub spec fn Start.suits(self, model: Model) -> Bool {
  match self {
    :random | :favorites | :joined => true
    :all(label) => 0 <= label < model.label_count
    :given(labels) => model.permits(labels)
  }
}

// Whether a chain that begins here may have these labels at first.
pub spec fn Start.leads_to(self, labels: [Label], model: Model) -> Bool {
  match self {
    :random | :joined => true
    :all(wanted) => every node, label in labels {
      label == wanted or not model.allows(node, wanted)
    }
    :given(wanted) => labels == wanted
    :favorites => labels.size == model.nodes.size
      and every node, label in labels { model.nodes[node].favors(label, model.label_count) }
  }
}

// The labels that a chain begins with. It fails if the start doesn't suit the model.
internal fn first_labels(model: Model, start: Start, edit rng: Rng) -> List<Label> {
  match start {
    :random => model.nodes.map(node => random_label(node, model.label_count, edit rng))
    :all(label) => {
      model.check_label(label)
      model.nodes.map(node => {
        if node.allows(label) {
          u32(label)
        } else {
          random_label(node, model.label_count, edit rng)
        }
      })
    }
    :given(labels) => {
      model.check_labeling(labels)
      labels
    }
    :favorites => model.nodes.map(node => favorite_label(node, model.label_count, edit rng))
    :joined => {
      roots = join(model, edit rng)
      relabel(model, roots, edit rng)
    }
  }
}

// Returns one of the labels that the node allows, each equally likely.
fn random_label(node: Node, label_count: Count, edit rng: Rng) -> Label {
  proved require any label in 0..label_count { node.allows(label) }

  if node.allowed.is_empty() { return u32(rng.below(label_count)) }
  choices = List.filled_by(label_count, label => u32(label)).filter(label => node.allows(label))
  choices[rng.below(choices.size)]
}

// Returns the allowed label that has the most weight. In a tie, each is equally likely.
fn favorite_label(node: Node, label_count: Count, edit rng: Rng) -> Label {
  proved require any label in 0..label_count { node.allows(label) }

  claim node.favors(result, label_count)

  if node.log_weights.is_empty() { return random_label(node, label_count, edit rng) }
  var choices = List<Label>(), largest = -F64.infinity()
  for label in 0..label_count {
    invariant not largest.is_nan()
    invariant every done in 0..label { not (node.allows(done) and node.log_weight(done) > largest) }
    invariant every choice in choices {
      choice < label and node.allows(choice) and not node.log_weight(choice) < largest
    }

    invariant choices.size > 0
      or (largest == -F64.infinity() and every done in 0..label { not node.allows(done) })

    if not node.allows(label) or node.log_weight(label) < largest { continue }
    if node.log_weight(label) > largest {
      largest = node.log_weight(label)
      choices.clear()
    }

    choices.push(u32(label))
  }

  choices[rng.below(choices.size)]
}

// Bonds each link, strongest first, unless that would leave a cluster with no label that all of its
// nodes allow. It returns the lowest node of each node's cluster.
fn join(model: Model, edit rng: Rng) -> List<Size> {
  claim are_roots(result) and result.size == model.nodes.size

  // Every cluster has a label to draw.
  claim every root in result {
    any label in 0..model.label_count {
      every node in 0..result.size { result[node] != root or model.allows(node, label) }
    }
  }

  // Without the shuffle, the first pin on a grid would take nearly all of it.
  var links = model.links
  rng.shuffle(edit links)
  links.sort_by(link => -link.bond_chance)

  // A cluster's bans are kept at its root.
  var sets = UnionFind.new(), bans = model.nodes.map(node => Node { allowed: node.allowed })
  for link in links {
    invariant every cluster in bans {
      any label in 0..model.label_count { cluster.allows(label) }
    }

    invariant every node in 0..bans.size {
      every label in 0..model.label_count {
        if bans[sets.smallest_in_set(node)].allows(label) { model.allows(node, label) }
      }
    }

    (a, b) = (sets.find(link.a), sets.find(link.b))
    (root, other) = (min(a, b), max(a, b))
    if root == other { continue }
    if bans[root].allowed.is_empty() {
      bans.swap(root, other)
    } else if not bans[other].allowed.is_empty() {
      allowed =
        List.filled_by(model.label_count, at => bans[root].allows(at) and bans[other].allows(at))
      if not allowed.has(true) { continue }
      bans[root].allowed = allowed
    }

    _ = sets.union(root, other)
  }

  sets.labels(model.nodes.size)
}
