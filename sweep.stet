// The two halves of a Swendsen-Wang sweep: bonding neighbors that agree, and then giving each
// cluster of bonded nodes one label.

import graph { UnionFind }
import random { Rng }
import ./model { Label, Link, Model, Node }

// roots has the lowest node of each node's cluster, and loose has the links that weren't bonded.
internal data Clusters { roots: List<Size>, loose: List<Link> }

internal fn bond(model: Model, labels: [Label], edit rng: Rng) -> Clusters {
  var sets = UnionFind.new(), loose = List<Link>()
  for link in model.links {
    if link.agrees(labels) and rng.chance(link.bond_chance) {
      _ = sets.union(link.a, link.b)
    } else {
      loose.push(link)
    }
  }

  Clusters { roots: sets.labels(labels.size), loose }
}

// Draws a label for each cluster, and returns each node's.
internal fn relabel(model: Model, roots: [Size], edit rng: Rng) -> List<Label> {
  members = Members.of(model.nodes, roots)
  var ballot = Ballot.new(model.label_count), labels = List<Label>()
  labels.reserve(roots.size)
  for node, root in roots {
    label = if root < node {
      labels[root]
    } else if members.first[root] == roots.size {
      u32(rng.below(model.label_count))
    } else {
      ballot.reset()
      var member: Size = members.first[root]
      while member < roots.size {
        ballot.add(model.nodes[member])
        member = members.next[member]
      }

      ballot.draw(edit rng)
    }

    labels.push(label)
  }

  labels
}

// For each cluster, a linked list of its nodes that have evidence or forbid a label. `first` is
// indexed by the cluster's root, and a list ends with the number of nodes.
data Members { first: List<u32>, next: List<u32> }

fn Members.of(nodes: [Node], roots: [Size]) -> Members {
  end = u32(nodes.size)
  var first = List.filled(nodes.size, end), next = List.filled(nodes.size, end)
  for node in reverse 0..nodes.size {
    if not nodes[node].is_indifferent() {
      next[node] = first[roots[node]]
      first[roots[node]] = u32(node)
    }
  }

  Members { first, next }
}

// Gathers what the nodes of one cluster say about each label. It's reused from one cluster to the
// next, since most clusters are tiny and allocating would take longer than the draw.
type Ballot {
  allowed: List<Bool>,
  log_weights: List<F64>,
  choices: List<Label> = [],
  weights: List<F64> = [],
}

fn Ballot.new(label_count: Size) -> Ballot {
  Ballot { allowed: List.filled(label_count, true), log_weights: List.filled(label_count, 0.0) }
}

fn Ballot.reset(edit self) {
  @allowed.fill(true)
  @log_weights.fill(0.0)
}

fn Ballot.add(edit self, node: Node) {
  for label, is_allowed in node.allowed { @allowed[label] = @allowed[label] & is_allowed }
  for label, log_weight in node.log_weights { @log_weights[label] += log_weight }
}

// Draws one of the labels that all the nodes allow, in proportion to the product of their weights.
fn Ballot.draw(edit self, edit rng: Rng) -> Label {
  var largest = -F64.infinity()
  @choices.clear()
  for label, is_allowed in @allowed {
    if is_allowed {
      @choices.push(u32(label))
      largest = max(largest, @log_weights[label])
    }
  }

  // The weights are relative to the largest, or a large cluster's would all round to 0.
  @weights.clear()
  for label in @choices { @weights.push((@log_weights[label] - largest).exp()) }
  at = rng.weighted(@weights) else panic("a cluster allows the label that it already has")
  @choices[at]
}
