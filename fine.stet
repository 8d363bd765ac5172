// What a fine sweep adds to a plain one: redrawing each node, given its neighbors' labels.

import random { Rng }
import ./model { Model }
import ./nodes { Count, Label, Node }
import ./sweep { Ballot }

// A pull is a strength divided by 2^64, so that any number of them can be added up without
// overflowing. Dividing by a power of two rounds nothing that could matter.
const strength_per_pull = 18_446_744_073_709_551_616.0

internal data Neighbor { node: u32, pull: F64 }

// For each node, the other end of each of its links.
internal type Neighbors = List<List<Neighbor>>

// A link from a node to itself is left out, since it agrees whatever label the node has.
internal fn neighbors_of(model: Model) -> Neighbors {
  claim are_neighbors_in(result, model)

  var neighbors = List.filled(model.node_count(), List<Neighbor>())
  for at, link in model.links {
    if link.a == link.b { continue }
    pull = model.strengths[at] / strength_per_pull
    neighbors[link.a].push(Neighbor { node: link.b, pull })
    neighbors[link.b].push(Neighbor { node: link.a, pull })
  }

  neighbors
}

internal spec fn are_neighbors_in(neighbors: [List<Neighbor>], model: Model) -> Bool {
  neighbors.size == model.node_count() and every around in neighbors {
    every neighbor in around { neighbor.node < model.node_count() }
  }
}

// Draws each node's label in turn, by its chances if all the other nodes keep theirs.
internal fn redraw_each(model: Model, neighbors: Neighbors, edit labels: [Label], edit rng: Rng) {
  proved require model.permits(labels) and are_neighbors_in(neighbors, model)

  claim model.permits(labels)

  // Nodes that nothing is known about go first. Their labels at a `:favorites` start are random,
  // and would otherwise pull their neighbors away from the evidence before it had been tried.
  var nearby = NearbyLabels {}
  for at, node in model.nodes() {
    invariant model.permits(labels)

    if node.is_indifferent() {
      labels[at] = nearby.draw(model.label_count, neighbors[at], labels, edit rng)
    }
  }

  // This has room for every label, which a model with no evidence or bans needn't pay for.
  if model.nodes().all(node => node.is_indifferent()) { return }
  var all = AllLabels.new(model.label_count)
  for at, node in model.nodes() {
    invariant model.permits(labels) and all.pulls.size == model.label_count

    if not node.is_indifferent() { labels[at] = all.draw(node, neighbors[at], labels, edit rng) }
  }
}

// Draws for a node that has no evidence or bans, in a time that doesn't depend on how many labels
// there are. Like a Ballot, it's reused from one node to the next.
type NearbyLabels { pulls: Map<Label, F64> = Map(), weights: List<F64> = [] }

fn NearbyLabels.draw(
  edit self,
  label_count: Count,
  neighbors: [Neighbor],
  labels: [Label],
  edit rng: Rng,
) -> Label {
  proved require label_count >= 1
  proved require every neighbor in neighbors {
    neighbor.node < labels.size and labels[neighbor.node] < label_count
  }

  claim result < label_count

  @pulls.clear()
  for neighbor in neighbors {
    @pulls.get_or_insert(labels[neighbor.node], 0.0) += neighbor.pull
  }

  var strongest = 0.0
  for _, pull in @pulls { strongest = max(strongest, pull) }

  // Every label has the weight of one that nothing pulls toward, and a neighbor's has more on top.
  // The last weight is all of the labels' first parts together.
  unpulled = (-strongest * strength_per_pull).exp()
  @weights.clear()
  for _, pull in @pulls {
    @weights.push(((pull - strongest) * strength_per_pull).exp() - unpulled)
  }

  @weights.push(F64(label_count) * unpulled)

  at = rng.weighted(@weights) else panic("the weights add up to between 1 and the number of labels")
  if at < @pulls.size { @pulls.key_at(at) } else { u32(rng.below(label_count)) }
}

// Draws for a node that has evidence or bans, with a pull for every label.
type AllLabels { pulls: List<F64>, ballot: Ballot }
  claim @pulls.size == @ballot.allowed.size

fn AllLabels.new(label_count: Count) -> AllLabels {
  AllLabels { pulls: List.filled(label_count, 0.0), ballot: Ballot.new(label_count) }
}

fn AllLabels.draw(
  edit self,
  node: Node,
  neighbors: [Neighbor],
  labels: [Label],
  edit rng: Rng,
) -> Label {
  proved require every neighbor in neighbors {
    neighbor.node < labels.size and labels[neighbor.node] < @pulls.size
  }

  claim result < @pulls.size and node.allows(result) and @pulls.size == old @pulls.size

  @pulls.fill(0.0)
  for neighbor in neighbors { @pulls[labels[neighbor.node]] += neighbor.pull }

  // Weights are relative to the likeliest label's, so that its close rivals are rounded the least.
  var best = 0
  for label in 1..@pulls.size {
    if not node.allows(best) or (node.allows(label) and lead(node, @pulls, label, best) > 0.0) {
      best = label
    }
  }

  @ballot.set(node, label => lead(node, @pulls, label, best))
  @ballot.draw(edit rng)
}

// The logarithm of how many times as likely one label is as another. The pulls are subtracted
// first, so that huge ones which cancel leave the evidence to decide.
fn lead(node: Node, pulls: [F64], label: Size, other: Size) -> F64 {
  proved require label < pulls.size and other < pulls.size

  (pulls[label] - pulls[other]) * strength_per_pull
    + (node.log_weight(label) - node.log_weight(other))
}
