// The two halves of a Swendsen-Wang sweep: bonding neighbors that agree, and then giving each
// cluster of bonded nodes one label.

import graph { UnionFind }
import random { Rng }
import ./model { Link, Model }
import ./nodes { Count, Label, Node }

// roots has the lowest node of each node's cluster, and loose has the links that weren't bonded.
internal data Clusters { roots: List<Size>, loose: List<Link>, bonded: ProofOnly<List<Link>> }

internal fn bond(model: Model, labels: [Label], edit rng: Rng) -> Clusters {
  require labels.size == model.node_count()

  claim are_roots(result.roots) and result.roots.size == labels.size
  claim is_permutation(model.links, result.loose + result.bonded)
  claim every link in result.bonded {
    link.agrees(labels) and result.roots[link.a] == result.roots[link.b]
  }

  var sets = UnionFind.new(), loose = List<Link>()
  spec var bonded = List<Link>()
  for at, link in model.links {
    // Each link so far is either loose or bonded.
    invariant is_permutation(model.links[..at], loose + bonded)

    // Later unions never part the ends of a bond, which is why they're relabeled together.
    invariant every done in bonded {
      done.a < labels.size
        and done.b < labels.size
        and done.agrees(labels)
        and sets.smallest_in_set(done.a) == sets.smallest_in_set(done.b)
    }

    if link.agrees(labels) and rng.chance(link.bond_chance) {
      _ = sets.union(link.a, link.b)
      spec bonded = bonded + [link]
    } else {
      loose.push(link)
    }
  }

  Clusters { roots: sets.labels(labels.size), loose, bonded: proof_only(bonded) }
}

internal spec fn are_roots(roots: [Size]) -> Bool {
  every node, root in roots { root <= node and roots[root] == root }
}

// Draws a label for each cluster, and returns each node's.
internal fn relabel(model: Model, roots: [Size], edit rng: Rng) -> List<Label> {
  proved require roots.size == model.node_count() and are_roots(roots)

  claim model.permits(result)
  claim every node, root in roots { result[node] == result[root] }

  members = Members.of(model.nodes(), roots)
  var ballot = Ballot.new(0), labels = List<Label>()
  labels.reserve(roots.size)
  for node, root in roots {
    invariant labels.size == node
    invariant ballot.allowed.is_empty() or ballot.allowed.size == model.label_count
    invariant every other in 0..roots.size {
      if roots[other] < node { model.allows(other, labels[roots[other]]) }
    }

    label = if root < node {
      labels[root]
    } else if members.first[root] == roots.size {
      u32(rng.below(model.label_count))
    } else {
      // It has room for every label, which a model with no evidence or bans needn't pay for.
      if ballot.allowed.is_empty() { ballot = Ballot.new(model.label_count) }
      ballot.gather(model.nodes(), members, root, proof_only(roots))
      ballot.draw(edit rng)
    }

    labels.push(label)
  }

  labels
}

// For each cluster, a linked list of its nodes that have evidence or forbid a label. `first` is
// indexed by the cluster's root, and a list ends with the number of nodes.
data Members { first: List<u32>, next: List<u32> }

fn Members.of(nodes: [Node], roots: [Size]) -> Members {
  proved require roots.size == nodes.size < 1 << 32 and are_roots(roots)

  claim result.are_of(nodes, roots)

  end = u32(nodes.size)
  var first = List.filled(nodes.size, end), next = List.filled(nodes.size, end)
  for node in reverse 0..nodes.size {
    // Each list begins with its first member from this node on.
    invariant every root, head in first { is_next_member(head, node, root, nodes, roots) }

    if not nodes[node].is_indifferent() {
      next[node] = first[roots[node]]
      first[roots[node]] = u32(node)
    }
  }

  Members { first, next }
}

spec fn Members.are_of(self, nodes: [Node], roots: [Size]) -> Bool {
  @first.size == nodes.size
    and @next.size == nodes.size
    and roots.size == nodes.size
    and (every root, first in @first { is_next_member(first, 0, root, nodes, roots) })
    and every node, next in @next {
      nodes[node].is_indifferent() or is_next_member(next, node + 1, roots[node], nodes, roots)
    }
}

// Whether `member` is the first node from `start` on that belongs in this root's list, or is the
// end if there's none.
spec fn is_next_member(member: Int, start: Int, root: Int, nodes: [Node], roots: [Size]) -> Bool {
  0 <= start <= member <= nodes.size == roots.size
    and (member == nodes.size or (roots[member] == root and not nodes[member].is_indifferent()))
    and every node in start..member { roots[node] != root or nodes[node].is_indifferent() }
}

// Gathers what the nodes of one cluster say about each label. It's reused from one cluster to the
// next, since most clusters are tiny and allocating would take longer than the draw.
internal type Ballot {
  internal readonly allowed: List<Bool>,
  log_weights: List<F64>,
  choices: List<Label> = [],
  weights: List<F64> = [],
}
  claim @allowed.size == @log_weights.size < 1 << 32

internal fn Ballot.new(label_count: Count) -> Ballot {
  Ballot { allowed: List.filled(label_count, true), log_weights: List.filled(label_count, 0.0) }
}

// Replaces what the ballot holds with what this root's cluster says.
fn Ballot.gather(edit self, nodes: [Node], members: Members, root: Size, roots: ProofOnly<[Size]>) {
  proved require members.are_of(nodes, roots) and root < nodes.size
  proved require every node in nodes { node.fits(@allowed.size) }

  claim terminates
  claim @allowed.size == old @allowed.size
  claim every label, is_allowed in @allowed {
    is_allowed == every node in 0..nodes.size { roots[node] != root or nodes[node].allows(label) }
  }

  @allowed.fill(true)
  @log_weights.fill(0.0)
  var member: Size = members.first[root]
  while member < nodes.size {
    decreases nodes.size - member
    invariant member == nodes.size
      or (member < nodes.size and roots[member] == root and not nodes[member].is_indifferent())

    // The list only skips nodes that allow everything, so no ban in the cluster is missed.
    invariant every label, is_allowed in @allowed {
      is_allowed == every node in 0..member { roots[node] != root or nodes[node].allows(label) }
    }

    @add(nodes[member])
    member = members.next[member]
  }
}

fn Ballot.add(edit self, node: Node) {
  proved require node.fits(@allowed.size)

  claim @allowed.size == old @allowed.size
  claim every label, is_allowed in @allowed {
    is_allowed == ((old @allowed)[label] and node.allows(label))
  }

  for label, is_allowed in node.bans.allowed { @allowed[label] = @allowed[label] & is_allowed }
  for label, log_weight in node.log_weights { @log_weights[label] += log_weight }
}

// Replaces what the ballot holds with one node's bans, and these log weights.
internal fn Ballot.set(edit self, node: Node, log_weight: pure fn(Size) -> F64) {
  claim @allowed.size == old @allowed.size
  claim every label, is_allowed in @allowed { is_allowed == node.allows(label) }

  for label in 0..@allowed.size {
    @allowed[label] = node.allows(label)
    @log_weights[label] = log_weight(label)
  }
}

// Draws one of the labels that all the nodes allow, in proportion to the product of their weights.
// With two callers it isn't inlined unless it says so, which costs a plain sweep about 2%.
internal inline fn Ballot.draw(edit self, edit rng: Rng) -> Label {
  claim result < @allowed.size and @allowed[result] and @allowed == old @allowed

  var largest = -F64.infinity()
  @choices.clear()
  for label, is_allowed in @allowed {
    if is_allowed {
      @choices.push(u32(label))
      largest = max(largest, @log_weights[label])
    }
  }

  // The weights are relative to the largest, or a large cluster's would all round to 0.
  @weights.clear()
  for label in @choices { @weights.push((@log_weights[label] - largest).exp()) }
  at = rng.weighted(@weights) else panic("nodes are only bonded if they allow some label in common")
  @choices[at]
}
