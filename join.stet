// Makes clusters that are as large as pins and bans let them be, for a chain to start from.

import graph { UnionFind }
import random { Rng }
import ./model { Model, Node }
import ./sweep { are_roots }

// Bonds each link, strongest first, unless that would leave a cluster with no label that all of its
// nodes allow. It returns the lowest node of each node's cluster.
internal fn join(model: Model, edit rng: Rng) -> List<Size> {
  claim are_roots(result) and result.size == model.nodes.size

  // Every cluster has a label to draw.
  claim every root in result {
    any label in 0..model.label_count {
      every node in 0..result.size { result[node] != root or model.allows(node, label) }
    }
  }

  // Without the shuffle, the first pin on a grid would take nearly all of it.
  var links = model.links
  rng.shuffle(edit links)
  links.sort_by(link => -link.bond_chance)

  // A cluster's bans are kept at its root.
  var sets = UnionFind.new(), bans = model.nodes.map(node => Node { allowed: node.allowed })
  for link in links {
    invariant every cluster in bans {
      any label in 0..model.label_count { cluster.allows(label) }
    }

    invariant every node in 0..bans.size {
      every label in 0..model.label_count {
        if bans[sets.smallest_in_set(node)].allows(label) { model.allows(node, label) }
      }
    }

    (a, b) = (sets.find(link.a), sets.find(link.b))
    (root, other) = (min(a, b), max(a, b))
    if root == other { continue }
    if bans[root].allowed.is_empty() {
      bans.swap(root, other)
    } else if not bans[other].allowed.is_empty() {
      allowed =
        List.filled_by(model.label_count, at => bans[root].allows(at) and bans[other].allows(at))
      if not allowed.has(true) { continue }
      bans[root].allowed = allowed
    }

    _ = sets.union(root, other)
  }

  sets.labels(model.nodes.size)
}
