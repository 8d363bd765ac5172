// Finds the patches in a labeling.

import graph { UnionFind }
import ./model { Label, Model }

// A largest group of nodes that are joined by agreeing links, whether or not a sweep bonded them.
// first_node is the lowest of them.
pub data Patch { label: Label, size: Int, first_node: Size }

// Returns the largest patch first. Those of the same size are in the order of their first nodes.
internal fn find_patches(model: Model, labels: [Label]) -> List<Patch> {
  require labels.size == model.nodes.size

  var sets = UnionFind.new()
  for link in model.links {
    if link.agrees(labels) { _ = sets.union(link.a, link.b) }
  }

  var sizes = List.filled(labels.size, 0)
  for node in 0..labels.size { sizes[sets.find(node)] += 1 }

  var patches = List<Patch>()
  for node, size in sizes {
    if size > 0 {
      patches.push(Patch { label: labels[node], size, first_node: node })
    }
  }

  patches.sort_by_int(patch => -patch.size)
  patches
}
