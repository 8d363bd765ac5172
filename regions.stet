// Groups of nodes that share a label, and can merge and change it but never part.

import graph { UnionFind }
import ./model { Label, Model, Node }

// A link, as it's seen from one of its ends.
internal data Exit { from: u32, to: u32 }

// Its bans are those of all of its nodes.
internal data Region { label: Label, size: Size, bans: Node }

// Each region is kept at its first node, and the other nodes' have a size of 0.
internal type Regions { sets: UnionFind, internal readonly at: List<Region> }

// Each node begins as a region of its own.
internal fn Regions.new(model: Model, labels: [Label]) -> Regions {
  at = List.filled_by(labels.size, node => Region {
    label: labels[node],
    size: 1,
    bans: Node { allowed: model.nodes[node].allowed },
  })

  Regions { sets: UnionFind.new(), at }
}

// The first node of this node's region.
internal fn Regions.find(edit self, node: Size) -> Size { @sets.find(node) }

internal fn Regions.find_label(edit self, node: Size) -> Label { @at[@find(node)].label }

internal fn Regions.labels(self) -> List<Label> {
  @sets.labels(@at.size).map(first => @at[first].label)
}

internal fn Regions.relabel(edit self, first: Size, label: Label) { @at[first].label = label }

// Makes one region of the two at the ends of a link.
internal fn Regions.merge(edit self, exit: Exit) {
  (a, b) = (@sets.find(exit.from), @sets.find(exit.to))
  absorbed = replace(edit @at[max(a, b)], Region { label: 0, size: 0, bans: Node {} })
  edit region = @at[min(a, b)]
  region.size += absorbed.size
  add_bans(edit region.bans, absorbed.bans)
  _ = @sets.union(a, b)
}

fn add_bans(edit bans: Node, take more: Node) {
  if bans.allowed.size < more.allowed.size { swap(edit bans, edit more) }
  for label, is_allowed in more.allowed {
    if not is_allowed { bans.allowed[label] = false }
  }
}
