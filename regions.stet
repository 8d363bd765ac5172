// Groups of nodes that share a label, and can merge and change it but never part. The top of
// sieve.stet says how they relate to patches, exits and borders.

part proofs/regions

import graph { UnionFind }
import ./ruled_out { RuledOut }
import ./model { Link, Model }
import ./nodes { Label }
import ./patches { agreeing_links_stay_inside, patch_can_take, patch_of, patch_size }

// A link, as it's seen from one of its ends.
internal data Exit { from: u32, to: u32 }

internal spec fn Exit.is_in(self, model: Model) -> Bool {
  @from < model.node_count() and @to < model.node_count() and any link in model.links {
    (link.a == @from and link.b == @to) or (link.b == @from and link.a == @to)
  }
}

internal data Region { label: Label, size: Size }

// Each region is kept at its first node, and the other nodes' have a size of 0.
internal type Regions {
  sets: UnionFind,
  internal readonly at: List<Region>,

  // The labels that are ruled out at any of a region's nodes, which may include its own.
  internal readonly ruled_out: RuledOut,
  internal readonly model: ProofOnly<Model>,

  // The links that regions were merged over.
  internal readonly merged: ProofOnly<List<Exit>>,
}
  claim @at.size == @model.node_count() and @at.size < 1 << 32
  claim @ruled_out.node_count == @at.size and @ruled_out.label_count == @model.label_count
  claim every exit in @merged { exit.is_in(@model) }
  claim every node in 0..@at.size { @sets.smallest_in_set(node) == first_of(@merged, node) }
  claim every first, region in @at { region.size == count_in_region(@merged, first, @at.size) }

  // Each merge leaves one region fewer, so they can't go on for ever.
  claim @at.count(region => region.size > 0) + @merged.size == @at.size

  claim every region in @at { region.label < @model.label_count }
  claim every node in 0..@at.size { @model.allows(node, @at[first_of(@merged, node)].label) }

  // A label is ruled out for a region just if it is at one of its nodes.
  claim every node in 0..@at.size {
    every label in 0..@model.label_count {
      @ruled_out.has(first_of(@merged, node), label) or not @model.rules_out(node, label)
    }
  }

  claim every first in 0..@at.size {
    every label in 0..@model.label_count {
      @at[first].size == 0 or not @ruled_out.has(first, label) or any node in 0..@at.size {
        first_of(@merged, node) == first and @model.rules_out(node, label)
      }
    }
  }

// The first node of this node's region, after merging over each of these links.
internal spec fn first_of(merged: [Exit], node: Int) -> Int {
  claim if node >= 0 { 0 <= result <= node }

  exit = merged.last() else return node
  earlier = merged[..merged.size - 1]
  own = first_of(earlier, node)
  (a, b) = (first_of(earlier, exit.from), first_of(earlier, exit.to))
  if own == a or own == b { min(a, b) } else { own }
}

internal spec fn count_in_region(merged: [Exit], first: Int, end: Int) -> Int {
  range_list(0, end).count(node => first_of(merged, node) == first)
}

internal spec fn Regions.first(self, node: Int) -> Int { first_of(@merged, node) }

// Whether these are the first nodes of a's region and of b's, the lower one first.
internal spec fn Regions.are_firsts(self, low: Int, high: Int, a: Int, b: Int) -> Bool {
  low == min(@first(a), @first(b)) and high == max(@first(a), @first(b))
}

internal spec fn Regions.region_of(self, node: Int) -> Region {
  require 0 <= node < @at.size

  @at[@first(node)]
}

internal spec fn Regions.is_same_as(self, other: Regions) -> Bool {
  identical(@at, other.at)
    and identical(@ruled_out, other.ruled_out)
    and identical(@model, other.model)
    and @merged == other.merged
}

// Each node begins as a region of its own.
fn Regions.new(model: Model, labels: [Label]) -> Regions {
  proved require model.permits(labels)

  claim identical(result.model, model) and result.merged.size == 0
  claim every node, label in labels { result.region_of(node).label == label }

  Regions {
    sets: UnionFind.new(),
    at: labels.map(label => Region { label, size: 1 }),
    ruled_out: RuledOut.of(model),
    model: proof_only(model),
    merged: proof_only([]),
  }
}

// Each patch of the labeling is a region.
internal fn Regions.of_patches(model: Model, labels: [Label]) -> Regions {
  proved require model.permits(labels)

  claim identical(result.model, model)
  claim every node, label in labels { result.region_of(node).label == label }
  claim every node in 0..labels.size {
    patch_size(model, labels, node) <= result.region_of(node).size
  }

  var regions = Regions.new(model, labels)
  for at, link in model.links {
    invariant every node, label in labels { regions.region_of(node).label == label }
    invariant every done in model.links[..at] {
      labels[done.a] != labels[done.b] or regions.first(done.a) == regions.first(done.b)
    }

    if not link.agrees(labels) { continue }
    (low, high) = regions.find_both(link.a, link.b)
    if low < high {
      regions.merge(low, high, proof_only(Exit { from: link.a, to: link.b }))
    }
  }

  prove every node in 0..labels.size {
    patch_size(model, labels, node) <= regions.region_of(node).size
  } by {
    patch_is_within_region(regions, labels, node)
  }

  regions
}

// The first node of this node's region.
internal fn Regions.find(edit self, node: Size) -> Size {
  proved require node < @at.size

  claim @is_same_as(old self) and result == @first(node)

  @sets.find(node)
}

// The first nodes of these two nodes' regions, in the order that `merge` takes them.
internal fn Regions.find_both(edit self, a: Size, b: Size) -> (Size, Size) {
  proved require a < @at.size and b < @at.size

  claim @is_same_as(old self) and @are_firsts(result.0, result.1, a, b)

  (first, other) = (@find(a), @find(b))
  (min(first, other), max(first, other))
}

internal fn Regions.labels(self) -> List<Label> {
  claim @model.permits(result)
  claim every node, label in result { label == @region_of(node).label }

  @sets.labels(@at.size).map(first => @at[first].label)
}

internal fn Regions.relabel(edit self, first: Size, label: Label) {
  proved require first < @at.size
    and label < @model.label_count
    and not @ruled_out.has(first, label)

  claim identical(@model, old @model)
    and identical(@ruled_out, old @ruled_out)
    and @merged == old @merged
  claim identical(@at, (old @at).with_item_at(first, Region { ..(old @at)[first], label }))

  @at[first].label = label
}

// Makes one region of the two with these first nodes, which have the same label and a link between
// them. It's kept at the lower node.
internal fn Regions.merge(edit self, low: Size, high: Size, exit: ProofOnly<Exit>) {
  proved require exit.is_in(@model) and @are_firsts(low, high, exit.from, exit.to)
  proved require low < high and @at[low].label == @at[high].label

  claim identical(@model, old @model) and @merged == old @merged + [exit]
  claim every node in 0..@at.size {
    @first(node) == if (old self).first(node) == high { low } else { (old self).first(node) }
  }

  claim every first, region in @at {
    first == low or first == high or identical(region, (old @at)[first])
  }

  claim @at[high].size == 0 and @at[low].size == (old @at)[low].size + (old @at)[high].size
  claim @at[low].label == (old @at)[low].label
  claim every first in 0..@at.size {
    every label in 0..@model.label_count {
      first == low or @ruled_out.has(first, label) == (old @ruled_out).has(first, label)
    }
  }

  proof merging_moves_nodes(@merged, exit)
  prove @at[low].size > 0 and @at[high].size > 0
  absorbed = replace(edit @at[high], Region { label: 0, size: 0 })
  @at[low].size += absorbed.size
  @ruled_out.add_all(low, high)
  _ = @sets.union(low, high)
  @merged = proof_only(@merged + [exit])
}
