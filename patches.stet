// Finds the patches in a labeling.

import graph { UnionFind }
import ./model { Link, Model }
import ./nodes { Label }

// A largest group of nodes that are joined by agreeing links, whether or not a sweep bonded them.
// first_node is the lowest of them.
pub data Patch { label: Label, size: Int, first_node: Size }

// Returns the largest patch first. Those of the same size are in the order of their first nodes.
internal fn find_patches(model: Model, labels: [Label]) -> List<Patch> {
  require labels.size == model.node_count()

  claim are_patches_of(result, model, labels)

  sizes = patch_sizes(model, labels)
  var patches = List<Patch>()
  for node, size in sizes {
    invariant patches.sum(patch => patch.size) == sizes[..node].sum()
    invariant every patch in patches { patch.first_node < node and patch.is_of(model, labels) }
    invariant every first in 0..node {
      sizes[first] == 0 or any patch in patches { patch.first_node == first }
    }

    invariant every later in 0..patches.size {
      every earlier in 0..later { patches[earlier].first_node < patches[later].first_node }
    }

    if size > 0 {
      patches.push(Patch { label: labels[node], size, first_node: node })
    }
  }

  spec unsorted = patches
  prove every node in 0..labels.size {
    any patch in unsorted { patch.first_node == patch_of(model.links, labels, node) }
  } by {
    first_node_stands_for_its_patch(model.links, labels, node)
    prove count_in_patch(model.links, labels, patch_of(model.links, labels, node), labels.size) > 0
  }

  patches.sort_by_int(patch => -patch.size)

  patches
}

// For each node, the size of the patch that it's the first node of, or else 0.
fn patch_sizes(model: Model, labels: [Label]) -> List<Int> {
  require labels.size == model.node_count()

  claim result.size == labels.size and result.sum() == labels.size
  claim every first, size in result {
    size == count_in_patch(model.links, labels, first, labels.size)
  }

  var sets = UnionFind.new()
  for at, link in model.links {
    invariant every node: Int {
      sets.smallest_in_set(node) == patch_of(model.links[..at], labels, node)
    }

    if link.agrees(labels) { _ = sets.union(link.a, link.b) }
  }

  var sizes = List.filled(labels.size, 0)
  for node in 0..labels.size {
    invariant every other: Int {
      sets.smallest_in_set(other) == patch_of(model.links, labels, other)
    }

    sizes[sets.find(node)] += 1
  }

  sizes
}

// Whether these are all of the labeling's patches, once each and largest first.
pub spec fn are_patches_of(patches: [Patch], model: Model, labels: [Label]) -> Bool {
  patches.sum(patch => patch.size) == labels.size
    and (every patch in patches { patch.is_of(model, labels) })
    and (every node in 0..labels.size {
      any patch in patches { patch.first_node == patch_of(model.links, labels, node) }
    })
    and every at in 1..patches.size { patches[at - 1].comes_before(patches[at]) }
}

pub spec fn Patch.is_of(self, model: Model, labels: [Label]) -> Bool {
  labels.get(@first_node) == @label
    and @size > 0
    and @size == count_in_patch(model.links, labels, @first_node, labels.size)
}

pub spec fn Patch.comes_before(self, other: Patch) -> Bool {
  @size > other.size or (@size == other.size and @first_node < other.first_node)
}

// The size of this node's patch.
pub spec fn patch_size(model: Model, labels: [Label], node: Int) -> Int {
  count_in_patch(model.links, labels, patch_of(model.links, labels, node), labels.size)
}

// Whether no node of this node's patch rules the label out.
pub spec fn patch_can_take(model: Model, labels: [Label], node: Int, label: Int) -> Bool {
  every other in 0..labels.size {
    patch_of(model.links, labels, other) != patch_of(model.links, labels, node)
      or not model.rules_out(other, label)
  }
}

// How many of the nodes below `end` are in the patch that has this first node.
internal spec fn count_in_patch(links: [Link], labels: [Label], first_node: Int, end: Int) -> Int {
  range_list(0, end).count(node => patch_of(links, labels, node) == first_node)
}

// The first node of this node's patch. Each node begins alone, and each agreeing link merges the
// patches at its ends. The lemmas below show that this is what a patch should be.
internal spec fn patch_of(links: [Link], labels: [Label], node: Int) -> Int {
  link = links.last() else return node
  earlier = links[..links.size - 1]
  own = patch_of(earlier, labels, node)
  a = patch_of(earlier, labels, link.a)
  b = patch_of(earlier, labels, link.b)
  if labels.get(link.a) == labels.get(link.b) and (own == a or own == b) { min(a, b) } else { own }
}

// A patch has one label, and its first node is its lowest.
internal proof fn first_node_stands_for_its_patch(links: [Link], labels: [Label], node: Size) {
  spec first = patch_of(links, labels, node)

  claim 0 <= first <= node and patch_of(links, labels, first) == first
  claim labels.get(first) == labels.get(node)
}

// A patch is as large as it can be: no agreeing link leads out of it.
internal proof fn agreeing_links_stay_inside(links: [Link], labels: [Label]) {
  claim every link in links {
    if labels.get(link.a) == labels.get(link.b) {
      patch_of(links, labels, link.a) == patch_of(links, labels, link.b)
    }
  }
}

// A patch is in one piece: however the nodes are divided into sides that no agreeing link crosses,
// each is on the same side as its patch's first node.
internal proof fn patches_are_connected(links: [Link], labels: [Label], sides: [Bool], node: Size) {
  require every link in links {
    if labels.get(link.a) == labels.get(link.b) { sides.get(link.a) == sides.get(link.b) }
  }

  claim sides.get(patch_of(links, labels, node)) == sides.get(node)
}
