// What users can rely on when small patches are cleared. These speak only of labels and their
// patches, and not of how sieve.stet does the work.

import ./model { Model }
import ./nodes { Label }
import ./patches { patch_can_take, patch_size }

// Whether no small patch can take the label at the other end of any of its links.
pub spec fn is_sieved(labels: [Label], model: Model, smallest_patch: Int) -> Bool {
  labels.size == model.node_count() and every link in model.links {
    cannot_spread(labels, model, smallest_patch, link.a, link.b)
      and cannot_spread(labels, model, smallest_patch, link.b, link.a)
  }
}

// Whether the node's patch has its neighbor's label already, isn't small, or can't take that label.
internal spec fn cannot_spread(
  labels: [Label],
  model: Model,
  smallest_patch: Int,
  node: Size,
  neighbor: Size,
) -> Bool {
  require node < labels.size and neighbor < labels.size

  labels[node] == labels[neighbor]
    or patch_size(model, labels, node) >= smallest_patch
    or not patch_can_take(model, labels, node, labels[neighbor])
}

// Whether each node whose patch wasn't small has the label that it had.
pub spec fn keeps_large_patches(
  labels: [Label],
  before: [Label],
  model: Model,
  smallest_patch: Int,
) -> Bool {
  labels.size == before.size and every node, label in before {
    labels[node] == label or patch_size(model, before, node) < smallest_patch
  }
}

// Whether each node has the label that it had, or else one that isn't ruled out for it.
pub spec fn gives_nothing_ruled_out(labels: [Label], before: [Label], model: Model) -> Bool {
  labels.size == before.size
    and every node, label in labels { label == before[node] or not model.rules_out(node, label) }
}
