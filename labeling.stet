// A whole labeling as users get it, be it a draw or a map whose small patches were cleared.

import ./model { Model }
import ./nodes { Label }
import ./patches { Patch, are_patches_of, find_patches }

// A label for each node, as in one draw. Its patches are in order of size, largest first.
pub data Labeling { labels: List<Label>, agreeing_links: Int, patches: List<Patch> }

// The caller counts the agreeing links, since a chain already has its count.
internal fn Labeling.of(model: Model, take labels: List<Label>, agreeing_links: Int) -> Labeling {
  proved require model.permits(labels) and agreeing_links == model.fresh_count(labels)

  claim result.labels == old labels and result.is_of(model)

  Labeling { patches: find_patches(model, labels), labels, agreeing_links }
}

pub spec fn Labeling.is_of(self, model: Model) -> Bool {
  model.permits(@labels)
    and @agreeing_links == model.fresh_count(@labels)
    and are_patches_of(@patches, model, @labels)
}
