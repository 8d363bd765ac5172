// How merging changes regions, and how they lie in the patches of a labeling.

part of regions

proof fn first_is_its_own_first(merged: [Exit], node: Int) {
  claim first_of(merged, first_of(merged, node)) == first_of(merged, node)
}

proof fn merging_moves_nodes(merged: [Exit], exit: Exit) {
  spec a = first_of(merged, exit.from)
  spec b = first_of(merged, exit.to)

  claim first_of(merged, a) == a and first_of(merged, b) == b
  claim every node: Int {
    first_of(merged + [exit], node)
      == if first_of(merged, node) == max(a, b) { min(a, b) } else { first_of(merged, node) }
  }

  first_is_its_own_first(merged, exit.from)
}

// Each region was merged over links, so it's all in one patch of the regions' labels.
internal proof fn region_is_within_patch(regions: Regions, labels: [Label], node: Size) {
  require node < labels.size == regions.at.size
  require every other, label in labels { label == regions.region_of(other).label }

  spec links = regions.model.links

  claim regions.region_of(node).size <= patch_size(regions.model, labels, node)
  claim every label in 0..regions.model.label_count {
    if patch_can_take(regions.model, labels, node, label) {
      not regions.ruled_out.has(regions.first(node), label)
    }
  }

  prove regions.region_of(node).size > 0
  merged_links_are_inside(regions.merged)
  agreeing_links_stay_inside(links, labels)

  prove every other in 0..labels.size {
    patch_of(links, labels, regions.first(other)) == patch_of(links, labels, other)
  } by {
    first_is_in_same_patch(regions.merged, links, labels, other)
  }
}

// If no agreeing link leads out of a region, each patch is all in one region.
proof fn patch_is_within_region(regions: Regions, labels: [Label], node: Size) {
  spec links = regions.model.links

  require node < labels.size == regions.at.size
  require every link in links {
    labels[link.a] != labels[link.b] or regions.first(link.a) == regions.first(link.b)
  }

  claim patch_size(regions.model, labels, node) <= regions.region_of(node).size

  prove every other in 0..labels.size {
    regions.first(patch_of(links, labels, other)) == regions.first(other)
  } by {
    first_is_in_same_region(regions.merged, links, labels, other)
  }
}

proof fn merged_links_are_inside(merged: [Exit]) {
  claim every exit in merged { first_of(merged, exit.from) == first_of(merged, exit.to) }
}

proof fn first_is_in_same_patch(merged: [Exit], links: [Link], labels: [Label], node: Int) {
  require every exit in merged {
    patch_of(links, labels, exit.from) == patch_of(links, labels, exit.to)
  }

  claim patch_of(links, labels, first_of(merged, node)) == patch_of(links, labels, node)
}

proof fn first_is_in_same_region(merged: [Exit], links: [Link], labels: [Label], node: Int) {
  require every link in links {
    if labels.get(link.a) == labels.get(link.b) {
      first_of(merged, link.a) == first_of(merged, link.b)
    }
  }

  claim first_of(merged, patch_of(links, labels, node)) == first_of(merged, node)
}
