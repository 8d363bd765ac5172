// The links from one region to its neighbors, counted up so that each neighbor is visited once. The
// top of sieve.stet says how they relate to regions and exits.

import ./nodes { Count, Label }
import ./regions { Exit, Regions }

// Some links that all lead to the region that has this node. `exit` is one of them. The node
// needn't be that region's first, so code that reads the region there has to require `are_bundled`.
internal data Border { node: u32, links: u32, exit: ProofOnly<Exit> }

// Whether it's a border of the region with this first node.
internal spec fn Border.leaves(self, first: Int, regions: Regions) -> Bool {
  @exit.is_in(regions.model)
    and @node < regions.at.size
    and regions.first(@exit.from) == first
    and regions.first(@exit.to) == regions.first(@node)
}

// Whether one of the borders leads to this node's region.
internal spec fn lead_to(borders: [Border], node: Int, regions: Regions) -> Bool {
  any border in borders { regions.first(border.node) == regions.first(node) }
}

// Whether each border is at the first node of a region other than this one.
internal spec fn are_bundled(borders: [Border], first: Int, regions: Regions) -> Bool {
  every border in borders {
    border.node < regions.at.size
      and border.node != first
      and regions.first(border.node) == border.node
  }
}

// Drops the borders that now lead back into the region, and joins those that lead to the same
// neighbor, as far as their counts fit. Each is then at that neighbor's first node.
//
// `places` says where each neighbor's border was last put. It's checked before it's trusted, so it
// needn't be cleared between regions.
internal fn bundle(
  edit borders: List<Border>,
  first: Size,
  edit regions: Regions,
  edit places: [Size],
) {
  proved require places.size == regions.at.size
  proved require every border in borders { border.leaves(first, regions) }

  claim regions.is_same_as(old regions) and are_bundled(borders, first, regions)
  claim every border in borders { border.leaves(first, regions) }

  // No neighbor is lost.
  claim every before in old borders {
    regions.first(before.node) == first or lead_to(borders, before.node, regions)
  }

  var kept = 0
  for at in 0..borders.size {
    invariant 0 <= kept <= at
      and borders.size == (old borders).size
      and regions.is_same_as(old regions)
    invariant every later in at..borders.size { identical(borders[later], (old borders)[later]) }
    invariant every done in 0..kept {
      borders[done].leaves(first, regions)
        and borders[done].node != first
        and regions.first(borders[done].node) == borders[done].node
    }

    invariant every done in 0..at {
      regions.first((old borders)[done].node) == first or any place in 0..kept {
        borders[place].node == regions.first((old borders)[done].node)
      }
    }

    node = regions.find(borders[at].node)
    if node == first { continue }

    place = places[node]
    if place < kept
        and borders[place].node == node
        and borders[place].links.checked_add(borders[at].links) is some(links) {
      borders[place].links = links
    } else {
      places[node] = kept
      borders[kept] = Border { ..borders[at], node: u32(node) }
      kept += 1
    }
  }

  borders.truncate(kept)
}

// Counts a region's links to each label. It's reused, since there may be far more labels than any
// region has neighbors.
internal type Votes { internal readonly links: List<Int> }
  claim every count in @links { count == 0 }

internal fn Votes.new(label_count: Count) -> Votes { Votes { links: List.filled(label_count, 0) } }

// Of the labels that the region can take, the one that most of its links lead to, or the lowest of
// them in a tie.
internal fn Votes.choose(edit self, borders: [Border], first: Size, regions: Regions) -> Label? {
  proved require first < regions.at.size and @links.size == regions.model.label_count
  proved require are_bundled(borders, first, regions)

  claim @links.size == (old @links).size
  claim if result is some(label) {
    label < @links.size
      and not regions.ruled_out.has(first, label)
      and any border in borders { regions.region_of(border.node).label == label }
  } else {
    every border in borders {
      regions.ruled_out.has(first, regions.region_of(border.node).label)
    }
  }

  var nearby = List<Label>()
  for at, border in borders {
    invariant every label, count in @links { count == 0 or (count > 0 and nearby.has(u32(label))) }
    invariant every done in borders[..at] { nearby.has(regions.at[done.node].label) }
    invariant every label in nearby {
      label < @links.size and any other in borders { regions.at[other.node].label == label }
    }

    label = regions.at[border.node].label
    if @links[label] == 0 { nearby.push(label) }
    @links[label] = @links[label].checked_add(border.links) else panic("no model has 2^63 links")
  }

  choices = nearby.filter(label => not regions.ruled_out.has(first, label))
  chosen = choices.min_by(label => (-@links[label], label))
  for label in nearby { @links[label] = 0 }
  chosen
}

// Moves the borders that are at `other` to `first`.
internal fn pool(edit lists: [List<Border>], first: Size, other: Size) {
  proved require first < other < lists.size

  claim lists[other].is_empty()
  claim every border in lists[first] {
    (old lists)[first].has(border) or (old lists)[other].has(border)
  }

  claim every border in (old lists)[first] + (old lists)[other] { lists[first].has(border) }
  claim every at, list in lists {
    at == first or at == other or identical(list, (old lists)[at])
  }

  // It's the shorter list that's copied, or a region that keeps growing would take quadratic time.
  if lists[first].size < lists[other].size { lists.swap(first, other) }
  shorter = replace(edit lists[other], [])
  lists[first].extend(shorter)
}
