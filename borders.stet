// The links from one region to its neighbors, counted up so that each neighbor is visited once.

import ./model { Count, Label }
import ./regions { Exit, Regions }

// Some links that all lead to the region that has this node. `exit` is one of them.
internal data Border { node: u32, links: u32, exit: ProofOnly<Exit> }

// Drops the borders that now lead back into the region, and makes one of those that lead to the
// same neighbor. Each is then at that neighbor's first node.
//
// `places` says where each neighbor's border was last put. It's checked before it's trusted, so it
// needn't be cleared between regions.
internal fn bundle(
  edit borders: List<Border>,
  first: Size,
  edit regions: Regions,
  edit places: [Size],
) {
  var kept = 0
  for at in 0..borders.size {
    node = regions.find(borders[at].node)
    if node == first { continue }

    place = places[node]
    if place < kept
        and borders[place].node == node
        and borders[place].links.checked_add(borders[at].links) is some(links) {
      borders[place].links = links
    } else {
      places[node] = kept
      borders[kept] = Border { ..borders[at], node: u32(node) }
      kept += 1
    }
  }

  borders.truncate(kept)
}

// Counts a region's links to each label. It's reused, since there may be far more labels than any
// region has neighbors.
internal type Votes { links: List<Int> }

internal fn Votes.new(label_count: Count) -> Votes { Votes { links: List.filled(label_count, 0) } }

// Of the labels that the region can take, the one that most of its links lead to, or the lowest of
// them in a tie. Its borders have just been bundled.
internal fn Votes.choose(edit self, borders: [Border], first: Size, regions: Regions) -> Label? {
  var nearby = List<Label>()
  for border in borders {
    label = regions.at[border.node].label
    if @links[label] == 0 { nearby.push(label) }
    @links[label] = @links[label].checked_add(border.links) else panic("no model has 2^63 links")
  }

  choices = nearby.filter(label => not regions.bans.has(first, label))
  chosen = choices.min_by(label => (-@links[label], label))
  for label in nearby { @links[label] = 0 }
  chosen
}

// Moves the borders that are at `other` to `first`.
internal fn pool(edit lists: [List<Border>], first: Size, other: Size) {
  proved require first < other < lists.size

  // It's the shorter list that's copied, or a region that keeps growing would take quadratic time.
  if lists[first].size < lists[other].size { lists.swap(first, other) }
  shorter = replace(edit lists[other], [])
  lists[first].extend(shorter)
}
