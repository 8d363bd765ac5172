// Merges the patches of a labeling that are too small into their neighbors. sieve_rules.stet says
// what that promises, and these are the terms that the work is done in:
//
// - A *patch* is a largest group of nodes that agreeing links connect. Users and the rules see only
//   patches, but finding them afresh after each change would be far too slow.
// - A *region* (regions.stet) stands for a patch as the labels change. It's known by its first
//   node, and has a label, a size and the labels that are ruled out for it (ruled_out.stet).
//   Between turns the regions are just the patches. Within one, neighbors that agree may not have
//   merged yet.
// - An *exit* is a link as it's seen from one of its ends, and so from that end's region. Only
//   proofs keep exits, to show that a region is connected and that none of its links is overlooked.
// - A *border* (borders.stet) stands for some of a small region's exits to one neighbor, as a count
//   and a node of that neighbor. Each exit begins as a border of its own, and merging leaves
//   borders as they are. *Bundling* a region's borders brings them up to date, and joins those that
//   lead to the same neighbor.
//
// Small regions wait in a queue, smallest first. In its *turn*, one bundles its borders, lets them
// vote for a label, takes it and merges with each neighbor that has it. If it can't take any of
// their labels it's *stuck*, and costs nothing until it grows or a neighbor takes one that it can.
//
// A turn usually doubles a region. But one that only merges with smaller, stuck ones can have a
// turn for every label, so a turn has to do very little for each neighbor, and nothing for each
// link.

part proofs/sieve

import ./borders { Border, Votes, are_bundled, bundle, lead_to, pool }
import ./model { Model }
import ./nodes { Label }
import ./regions { Exit, Regions, region_is_within_patch }
import ./sieve_rules { cannot_spread, gives_nothing_ruled_out, is_sieved, keeps_large_patches }

pub type PatchSizeError = bad_smallest_patch(Int)

PatchSizeError is Shown {
  fn text(self) -> Text {
    match self {
      :bad_smallest_patch(size) => "smallest_patch must be at least 1, not {size}"
    }
  }
}

// A region's place in the queue. It's out of date once that region has merged with another.
data Turn { size: Size, first_node: Size }

fn comes_first(a: Turn, b: Turn) -> Bool { (a.size, a.first_node) < (b.size, b.first_node) }

// Between turns, a small region is either stuck or in the queue. Its borders and whether it's stuck
// are kept at its first node.
type Sieve {
  smallest_patch: Int,
  regions: Regions,
  queue: Heap<Turn>,
  borders: List<List<Border>>,
  is_stuck: List<Bool>,

  // These are only used within a turn.
  places: List<Size>,
  votes: Votes,
}
  claim @borders.size == @is_stuck.size == @places.size == @regions.at.size
  claim @votes.links.size == @regions.model.label_count
  claim every first, held in @borders {
    every border in held { border.leaves(first, @regions) }
  }

  claim every turn in @queue.items() {
    turn.first_node < @borders.size and 0 < turn.size < @smallest_patch
  }

// Gives the smallest patch that has fewer than `smallest_patch` nodes, and can take a neighbor's
// label, the one of those that most of its links lead to. That repeats until there's no such patch.
internal fn sieve(model: Model, labels: [Label], smallest_patch: Int) -> List<Label> {
  proved require model.permits(labels)

  claim terminates
  claim model.permits(result)
  claim is_sieved(result, model, smallest_patch)
  claim keeps_large_patches(result, labels, model, smallest_patch)
  claim gives_nothing_ruled_out(result, labels, model)

  var state = Sieve.new(Regions.of_patches(model, labels), model, smallest_patch)
  spec begun = state
  while not state.queue.is_empty() {
    spec merges = state.regions.merged.size

    decreases (labels.size - merges, state.queue.size)
    invariant state.has_only_sieved_since(begun) and state.is_between_turns()

    state.take_turn()
  }

  sieved = state.regions.labels()
  prove every link in model.links {
    cannot_spread(sieved, model, smallest_patch, link.a, link.b)
      and cannot_spread(sieved, model, smallest_patch, link.b, link.a)
  } by {
    exit_ends_up_closed(state, sieved, Exit { from: link.a, to: link.b })
    exit_ends_up_closed(state, sieved, Exit { from: link.b, to: link.a })
  }

  sieved
}

fn Sieve.new(take regions: Regions, model: Model, smallest_patch: Int) -> Sieve {
  proved require identical(regions.model, model)

  claim result.regions.is_same_as(old regions) and result.smallest_patch == smallest_patch
  claim result.is_between_turns()

  node_count = model.node_count()
  var state = Sieve {
    smallest_patch,
    regions,
    queue: Heap(),
    borders: List.filled(node_count, List<Border>()),
    is_stuck: List.filled(node_count, false),
    places: List<Size>.filled(node_count, 0),
    votes: Votes.new(model.label_count),
  }

  for at, link in model.links {
    invariant every done in model.links[..at] {
      state.has_border_for(Exit { from: done.a, to: done.b })
        and state.has_border_for(Exit { from: done.b, to: done.a })
    }

    state.add_border(Exit { from: link.a, to: link.b })
    state.add_border(Exit { from: link.b, to: link.a })
  }

  prove state.has_all_borders()
  for first in 0..node_count { state.enqueue(first) }
  state
}

fn Sieve.add_border(edit self, exit: Exit) {
  proved require exit.is_in(@regions.model)

  claim @regions.is_same_as((old self).regions) and @smallest_patch == old @smallest_patch
  claim @has_border_for(exit) and every other: Exit {
    if (old self).has_border_for(other) { @has_border_for(other) }
  }

  first = @regions.find(exit.from)
  if @regions.at[first].size < @smallest_patch and first != @regions.find(exit.to) {
    @borders[first].push(Border { node: exit.to, links: 1, exit: proof_only(exit) })
  }
}

// Gives the region that begins at this node a turn, if there is one and it's small.
fn Sieve.enqueue(edit self, first: Size) {
  proved require first < @borders.size

  claim identical(self, Sieve { ..old self, queue: @queue, is_stuck: @is_stuck })
  claim @is_stuck == (old @is_stuck).with_item_at(first, false)
  claim every other in 0..@borders.size {
    if other == first or (old self).is_tended(other) { @is_tended(other) }
  }

  size = @regions.at[first].size
  @is_stuck[first] = false
  if 0 < size < @smallest_patch { @queue.push(Turn { size, first_node: first }, comes_first) }
}

fn Sieve.take_turn(edit self) {
  proved require @is_between_turns()

  claim @regions.merged.size > (old @regions).merged.size
    or (@regions.merged == (old @regions).merged and @queue.size < max((old @queue).size, 1))
  claim @has_only_sieved_since(old self) and @is_between_turns()

  turn = @queue.pop(comes_first) else return
  first = turn.first_node
  prove every other in 0..@borders.size { other == first or @is_tended(other) }
  if @regions.at[first].size != turn.size { return }

  label = @choose_label(first) else return
  @relabel(first, label)
}

// Finds the label that a small region should take, or else marks it as stuck.
fn Sieve.choose_label(edit self, first: Size) -> Label? {
  proved require first < @borders.size and 0 < @regions.at[first].size < @smallest_patch
  proved require @has_all_borders() and @is_rightly_stuck()

  claim @regions.is_same_as((old self).regions) and @smallest_patch == old @smallest_patch
  claim identical(@queue, old @queue)
    and @is_stuck == (old @is_stuck).with_item_at(first, result is none)
  claim @has_all_borders() and @is_rightly_stuck() and are_bundled(@borders[first], first, @regions)
  claim if result is some(label) {
    label < @regions.model.label_count
      and not @regions.ruled_out.has(first, label)
      and any border in @borders[first] { @regions.at[border.node].label == label }
  }

  bundle(edit @borders[first], first, edit @regions, edit @places)
  chosen = @votes.choose(@borders[first], first, @regions)
  prove @has_all_borders()
  @is_stuck[first] = chosen is none
  chosen
}

// Gives a small region a neighbor's label, and merges it with all of those that have it.
fn Sieve.relabel(edit self, first: Size, label: Label) {
  proved require first < @borders.size and 0 < @regions.at[first].size < @smallest_patch
  proved require @has_all_borders() and @is_rightly_stuck() and not @is_stuck[first]
  proved require every other in 0..@borders.size { other == first or @is_tended(other) }
  proved require are_bundled(@borders[first], first, @regions)
  proved require label < @regions.model.label_count and not @regions.ruled_out.has(first, label)
  proved require any border in @borders[first] { @regions.at[border.node].label == label }

  claim @regions.merged.size > (old @regions).merged.size
  claim @has_only_sieved_since(old self) and @is_between_turns()

  @regions.relabel(first, label)
  agreeing = @tell_neighbors(first)
  prove @has_all_borders()

  // Each link from a stuck neighbor is a link from this region too, so that neighbor was told.
  prove every exit: Exit {
    if exit.is_in(@regions.model) and @is_stuck[@regions.first(exit.from)] { not @is_open(exit) }
  } by {
    prove if exit.is_in(@regions.model) { @has_border_for(Exit { from: exit.to, to: exit.from }) }
  }

  spec told = self
  for at, border in agreeing {
    invariant @has_only_merged_since(told) and @has_all_borders() and @is_rightly_stuck()
    invariant every other in agreeing { other.leaves(@regions.first(first), @regions) }
    invariant every other in 0..@borders.size { (at == 0 and other == first) or @is_tended(other) }
    invariant if at == 0 {
      @regions.merged == told.regions.merged
    } else {
      @regions.merged.size > told.regions.merged.size
    }

    @merge(first, border)
  }
}

// Frees the stuck neighbors that can take the region's new label, and returns its borders with
// those that have it already.
fn Sieve.tell_neighbors(edit self, first: Size) -> List<Border> {
  proved require first < @borders.size and are_bundled(@borders[first], first, @regions)

  spec taken = (old self).regions.at[first].label

  claim identical(self, Sieve { ..old self, queue: @queue, is_stuck: @is_stuck })
  claim every other in 0..@borders.size {
    (not @is_stuck[other] or (old @is_stuck)[other])
      and (@is_tended(other) or not (old self).is_tended(other))
  }

  claim every border in result {
    @borders[first].has(border) and @regions.at[border.node].label == taken
  }

  claim every border in @borders[first] {
    if @regions.at[border.node].label == taken {
      result.size > 0
    } else {
      not @is_stuck[border.node] or @regions.ruled_out.has(border.node, taken)
    }
  }

  label = @regions.at[first].label
  var agreeing = List<Border>(), freed = List<Size>()
  for at, border in @borders[first] {
    invariant every done in @borders[first][..at] {
      if @regions.at[done.node].label == label {
        agreeing.size > 0
      } else {
        not @is_stuck[done.node] or @regions.ruled_out.has(done.node, label) or freed.has(done.node)
      }
    }

    if @regions.at[border.node].label == label {
      agreeing.push(border)
    } else if @is_stuck[border.node] and not @regions.ruled_out.has(border.node, label) {
      freed.push(border.node)
    }
  }

  for at, neighbor in freed {
    invariant every done in freed[..at] { not @is_stuck[done] }

    @enqueue(neighbor)
  }

  agreeing
}

// Merges this node's region with the one across a border, which has the same label.
fn Sieve.merge(edit self, node: Size, border: Border) {
  proved require node < @borders.size and border.leaves(@regions.first(node), @regions)
  proved require @regions.region_of(node).label == @regions.region_of(border.node).label
  proved require @has_all_borders() and @is_rightly_stuck()

  spec are_apart = (old self).regions.first(node) != (old self).regions.first(border.node)

  claim @has_only_merged_since(old self) and @has_all_borders() and @is_rightly_stuck()
  claim @regions.merged.size == (old @regions).merged.size + Int(are_apart)
  claim every other: Border {
    if other.leaves((old self).regions.first(node), (old self).regions) {
      other.leaves(@regions.first(node), @regions)
    }
  }

  claim every other in 0..@borders.size {
    if (old self).is_tended(other) or (are_apart and other == (old self).regions.first(node)) {
      @is_tended(other)
    }
  }

  (low, high) = @regions.find_both(node, border.node)
  if low == high { return }
  @regions.merge(low, high, border.exit)
  pool(edit @borders, low, high)
  @enqueue(low)
}
