// Merges the patches of a labeling that are too small into their neighbors.
//
// A patch only looks at its neighbors when it has its turn. If it can't take any of their labels
// it's stuck, and costs nothing until it grows or a neighbor takes a label that it can take too.
//
// A turn usually doubles a patch. But one that only merges with smaller, stuck ones can have a turn
// for every label, so a turn has to do very little for each neighbor, and nothing for each link.

part proofs/sieve

import ./borders { Border, Votes, bundle, pool }
import ./model { Label, Model }
import ./patches { patch_can_take, patch_size }
import ./regions {
  Exit, Regions, first_is_its_own_first, region_is_within_patch, patch_is_within_region,
}

// A region's place in the queue. It's out of date once that region has merged with another.
data Turn { size: Size, first_node: Size }

fn comes_first(a: Turn, b: Turn) -> Bool { (a.size, a.first_node) < (b.size, b.first_node) }

// Between turns, the regions are the patches. A small one is either stuck or in the queue, and its
// borders and whether it's stuck are kept at its first node.
type Sieve {
  smallest_patch: Int,
  regions: Regions,
  queue: Heap<Turn>,
  borders: List<List<Border>>,
  is_stuck: List<Bool>,

  // These are only used within a turn.
  places: List<Size>,
  votes: Votes,
}

// Gives the smallest patch that has fewer than `smallest_patch` nodes, and can take a neighbor's
// label, the one of those that most of its links lead to. That repeats until there's no such patch.
internal fn sieve(model: Model, labels: [Label], smallest_patch: Int) -> List<Label> {
  proved require model.permits(labels)

  claim terminates
  claim model.permits(result)
  claim is_sieved(result, model, smallest_patch)
  claim keeps_large_patches(result, labels, model, smallest_patch)
  claim gives_nothing_ruled_out(result, labels, model)

  var state = Sieve.new(Regions.of_patches(model, labels), model, smallest_patch)
  while not state.queue.is_empty() { state.take_turn() }
  state.regions.labels()
}

// Whether no small patch can take the label at the other end of any of its links.
pub spec fn is_sieved(labels: [Label], model: Model, smallest_patch: Int) -> Bool {
  labels.size == model.nodes.size and every link in model.links {
    cannot_spread(labels, model, smallest_patch, link.a, link.b)
      and cannot_spread(labels, model, smallest_patch, link.b, link.a)
  }
}

// Whether the node's patch has its neighbor's label already, isn't small, or can't take that label.
spec fn cannot_spread(
  labels: [Label],
  model: Model,
  smallest_patch: Int,
  node: Size,
  neighbor: Size,
) -> Bool {
  require node < labels.size and neighbor < labels.size

  labels[node] == labels[neighbor]
    or patch_size(model, labels, node) >= smallest_patch
    or not patch_can_take(model, labels, node, labels[neighbor])
}

// Whether each node whose patch wasn't small has the label that it had.
pub spec fn keeps_large_patches(
  labels: [Label],
  before: [Label],
  model: Model,
  smallest_patch: Int,
) -> Bool {
  labels.size == before.size and every node, label in before {
    labels[node] == label or patch_size(model, before, node) < smallest_patch
  }
}

// Whether each node has the label that it had, or else one that isn't ruled out for it.
pub spec fn gives_nothing_ruled_out(labels: [Label], before: [Label], model: Model) -> Bool {
  labels.size == before.size
    and every node, label in labels { label == before[node] or not model.rules_out(node, label) }
}

fn Sieve.new(take regions: Regions, model: Model, smallest_patch: Int) -> Sieve {
  node_count = model.nodes.size
  var state = Sieve {
    smallest_patch,
    regions,
    queue: Heap(),
    borders: List.filled(node_count, List<Border>()),
    is_stuck: List.filled(node_count, false),
    places: List<Size>.filled(node_count, 0),
    votes: Votes.new(model.label_count),
  }

  for link in model.links {
    state.add_border(Exit { from: link.a, to: link.b })
    state.add_border(Exit { from: link.b, to: link.a })
  }

  for first in 0..node_count { state.enqueue(first) }
  state
}

fn Sieve.add_border(edit self, exit: Exit) {
  first = @regions.find(exit.from)
  if @regions.at[first].size < @smallest_patch and first != @regions.find(exit.to) {
    @borders[first].push(Border { node: exit.to, links: 1, exit: proof_only(exit) })
  }
}

// Gives the region that begins at this node a turn, if there is one and it's small.
fn Sieve.enqueue(edit self, first: Size) {
  size = @regions.at[first].size
  @is_stuck[first] = false
  if 0 < size < @smallest_patch { @queue.push(Turn { size, first_node: first }, comes_first) }
}

fn Sieve.take_turn(edit self) {
  turn = @queue.pop(comes_first) else return
  first = turn.first_node
  if @regions.at[first].size != turn.size { return }

  bundle(edit @borders[first], first, edit @regions, edit @places)
  chosen = @votes.choose(@borders[first], first, @regions)
  @is_stuck[first] = chosen is none
  label = chosen else return

  @regions.relabel(first, label)
  for border in @tell_neighbors(first) { @merge(first, border) }
}

// Frees the stuck neighbors that can take the region's new label, and returns the borders with
// those that have it already.
fn Sieve.tell_neighbors(edit self, first: Size) -> List<Border> {
  label = @regions.at[first].label
  var agreeing = List<Border>(), freed = List<Size>()
  for border in @borders[first] {
    if @regions.at[border.node].label == label {
      agreeing.push(border)
    } else if @is_stuck[border.node] and not @regions.bans.has(border.node, label) {
      freed.push(border.node)
    }
  }

  for neighbor in freed { @enqueue(neighbor) }
  agreeing
}

// Merges this node's region with the one across a border, which has the same label.
fn Sieve.merge(edit self, node: Size, border: Border) {
  (a, b) = (@regions.find(node), @regions.find(border.node))
  if a == b { return }
  @regions.merge(a, b, border.exit)
  pool(edit @borders, min(a, b), max(a, b))
  @enqueue(min(a, b))
}
