// Merges the patches of a labeling that are too small into their neighbors.
//
// A patch only looks at its links when it has its turn. A link that leads to a label that the patch
// forbids is then left with the patch at its other end, which hands it back if its own label
// changes. So a patch that's stuck costs nothing while it waits, however many links it has.

part proofs/sieve

import ./model { Label, Model }
import ./patches { patch_can_take, patch_size }
import ./regions {
  Exit, Regions, first_is_its_own_first, region_is_within_patch, patch_is_within_region,
}

// A region's place in the queue. It's out of date once that region has merged with another.
data Turn { size: Size, first_node: Size }

fn comes_first(a: Turn, b: Turn) -> Bool { (a.size, a.first_node) < (b.size, b.first_node) }

// Between turns, the regions are the patches. Each one's lists are at its first node.
type Sieve {
  smallest_patch: Int,
  regions: Regions,
  queue: Heap<Turn>,

  // A small region's links that may lead to a label that it can take.
  exits: List<List<Exit>>,

  // The links to a region from small ones that forbid its label.
  barred: List<List<Exit>>,
}
  claim @exits.size == @barred.size == @regions.at.size
  claim every first, held in @exits {
    every exit in held {
      exit.is_in(@regions.model) and @regions.first(exit.from) == first
    }
  }

  claim every held in @barred {
    every exit in held { exit.is_in(@regions.model) }
  }

  // Only small regions have turns, and each that has an exit is waiting for one.
  claim every turn in @queue.items() {
    turn.first_node < @exits.size and turn.size < @smallest_patch
  }
  claim every first_node, region in @regions.at {
    region.size >= @smallest_patch
      or @exits[first_node].is_empty()
      or @queue.items().has(Turn { size: region.size, first_node })
  }

// Gives the smallest patch that has fewer than `smallest_patch` nodes, and can take a neighbor's
// label, the one of those that most of its links lead to. That repeats until there's no such patch.
internal fn sieve(model: Model, labels: [Label], smallest_patch: Int) -> List<Label> {
  proved require model.permits(labels)

  claim terminates
  claim model.permits(result)
  claim is_sieved(result, model, smallest_patch)
  claim keeps_large_patches(result, labels, model, smallest_patch)
  claim gives_nothing_ruled_out(result, labels, model)

  var state = Sieve {
    smallest_patch,
    regions: Regions.new(model, labels),
    queue: Heap(),
    exits: List.filled(labels.size, List<Exit>()),
    barred: List.filled(labels.size, List<Exit>()),
  }

  for at, link in model.links {
    invariant every node, label in labels { state.regions.of(node).label == label }
    invariant every done in model.links[..at] {
      state.is_filed(Exit { from: done.a, to: done.b })
        and state.is_filed(Exit { from: done.b, to: done.a })
    }

    invariant every done in model.links[..at] {
      labels[done.a] != labels[done.b] or state.is_inside(Exit { from: done.a, to: done.b })
    }

    state.follow(Exit { from: link.a, to: link.b })
    state.follow(Exit { from: link.b, to: link.a })
  }

  spec begun = state
  prove every node in 0..labels.size {
    patch_size(model, labels, node) <= begun.regions.of(node).size
  } by {
    patch_is_within_region(begun.regions, labels, node)
  }

  while not state.queue.is_empty() {
    spec merges = state.regions.merged.size

    decreases (labels.size - merges, state.queue.size)
    invariant state.comes_from(begun)
    invariant every link in model.links {
      state.is_filed(Exit { from: link.a, to: link.b })
        and state.is_filed(Exit { from: link.b, to: link.a })
    }

    state.take_turn()
  }

  sieved = state.regions.labels()
  prove every link in model.links {
    cannot_spread(sieved, model, smallest_patch, link.a, link.b)
      and cannot_spread(sieved, model, smallest_patch, link.b, link.a)
  } by {
    filed_exit_is_closed(state, sieved, Exit { from: link.a, to: link.b })
    filed_exit_is_closed(state, sieved, Exit { from: link.b, to: link.a })
  }

  sieved
}

// Whether no small patch can take the label at the other end of any of its links.
pub spec fn is_sieved(labels: [Label], model: Model, smallest_patch: Int) -> Bool {
  labels.size == model.nodes.size and every link in model.links {
    cannot_spread(labels, model, smallest_patch, link.a, link.b)
      and cannot_spread(labels, model, smallest_patch, link.b, link.a)
  }
}

// Whether the node's patch has its neighbor's label already, isn't small, or can't take that label.
spec fn cannot_spread(
  labels: [Label],
  model: Model,
  smallest_patch: Int,
  node: Size,
  neighbor: Size,
) -> Bool {
  require node < labels.size and neighbor < labels.size

  labels[node] == labels[neighbor]
    or patch_size(model, labels, node) >= smallest_patch
    or not patch_can_take(model, labels, node, labels[neighbor])
}

// Whether each node whose patch wasn't small has the label that it had.
pub spec fn keeps_large_patches(
  labels: [Label],
  before: [Label],
  model: Model,
  smallest_patch: Int,
) -> Bool {
  labels.size == before.size and every node, label in before {
    labels[node] == label or patch_size(model, before, node) < smallest_patch
  }
}

// Whether each node has the label that it had, or else one that isn't ruled out for it.
pub spec fn gives_nothing_ruled_out(labels: [Label], before: [Label], model: Model) -> Bool {
  labels.size == before.size
    and every node, label in labels { label == before[node] or not model.rules_out(node, label) }
}

fn Sieve.take_turn(edit self) {
  claim @regions.merged.size > (old @regions).merged.size or @queue.size < max((old @queue).size, 1)
  claim @comes_from(old self)
  claim every exit: Exit {
    if (old self).is_filed(exit) { @is_filed(exit) }
  }

  turn = @queue.pop(comes_first) else return
  first = turn.first_node
  if @regions.at[first].size != turn.size { return }

  // Since its exits were filed, the region may have grown and its neighbors may have changed.
  @file_again(replace(edit @exits[first], []), first)
  exits = replace(edit @exits[first], [])
  label = commonest(@labels_beyond(exits)) else return

  @regions.relabel(first, label)
  @follow_each(exits + replace(edit @barred[first], []))
}

fn Sieve.file_again(edit self, exits: [Exit], first: Size) {
  proved require first < @exits.size and @exits[first].is_empty()
  proved require every exit in exits {
    exit.is_in(@regions.model) and @regions.first(exit.from) == first
  }

  claim @queue.size == (old @queue).size or not @exits[first].is_empty()
  claim @regions.is_same_as((old self).regions) and @smallest_patch == old @smallest_patch
  claim every exit: Exit {
    if (old self).is_filed(exit) or exits.has(exit) { @is_filed(exit) }
  }

  claim every exit in @exits[first] { @is_open(exit) }

  for exit in exits { @file(exit) }
}

fn Sieve.labels_beyond(edit self, exits: [Exit]) -> List<Label> {
  proved require every exit in exits { exit.to < @exits.size }

  claim @regions.is_same_as((old self).regions)
  claim identical(self, Sieve { ..old self, regions: @regions })
  claim result.size == exits.size
    and every at, label in result { label == @regions.of(exits[at].to).label }

  exits.map(exit => @regions.find_label(exit.to))
}

fn Sieve.follow_each(edit self, exits: [Exit]) {
  proved require every exit in exits { exit.is_in(@regions.model) }

  claim @extends(old self)
  claim every exit in exits { @has_followed(exit) }

  for exit in exits { @follow(exit) }
}

// Merges the regions at a link's ends if they agree, and otherwise keeps the link for later.
fn Sieve.follow(edit self, exit: Exit) {
  proved require exit.is_in(@regions.model)

  claim @extends(old self) and @has_followed(exit)

  if @regions.find_label(exit.from) == @regions.find_label(exit.to) {
    @merge(exit)
  } else {
    @file(exit)
  }
}

// Leaves a link with the region that it leads from, or if it's barred, the one that it leads to.
fn Sieve.file(edit self, exit: Exit) {
  proved require exit.is_in(@regions.model)

  claim @regions.is_same_as((old self).regions) and @smallest_patch == old @smallest_patch
  claim @is_filed(exit) and every other: Exit {
    if (old self).is_filed(other) { @is_filed(other) }
  }

  claim identical(@exits, old @exits) or not @exits[@regions.first(exit.from)].is_empty()
  claim @queue.size == (old @queue).size or not @exits[@regions.first(exit.from)].is_empty()
  claim every first, held in @exits {
    every other in held { (old @exits)[first].has(other) or @is_open(other) }
  }

  (own, other) = (@regions.find(exit.from), @regions.find(exit.to))
  size = @regions.at[own].size
  if own == other or size >= @smallest_patch { return }
  if not @regions.bans.has(own, @regions.at[other].label) {
    if @exits[own].is_empty() { @queue.push(Turn { size, first_node: own }, comes_first) }
    @exits[own].push(exit)
  } else {
    @barred[other].push(exit)
  }
}

fn Sieve.merge(edit self, exit: Exit) {
  proved require exit.is_in(@regions.model)
  proved require @regions.of(exit.from).label == @regions.of(exit.to).label

  claim @extends(old self) and @is_inside(exit)

  (a, b) = (@regions.find(exit.from), @regions.find(exit.to))
  if a == b { return }
  (first, other) = (min(a, b), max(a, b))
  @regions.merge(exit)
  pool(edit @exits, first, other)
  pool(edit @barred, first, other)

  size = @regions.at[first].size
  if size < @smallest_patch and not @exits[first].is_empty() {
    @queue.push(Turn { size, first_node: first }, comes_first)
  }
}

// Moves the links that are at `other` to `first`.
fn pool(edit lists: [List<Exit>], first: Size, other: Size) {
  proved require first < other < lists.size

  claim lists[other].is_empty()
  claim every exit: Exit {
    lists[first].has(exit) == ((old lists)[first].has(exit) or (old lists)[other].has(exit))
  }

  claim every at, list in lists { at == first or at == other or list == (old lists)[at] }

  // It's the shorter list that's copied, or a region that keeps growing would take quadratic time.
  if lists[first].size < lists[other].size { lists.swap(first, other) }
  shorter = replace(edit lists[other], [])
  lists[first].extend(shorter)
}

// The label that's in the list most often, or the lowest of them in a tie.
fn commonest(take labels: List<Label>) -> Label? {
  claim if result is some(label) { (old labels).has(label) } else { (old labels).is_empty() }

  labels.sort()
  labels.chunks_by(label => label).max_by(same => same.size).map(same => same[0])
}
