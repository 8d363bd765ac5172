// Merges the patches of a labeling that are too small into their neighbors.
//
// A patch only looks at its links when it has its turn. A link that leads to a label that the patch
// forbids is then left with the patch at its other end, which hands it back if its own label
// changes. So a patch that's stuck costs nothing while it waits, however many links it has.

import ./model { Label, Model }
import ./regions { Exit, Regions }

// A region's place in the queue. It's out of date once that region has merged with another.
data Turn { size: Size, first_node: Size }

fn comes_first(a: Turn, b: Turn) -> Bool { (a.size, a.first_node) < (b.size, b.first_node) }

// Between turns, the regions are the patches. Each one's lists are at its first node.
type Sieve {
  smallest_patch: Int,
  regions: Regions,
  queue: Heap<Turn>,

  // A small region's links that may lead to a label that it can take.
  exits: List<List<Exit>>,

  // The links to a region from small ones that forbid its label.
  barred: List<List<Exit>>,
}

// Gives the smallest patch that has fewer than `smallest_patch` nodes, and allows a neighbor's
// label, the one of those that most of its links lead to. That repeats until there's no such patch.
internal fn sieve(model: Model, labels: [Label], smallest_patch: Int) -> List<Label> {
  var state = Sieve {
    smallest_patch,
    regions: Regions.new(model, labels),
    queue: Heap(),
    exits: List.filled(labels.size, List<Exit>()),
    barred: List.filled(labels.size, List<Exit>()),
  }

  for link in model.links {
    state.follow(Exit { from: link.a, to: link.b })
    state.follow(Exit { from: link.b, to: link.a })
  }

  while not state.queue.is_empty() { state.take_turn() }

  state.regions.labels()
}

fn Sieve.take_turn(edit self) {
  turn = @queue.pop(comes_first) else return
  first = turn.first_node
  if @regions.at[first].size != turn.size { return }

  // Since its exits were filed, the region may have grown and its neighbors may have changed.
  for exit in replace(edit @exits[first], []) { @file(exit) }
  exits = replace(edit @exits[first], [])
  label = commonest(exits.map(exit => @regions.find_label(exit.to))) else return

  @regions.relabel(first, label)
  for exit in exits + replace(edit @barred[first], []) { @follow(exit) }
}

// Merges the regions at a link's ends if they agree, and otherwise keeps the link for later.
fn Sieve.follow(edit self, exit: Exit) {
  if @regions.find_label(exit.from) == @regions.find_label(exit.to) {
    @merge(exit)
  } else {
    @file(exit)
  }
}

// Leaves a link with the region that it leads from, or if it's barred, the one that it leads to.
fn Sieve.file(edit self, exit: Exit) {
  (own, other) = (@regions.find(exit.from), @regions.find(exit.to))
  size = @regions.at[own].size
  if own == other or size >= @smallest_patch { return }
  if @regions.at[own].bans.allows(@regions.at[other].label) {
    if @exits[own].is_empty() { @queue.push(Turn { size, first_node: own }, comes_first) }
    @exits[own].push(exit)
  } else {
    @barred[other].push(exit)
  }
}

fn Sieve.merge(edit self, exit: Exit) {
  (a, b) = (@regions.find(exit.from), @regions.find(exit.to))
  if a == b { return }
  (first, other) = (min(a, b), max(a, b))
  @regions.merge(exit)
  pool(edit @exits, first, other)
  pool(edit @barred, first, other)

  size = @regions.at[first].size
  if size < @smallest_patch and not @exits[first].is_empty() {
    @queue.push(Turn { size, first_node: first }, comes_first)
  }
}

// Moves the links that are at `other` to `first`.
fn pool(edit lists: [List<Exit>], first: Size, other: Size) {
  // It's the shorter list that's copied, or a region that keeps growing would take quadratic time.
  if lists[first].size < lists[other].size { lists.swap(first, other) }
  shorter = replace(edit lists[other], [])
  lists[first].extend(shorter)
}

// The label that's in the list most often, or the lowest of them in a tie.
fn commonest(take labels: List<Label>) -> Label? {
  labels.sort()
  labels.chunks_by(label => label).max_by(same => same.size).map(same => same[0])
}
