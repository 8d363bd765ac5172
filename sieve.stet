// Merges the patches of a labeling that are too small into their neighbors.
//
// A patch only looks at its links when it has its turn. A link that leads to a label that the patch
// forbids is then left with the patch at its other end, which hands it back if its own label
// changes. So a patch that's stuck costs nothing while it waits, however many links it has.

import graph { UnionFind }
import ./model { Label, Model, Node }

// A link, as it's seen from one of its ends.
data Exit { from: u32, to: u32 }

// A patch that can grow. Its bans are those of all of its nodes.
data Region {
  label: Label,
  size: Size,
  bans: Node,

  // Its links that may lead to a label that it can take.
  exits: List<Exit> = [],

  // Other regions' links to this one, whose label they forbid.
  barred: List<Exit> = [],
}

// A region's place in the queue. It's out of date once that region has merged with another.
data Turn { size: Size, first_node: Size }

fn comes_first(a: Turn, b: Turn) -> Bool { (a.size, a.first_node) < (b.size, b.first_node) }

// Each region is kept at its first node, and the other nodes' have a size of 0.
type Sieve { smallest_patch: Int, sets: UnionFind, regions: List<Region>, queue: Heap<Turn> }

// Gives the smallest patch that has fewer than `smallest_patch` nodes, and allows a neighbor's
// label, the one of those that most of its links lead to. That repeats until there's no such patch.
internal fn sieve(model: Model, labels: [Label], smallest_patch: Int) -> List<Label> {
  var state = Sieve.new(model, labels, smallest_patch)
  for link in model.links {
    state.follow(Exit { from: link.a, to: link.b })
    state.follow(Exit { from: link.b, to: link.a })
  }

  while not state.queue.is_empty() { state.take_turn() }

  state.sets.labels(labels.size).map(first => state.regions[first].label)
}

// Each node begins as a region of its own.
fn Sieve.new(model: Model, labels: [Label], smallest_patch: Int) -> Sieve {
  regions = List.filled_by(labels.size, node => Region {
    label: labels[node],
    size: 1,
    bans: Node { allowed: model.nodes[node].allowed },
  })

  Sieve { smallest_patch, sets: UnionFind.new(), regions, queue: Heap() }
}

fn Sieve.take_turn(edit self) {
  turn = @queue.pop(comes_first) else return
  first = turn.first_node
  if @regions[first].size != turn.size { return }

  // Since its exits were filed, the region may have grown and its neighbors may have changed.
  for exit in replace(edit @regions[first].exits, []) { @file(exit) }
  exits = replace(edit @regions[first].exits, [])
  label = commonest(exits.map(exit => @label_of(exit.to))) else return

  @regions[first].label = label
  for exit in exits + replace(edit @regions[first].barred, []) { @follow(exit) }
}

fn Sieve.label_of(edit self, node: Size) -> Label { @regions[@sets.find(node)].label }

// Merges the regions at a link's ends if they agree, and otherwise keeps the link for later.
fn Sieve.follow(edit self, exit: Exit) {
  if @label_of(exit.from) == @label_of(exit.to) { @merge(exit) } else { @file(exit) }
}

// Leaves a link with the region that it leads from, or if it's barred, the one that it leads to.
fn Sieve.file(edit self, exit: Exit) {
  (own, other) = (@sets.find(exit.from), @sets.find(exit.to))
  if own == other or @regions[own].size >= @smallest_patch { return }
  if @regions[own].bans.allows(@regions[other].label) {
    @regions[own].exits.push(exit)
    if @regions[own].exits.size == 1 { @enqueue(own) }
  } else {
    @regions[other].barred.push(exit)
  }
}

fn Sieve.merge(edit self, exit: Exit) {
  (a, b) = (@sets.find(exit.from), @sets.find(exit.to))
  if a == b { return }
  (first, other) = (min(a, b), max(a, b))
  absorbed = replace(edit @regions[other], Region { label: 0, size: 0, bans: Node {} })
  @regions[first].absorb(absorbed)
  _ = @sets.union(first, other)
  @enqueue(first)
}

fn Sieve.enqueue(edit self, first_node: Size) {
  size = @regions[first_node].size
  if size < @smallest_patch and not @regions[first_node].exits.is_empty() {
    @queue.push(Turn { size, first_node }, comes_first)
  }
}

fn Region.absorb(edit self, take other: Region) {
  @size += other.size
  if @bans.allowed.size < other.bans.allowed.size { swap(edit @bans, edit other.bans) }
  for label, is_allowed in other.bans.allowed {
    if not is_allowed { @bans.allowed[label] = false }
  }

  pool(edit @exits, take other.exits)
  pool(edit @barred, take other.barred)
}

// It's the shorter list that's copied, or a region that keeps growing would take quadratic time.
fn pool(edit exits: List<Exit>, take more: List<Exit>) {
  if exits.size < more.size { swap(edit exits, edit more) }
  exits.extend(more)
}

// The label that's in the list most often, or the lowest of them in a tie.
fn commonest(take labels: List<Label>) -> Label? {
  labels.sort()
  labels.chunks_by(label => label).max_by(same => same.size).map(same => same[0])
}
