// Where chains begin: the kinds of start, the labels that each of them gives a chain, and then
// which starts are used by default.

import graph { UnionFind }
import random { Rng }
import ./model { Model }
import ./nodes { Count, Label, Node }
import ./sweep { are_roots, relabel }

// Each chain costs time and memory, so a model with more labels than this starts from just some.
// Pins and bans can make any label the one that wins, so they call for more.
const default_uniform_starts = 7
const default_uniform_starts_with_bans = 32

// Where a chain begins. With `all`, a node that forbids the label gets a random one that it allows.
// With `favorites`, each node has the label that its own evidence favors, and ties fall at random.
// With `joined`, linked nodes agree as far as pins and bans let them, strongest link first.
pub type Start = random | all(Int) | given(List<Label>) | favorites | joined

// Whether a chain on this model can begin here.
pub spec fn Start.suits(self, model: Model) -> Bool {
  match self {
    :random | :favorites | :joined => true
    :all(label) => 0 <= label < model.label_count
    :given(labels) => model.permits(labels)
  }
}

// Whether a chain that begins here may have these labels at first.
pub spec fn Start.leads_to(self, labels: [Label], model: Model) -> Bool {
  match self {
    :random | :joined => true
    :all(wanted) => every node, label in labels {
      label == wanted or not model.allows(node, wanted)
    }
    :given(wanted) => labels == wanted
    :favorites => labels.size == model.node_count()
      and every node, label in labels { model.nodes()[node].favors(label, model.label_count) }
  }
}

// The labels that a chain begins with. It fails if the start doesn't suit the model.
internal fn first_labels(model: Model, start: Start, edit rng: Rng) -> List<Label> {
  match start {
    :random => model.nodes().map(node => random_label(node, model.label_count, edit rng))
    :all(label) => {
      model.check_label(label)
      model.nodes().map(node => {
        if node.allows(label) {
          u32(label)
        } else {
          random_label(node, model.label_count, edit rng)
        }
      })
    }
    :given(labels) => {
      model.check_labeling(labels)
      labels
    }
    :favorites => model.nodes().map(node => favorite_label(node, model.label_count, edit rng))
    :joined => {
      roots = join(model, edit rng)
      relabel(model, roots, edit rng)
    }
  }
}

// Returns one of the labels that the node allows, each equally likely.
fn random_label(node: Node, label_count: Count, edit rng: Rng) -> Label {
  proved require any label in 0..label_count { node.allows(label) }

  if node.bans.is_empty() { return u32(rng.below(label_count)) }
  choices = List.filled_by(label_count, label => u32(label)).filter(label => node.allows(label))
  choices[rng.below(choices.size)]
}

// Returns the allowed label that has the most weight. In a tie, each is equally likely.
fn favorite_label(node: Node, label_count: Count, edit rng: Rng) -> Label {
  proved require any label in 0..label_count { node.allows(label) }

  claim node.favors(result, label_count)

  if node.log_weights.is_empty() { return random_label(node, label_count, edit rng) }
  var choices = List<Label>(), largest = -F64.infinity()
  for label in 0..label_count {
    invariant not largest.is_nan()
    invariant every done in 0..label { not (node.allows(done) and node.log_weight(done) > largest) }
    invariant every choice in choices {
      choice < label and node.allows(choice) and not node.log_weight(choice) < largest
    }

    invariant choices.size > 0
      or (largest == -F64.infinity() and every done in 0..label { not node.allows(done) })

    if not node.allows(label) or node.log_weight(label) < largest { continue }
    if node.log_weight(label) > largest {
      largest = node.log_weight(label)
      choices.clear()
    }

    choices.push(u32(label))
  }

  choices[rng.below(choices.size)]
}

// Bonds each link, strongest first, unless that would leave a cluster with no label that all of its
// nodes allow. It returns the lowest node of each node's cluster.
fn join(model: Model, edit rng: Rng) -> List<Size> {
  claim are_roots(result) and result.size == model.node_count()

  // Every cluster has a label to draw.
  claim every root in result {
    any label in 0..model.label_count {
      every node in 0..result.size { result[node] != root or model.allows(node, label) }
    }
  }

  // Without the shuffle, the first pin on a grid would take nearly all of it.
  var links = model.links
  rng.shuffle(edit links)
  links.sort_by(link => -link.bond_chance)

  // A cluster's bans are kept at its root.
  var sets = UnionFind.new(), bans = model.nodes().map(node => node.bans)
  for link in links {
    invariant every cluster in bans {
      any label in 0..model.label_count { cluster.allows(label) }
    }

    invariant every node in 0..bans.size {
      every label in 0..model.label_count {
        if bans[sets.smallest_in_set(node)].allows(label) { model.allows(node, label) }
      }
    }

    (a, b) = (sets.find(link.a), sets.find(link.b))
    (root, other) = (min(a, b), max(a, b))
    if root == other { continue }
    if bans[root].is_empty() {
      bans.swap(root, other)
    } else if not bans[other].is_empty() {
      bans[root] = bans[root].joined_with(bans[other], model.label_count) else continue
    }

    _ = sets.union(root, other)
  }

  sets.labels(model.node_count())
}

// What `clumps.contrasting_starts` gives.
internal fn contrasting(model: Model, most_labels: Count?) -> List<Start> {
  spec uniform = min(model.label_count, most_labels else if model.has_bans() { 32 } else { 7 })
  spec needs_joining = uniform < model.label_count and model.has_bans()

  claim result.size == 1 + uniform + Int(model.has_evidence()) + Int(needs_joining)
  claim result[0] == :random
  claim every at in 1..1 + uniform { result[at] is :all(_) }
  claim every start in result { start.suits(model) }
  claim result.has(:favorites) == model.has_evidence() and result.has(:joined) == needs_joining

  // If there's room for every label, each has a start.
  claim if uniform == model.label_count {
    every label in 0..uniform { result[1 + label] == :all(label) }
  }

  // A pinned label is only left out if other pinned labels have taken all of the room.
  claim (every start in result { start is not :all(label) or model.has_pin_at(label) })
    or every label in 0..model.label_count {
      result.has(:all(label)) or not model.has_pin_at(label)
    }

  // No two are the same.
  claim every later in 0..result.size {
    every earlier in 0..later { result[earlier] != result[later] }
  }

  by_default = if model.has_bans() {
    default_uniform_starts_with_bans
  } else {
    default_uniform_starts
  }

  count = min(model.label_count, most_labels else by_default)
  var starts: List<Start> = [:random]
  for label in pick_labels(model, count) { starts.push(:all(label)) }

  // Those can all bond nodes that the evidence would keep apart, and strong bonds don't let go.
  if model.has_evidence() { starts.push(:favorites) }

  // The only labels that some nodes can agree on may be among those that were left out.
  if count < model.label_count and model.has_bans() { starts.push(:joined) }
  starts
}

// Picks this many labels for `:all` starts, in order. Those that nodes are pinned to go first, and
// then the others. Where there's room for just some of a kind, they're evenly spaced among those.
fn pick_labels(model: Model, count: Count) -> List<Int> {
  proved require count <= model.label_count

  claim result.size == count and is_rising(result)
  claim every label in result { 0 <= label < model.label_count }
  claim if count == model.label_count {
    every at, label in result { label == at }
  } by {
    rising_leaves_room(result, model.label_count)
  }

  claim (every label in result { model.has_pin_at(label) })
    or every label in 0..model.label_count { result.has(label) or not model.has_pin_at(label) }

  pinned = pinned_labels(model)
  if count <= pinned.size {
    return evenly_spaced(count, pinned.size).map(at => pinned[at])
  }

  // These begin as positions among the labels that have no pin, and move up past each that has.
  var labels = evenly_spaced(count - pinned.size, model.label_count - pinned.size)
  proof rising_leaves_room(pinned, model.label_count)
  for done, pin in pinned {
    invariant labels.size == count - pinned.size + done and is_rising(labels)
    invariant every label in labels { 0 <= label < model.label_count - pinned.size + done }
    invariant every earlier in 0..done { labels.has(pinned[earlier]) }

    labels = wedge_in(labels, pin)
  }

  labels
}

// The labels that nodes are pinned to, in order.
fn pinned_labels(model: Model) -> List<Int> {
  claim is_rising(result)
  claim every label: Int { result.has(label) == model.has_pin_at(label) }

  var labels = model.nodes().filter_map(node => pinned_label(node, model.label_count))
  labels.sort()
  labels.dedup()
  labels
}

// Returns the label that the node allows, if there's just one.
fn pinned_label(node: Node, label_count: Count) -> Int? {
  claim every label: Int { (result == label) == node.is_pinned_to(label, label_count) }

  var found: Int? = none
  for label in 0..label_count {
    invariant every done in 0..label { node.allows(done) == (found == done) }

    if not node.allows(label) { continue }
    if found is not none { return none }
    found = label
  }

  found
}

// Puts the pin in its place, and adds 1 to each label from there on.
fn wedge_in(labels: [Int], pin: Int) -> List<Int> {
  proved require is_rising(labels) and every label in labels { label < 1 << 32 }

  claim result.size == labels.size + 1 and is_rising(result) and result.has(pin)
  claim every label in labels { label >= pin or result.has(label) }
  claim every label in result {
    label == pin or (label < pin and labels.has(label)) or (label > pin and labels.has(label - 1))
  }

  var moved = labels.map(label => if label < pin { label } else { label + 1 })
  moved.insert(labels.partition_point(label => label < pin), pin)
  moved
}

fn evenly_spaced(count: Count, end: Count) -> List<Int> {
  proved require count <= end

  claim result.size == count and is_rising(result)
  claim every number in result { 0 <= number < end }

  List.filled_by(count, at => Int(i128(at) * end / count))
}

spec fn is_rising(numbers: [Int]) -> Bool {
  every later in 0..numbers.size {
    every earlier in 0..later { numbers[earlier] < numbers[later] }
  }
}

// Each number has room below it for those that come before it, and above it for those after.
proof fn rising_leaves_room(numbers: [Int], end: Int) {
  require is_rising(numbers) and every number in numbers { 0 <= number < end }

  claim every at, number in numbers { at <= number <= end - numbers.size + at }

  if numbers.size > 0 {
    rising_leaves_room(numbers[..numbers.size - 1], numbers[numbers.size - 1])
  }
}
