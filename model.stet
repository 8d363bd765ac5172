// What the user supplies: a graph, the labels, and what's known about each node.

import ./nodes { Count, Label, Node, NodeTable }

// Log weights of this size can be added up over any cluster without overflowing.
const max_log_weight = 1e100

pub type ModelError =
  | bad_node_count(Int)
  | bad_label_count(Int)
  | bad_grid_size(Int, Int)
  | no_such_node(Int)
  | no_such_label(Int)
  | bad_strength(F64)
  | wrong_weight_count(Int)
  | bad_weight(F64)
  | bad_log_weight(F64)
  | no_label_left(Int)
  | wrong_labeling_size(Int)
  | not_allowed(Int, Label)

ModelError is Shown {
  fn text(self) -> Text {
    match self {
      :bad_node_count(count) => "there must be 0 to 4,294,967,295 nodes, not {count}"
      :bad_label_count(count) => "there must be 1 to 4,294,967,295 labels, not {count}"
      :bad_grid_size(width, height) => "a grid can't be {width} by {height}"
      :no_such_node(node) => "there's no node {node}"
      :no_such_label(label) => "there's no label {label}"
      :bad_strength(strength) => "a link's strength must be finite and at least 0, not {strength}"
      :wrong_weight_count(count) => "evidence needs one weight for each label, but has {count}"
      :bad_weight(weight) => "a weight must be finite and at least 0, not {weight}"
      :bad_log_weight(weight) => "a log weight must be -inf or within 1e100 of 0, not {weight}"
      :no_label_left(node) => "node {node} would have no label left that it allows"
      :wrong_labeling_size(size) => "a labeling needs one label for each node, but has {size}"
      :not_allowed(node, label) => "node {node} doesn't allow label {label}"
    }
  }
}

// bond_chance is how likely a sweep is to bond the two ends, when they agree.
internal data Link { a: u32, b: u32, bond_chance: F64 }

internal fn Link.agrees(self, labels: [Label]) -> Bool {
  proved require @a < labels.size and @b < labels.size

  labels[@a] == labels[@b]
}

spec fn Link.joins(self, a: Int, b: Int, strength: F64) -> Bool {
  @a == a and @b == b and identical(@bond_chance, -(-strength).expm1())
}

spec fn is_strength(strength: F64) -> Bool { 0.0 <= strength < F64.infinity() }

pub type Model {
  pub readonly label_count: Count,
  node_table: NodeTable,
  internal readonly links: List<Link>,

  // There's one for each link. A plain sweep doesn't read them, and is slower if a Link holds one.
  internal readonly strengths: List<F64>,
}
  claim @label_count == @node_table.label_count >= 1 and @node_count() < 1 << 32
  claim @strengths.size == @links.size
  claim every link in @links { link.a < @node_count() and link.b < @node_count() }

  // Nothing that's done later undoes a pin, or brings back a forbidden label.
  claim every pub method {
    every node in 0..@node_count() {
      every label in 0..@label_count {
        if @allows(node, label) { (old self).allows(node, label) }
      }
    }
  }

// Returns a model with no links, in which every node allows every label.
pub fn Model.new(node_count: Int, label_count: Int) -> Model fails ModelError {
  claim succeeds == (0 <= node_count < 1 << 32 and 1 <= label_count < 1 << 32)
  claim if succeeds {
    result.is_blank(node_count, label_count) and result.link_count() == 0
  }

  if not 0 <= node_count < 1 << 32 { fail ModelError.bad_node_count(node_count) }
  if not 1 <= label_count < 1 << 32 { fail ModelError.bad_label_count(label_count) }
  Model {
    label_count,
    node_table: NodeTable.new(node_count, label_count),
    links: [],
    strengths: [],
  }
}

// Returns a model of a map or an image, in which each cell is linked to those beside, above and
// below it. The cell in column x of row y is node y * width + x.
pub fn Model.grid(width: Int, height: Int, label_count: Int, strength: F64) -> Model
    fails ModelError {
  claim succeeds
    == (width >= 0
      and height >= 0
      and width * height < 1 << 32
      and 1 <= label_count < 1 << 32
      and is_strength(strength))

  claim if succeeds { result.is_blank(width * height, label_count) }

  // Just the neighbors are linked, and no pair of them twice.
  claim if succeeds {
    are_grid_links(result.links, width, width * height, strength)
      and every held in result.strengths { identical(held, strength) }
  }

  if width < 0 or height < 0 { fail ModelError.bad_grid_size(width, height) }
  node_count = width.checked_mul(height) else fail ModelError.bad_grid_size(width, height)
  var model = Model.new(node_count, label_count)
  check_strength(strength)  // A grid of one cell has no link to refuse it.
  for node in 0..node_count {
    invariant are_grid_links(model.links, width, node, strength)

    if node % width > 0 { model.link(node - 1, node, strength) }
    if node >= width { model.link(node - width, node, strength) }
  }

  model
}

// Whether each cell before `end` is linked once to the cell on its left and once to the one above
// it, and there are no other links.
spec fn are_grid_links(links: [Link], width: Int, end: Int, strength: F64) -> Bool {
  (every link in links { link.joins(link.a, link.b, strength) }) and every a: Int {
    every b: Int {
      links.count(link => link.a == a and link.b == b) == Int(
        0 <= a < b < end and width > 0 and (b - a == width or (b - a == 1 and b % width > 0))
      )
    }
  }
}

internal fn Model.nodes(self) -> [Node] { @node_table.nodes }

pub fn Model.node_count(self) -> Size { @nodes().size }

pub fn Model.link_count(self) -> Size { @links.size }

// Whether the node may have this label. It's false if there's no such node or label.
pub fn Model.allows(self, node: Int, label: Int) -> Bool {
  0 <= node < @node_count() and 0 <= label < @label_count and @nodes()[node].allows(label)
}

internal fn Model.has_evidence(self) -> Bool {
  @nodes().any(node => not node.log_weights.is_empty())
}

internal fn Model.has_bans(self) -> Bool {
  claim result or @is_blank(@node_count(), @label_count)

  @nodes().any(node => not node.bans.is_empty())
}

// The number of links at each node.
internal fn Model.link_counts(self) -> List<Size> {
  claim result.size == @node_count() and every node, count in result { count == @links_at(node) }

  var counts = List<Size>.filled(@node_count(), 0)
  for link in @links {
    counts[link.a] += 1
    if link.b != link.a { counts[link.b] += 1 }
  }

  counts
}

internal fn Model.agreeing_links(self, labels: [Label]) -> Int {
  proved require labels.size == @node_count()

  claim result == @fresh_count(labels)

  @links.count(link => link.agrees(labels))
}

// Links two nodes, which makes a labeling e^strength times as likely if they agree in it.
pub fn Model.link(edit self, a: Int, b: Int, strength: F64) fails ModelError {
  claim succeeds == (0 <= a < @node_count() and 0 <= b < @node_count() and is_strength(strength))
  claim if fails { identical(self, old self) }

  // It adds just this link, at its full strength.
  claim identical(self, Model { ..old self, links: @links, strengths: @strengths })
  claim if succeeds {
    @links.size == (old @links).size + 1
      and identical(@links[..@links.size - 1], old @links)
      and @links[@links.size - 1].joins(a, b, strength)
      and identical(@strengths, old @strengths + [strength])
  }

  @check_node(a)
  @check_node(b)
  @links.push(Link { a: u32(a), b: u32(b), bond_chance: bond_chance(strength) })
  @strengths.push(strength)
}

fn bond_chance(strength: F64) -> F64 {
  check_strength(strength)
  -(-strength).expm1()  // This is 1 - e^-strength, and stays accurate for a weak link.
}

// Fixes a node's label, by forbidding all the others. It fails if the node forbids this one too.
pub fn Model.pin(edit self, node: Int, label: Int) fails ModelError {
  claim succeeds == (old self).allows(node, label)
  claim if succeeds {
    every other in 0..@label_count { @allows(node, other) == (other == label) }
  }

  claim if succeeds { @differs_only_at(node, old self) } else { identical(self, old self) }

  @check_node(node)
  @check_label(label)
  @restrict(node, 0, List.filled_by(@label_count, other => other == label))
}

// Keeps a label from a node. It fails if that's the only label that the node allows. At a node
// that has evidence, each call takes time for every label.
pub fn Model.forbid(edit self, node: Int, label: Int) fails ModelError {
  claim succeeds
    == (0 <= label < @label_count
      and any other in 0..@label_count { other != label and (old self).allows(node, other) })

  claim if succeeds {
    every other in 0..@label_count {
      @allows(node, other) == (other != label and (old self).allows(node, other))
    }
  }

  claim if succeeds { @differs_only_at(node, old self) } else { identical(self, old self) }

  @check_node(node)
  @check_label(label)
  if @allows(node, label) { @restrict(node, label, [false]) }
}

// Adds evidence at a node, as a weight for each label, such as a classifier's probabilities. Only
// their ratios matter, and a weight of 0 forbids its label. It's multiplied into earlier evidence.
pub fn Model.add_evidence(edit self, node: Int, weights: [F64]) fails ModelError {
  claim succeeds
    == (weights.size == @label_count
      and (every weight in weights { 0.0 <= weight < F64.infinity() })
      and any label, weight in weights { weight > 0.0 and (old self).allows(node, label) })

  claim if succeeds {
    every label in 0..@label_count {
      @allows(node, label) == ((old self).allows(node, label) and weights[label] != 0.0)
    }
  }

  claim if succeeds { @differs_only_at(node, old self) } else { identical(self, old self) }

  // The weights are checked first here, and last in add_log_evidence. Neither needs its order, but
  // it decides which of several faults a caller is told of, so it stays.
  for weight in weights { check_weight(weight) }
  @check_evidence_fits(node, weights.size)

  // Bans are read from the weights and not their logarithms, which the prover can't follow.
  @weigh(node, weights.map(weight => weight.ln()), label => weights[label] != 0.0)
}

// The same as add_evidence, with the natural logarithms of the weights, for those that would be too
// small for a float. Minus infinity forbids its label.
pub fn Model.add_log_evidence(edit self, node: Int, log_weights: [F64]) fails ModelError {
  claim succeeds
    == (log_weights.size == @label_count
      and (every weight in log_weights { weight == -F64.infinity() or -1e100 <= weight <= 1e100 })
      and any label, weight in log_weights {
        weight != -F64.infinity() and (old self).allows(node, label)
      })

  claim if succeeds {
    every label in 0..@label_count {
      @allows(node, label)
        == ((old self).allows(node, label) and log_weights[label] != -F64.infinity())
    }
  }

  claim if succeeds { @differs_only_at(node, old self) } else { identical(self, old self) }

  @check_evidence_fits(node, log_weights.size)
  for weight in log_weights { check_log_weight(weight) }
  @weigh(node, log_weights, label => log_weights[label] != -F64.infinity())
}

// Adds sound evidence at a node, after forbidding the labels that it doesn't keep.
fn Model.weigh(edit self, node: Size, take log_weights: List<F64>, keeps: pure fn(Size) -> Bool) {
  proved require node < @node_count() and log_weights.size == @label_count

  if any label in 0..@label_count { not keeps(label) } {
    @restrict(node, 0, List.filled_by(@label_count, label => keeps(label)))
  }

  @node_table.add_log_weights(node, log_weights)
}

inline fn Model.restrict(edit self, node: Size, first: Size, kept: [Bool]) {
  proved require node < @node_count() and first + kept.size <= @label_count

  if not @node_table.restrict(node, first, kept) { fail ModelError.no_label_left(node) }
}

fn check_strength(strength: F64) {
  if not (strength.is_finite() and strength >= 0.0) { fail ModelError.bad_strength(strength) }
}

fn check_weight(weight: F64) {
  if not (weight.is_finite() and weight >= 0.0) { fail ModelError.bad_weight(weight) }
}

fn check_log_weight(log_weight: F64) {
  if not (log_weight == -F64.infinity() or log_weight.abs() <= max_log_weight) {
    fail ModelError.bad_log_weight(log_weight)
  }
}

fn Model.check_evidence_fits(self, node: Int, weight_count: Int) {
  @check_node(node)
  if weight_count != @label_count { fail ModelError.wrong_weight_count(weight_count) }
}

fn Model.check_node(self, node: Int) {
  if not 0 <= node < @node_count() { fail ModelError.no_such_node(node) }
}

internal fn Model.check_label(self, label: Int) {
  if not 0 <= label < @label_count { fail ModelError.no_such_label(label) }
}

internal fn Model.check_labeling(self, labels: [Label]) {
  if labels.size != @node_count() { fail ModelError.wrong_labeling_size(labels.size) }
  for node, label in labels {
    if not @allows(node, label) { fail ModelError.not_allowed(node, label) }
  }
}

// Whether the model is of this size, and every node allows every label.
pub spec fn Model.is_blank(self, node_count: Int, label_count: Int) -> Bool {
  @node_count() == node_count and @label_count == label_count and every node in 0..node_count {
    every label in 0..label_count { @allows(node, label) }
  }
}

// Whether there's a label for each node, and it's one that the node allows.
pub spec fn Model.permits(self, labels: [Label]) -> Bool {
  labels.size == @node_count() and every node, label in labels { @allows(node, label) }
}

// Whether the node forbids the label, or its log evidence for it is a million or more below that of
// the best label that it allows. Log weights are kept relative to that one's.
pub spec fn Model.rules_out(self, node: Int, label: Int) -> Bool {
  not @allows(node, label) or @nodes()[node].log_weight(label) <= -1_000_000.0
}

// Whether some node allows this label and no other, be it by `pin` or by bans.
pub spec fn Model.has_pin_at(self, label: Int) -> Bool {
  any node in @nodes() { node.is_pinned_to(label, @label_count) }
}

// The number of links whose two ends have the same label.
pub spec fn Model.fresh_count(self, labels: [Label]) -> Int { count_agreeing(@links, labels) }

internal spec fn count_agreeing(links: [Link], labels: [Label]) -> Int {
  links.count(link => labels.get(link.a) == labels.get(link.b))
}

// The number of links that have an end at this node. One with both ends there counts once.
pub spec fn Model.links_at(self, node: Int) -> Int {
  @links.count(link => link.a == node or link.b == node)
}

// The number of this node's links whose two ends have the same label.
pub spec fn Model.agreeing_at(self, node: Int, labels: [Label]) -> Int {
  @links.count(
    link => (link.a == node or link.b == node) and labels.get(link.a) == labels.get(link.b)
  )
}

pub spec fn Model.differs_only_at(self, node: Int, before: Model) -> Bool {
  @label_count == before.label_count
    and identical(@links, before.links)
    and identical(@strengths, before.strengths)
    and @node_table.differs_only_at(node, before.node_table)
}
