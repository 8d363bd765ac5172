// A slow, obvious account of a model, written from the spec's words. It calls nothing in the
// package except to build the model that it's compared with.

import clumps { Label, Model, Patch }

// weights has a row for each node, and in it a weight for each label, which is 0 if it's forbidden.
// Each item of log_evidence is a node and some more evidence there, as a logarithm for each label.
pub data SlowModel {
  links: List<(Int, Int, F64)>,
  weights: List<List<F64>>,
  log_evidence: List<(Int, List<F64>)> = [],
}

pub fn SlowModel.model(self) -> Model {
  var model = Model.new(@weights.size, @weights[0].size)
  for (a, b, strength) in @links { model.link(a, b, strength) }

  // Half of the log evidence goes in before the bans, and half after them.
  half = @log_evidence.size / 2
  for (node, row) in @log_evidence[half..] { model.add_log_evidence(node, row) }

  // Each row goes in by the call that a user would choose for it.
  for node, row in @weights {
    if row.any(weight => weight != 0.0 and weight != 1.0) {
      model.add_evidence(node, row)
    } else if row.count(weight => weight == 1.0) == 1 {
      model.pin(node, row.find(1.0) else panic("it was just counted"))
    } else {
      for label, weight in row {
        if weight == 0.0 { model.forbid(node, label) }
      }
    }
  }

  for (node, row) in @log_evidence[..half] { model.add_log_evidence(node, row) }
  model
}

// All of the node's log evidence for the label, added up. It's minus infinity if that's forbidden.
fn SlowModel.log_weight(self, node: Int, label: Int) -> F64 {
  var total = @weights[node][label].ln()
  for (at, row) in @log_evidence {
    if at == node { total += row[label] }
  }

  total
}

// Whether the node forbids the label, or has another whose log evidence is a million or more ahead.
pub fn SlowModel.is_ruled_out(self, node: Int, label: Int) -> Bool {
  own = @log_weight(node, label)
  @weights[node][label] == 0.0
    or any other in 0..@weights[node].size { @log_weight(node, other) - own >= 1_000_000.0 }
}

pub fn SlowModel.agreeing_links(self, labels: [Label]) -> Int {
  @links.count(((a, b, _)) => labels[a] == labels[b])
}

// The same model with just the links that have an end at this node.
pub fn SlowModel.around(self, node: Int) -> SlowModel {
  SlowModel { ..self, links: @links.filter(((a, b, _)) => a == node or b == node) }
}

pub fn SlowModel.is_allowed(self, labels: [Label]) -> Bool {
  labels.size == @weights.size and every node, label in labels { @weights[node][label] > 0.0 }
}

// Spreads out from the node, until no agreeing link leads anywhere new.
pub fn SlowModel.patch_around(self, node: Int, labels: [Label]) -> Set<Int> {
  var members = Set<Int>.of([node])
  loop {
    before = members.size
    for (a, b, _) in @links {
      if labels[a] == labels[b] and (members.has(a) or members.has(b)) { members.extend([a, b]) }
    }

    if members.size == before { return members }
  }
}

pub fn SlowModel.patches(self, labels: [Label]) -> List<Patch> {
  var patches = List<Patch>(), placed = Set<Int>()
  for first_node, label in labels {
    if placed.has(first_node) { continue }
    members = @patch_around(first_node, labels)
    placed.add_all(members)
    patches.push(Patch { label, size: members.size, first_node })
  }

  patches.sorted_by(patch => (-patch.size, patch.first_node))
}

// Of the labels that aren't ruled out anywhere in the patch, the one that most of its links to
// others lead to.
pub fn SlowModel.label_to_take(self, patch: Patch, labels: [Label]) -> Label? {
  members = @patch_around(patch.first_node, labels)
  var best: Label? = none, most = 0
  for label in 0..@weights[0].size {
    count = @links.count(((a, b, _)) => {
      members.has(a) != members.has(b) and labels[if members.has(a) { b } else { a }] == label
    })

    if count > most and not members.any(node => @is_ruled_out(node, label)) {
      best = u32(label)
      most = count
    }
  }

  best
}

// Changes one small patch at a time, and finds all of the patches afresh after each.
pub fn SlowModel.sieved(self, take labels: List<Label>, smallest_patch: Int) -> List<Label> {
  loop {
    changing = @patches(labels)
      .filter(patch => patch.size < smallest_patch and @label_to_take(patch, labels) is not none)
    patch = changing.min_by(small => (small.size, small.first_node)) else return labels
    label = @label_to_take(patch, labels) else panic("it was just found")
    for node in @patch_around(patch.first_node, labels) { labels[node] = label }
  }
}

// The exact chance of every labeling, found by listing them all.
pub fn SlowModel.chances(self) -> Map<List<Label>, F64> {
  var labelings: List<List<Label>> = [[]]
  for row in @weights {
    labelings = labelings.flat_map(start => List.filled_by(row.size, label => start + [u32(label)]))
  }

  var total = 0.0
  for labels in labelings { total += @weight(labels) }
  Map.of(labelings, labels => (copy labels, @weight(labels) / total))
}

// For each node, the exact chance that it has each label.
pub fn SlowModel.chances_at_each_node(self) -> List<List<F64>> {
  var exact = @weights.map(row => List.filled(row.size, 0.0))
  for labels, chance in @chances() {
    for node, label in labels { exact[node][label] += chance }
  }

  exact
}

fn SlowModel.weight(self, labels: [Label]) -> F64 {
  var weight = 1.0
  for node, label in labels { weight *= @log_weight(node, label).exp() }
  for (a, b, strength) in @links {
    if labels[a] == labels[b] { weight *= strength.exp() }
  }

  weight
}

// What a test generates: any graph on six nodes with three labels, loops and repeated links
// included.
pub data Sketch { links: List<(SmallNode, SmallNode, Strength)>, nodes: [Knowledge; 6] }
pub type SmallNode = Int where 0 <= it < 6
pub type SmallLabel = Int where 0 <= it < 3

pub table Strength | value: F64 {
  absent           | 0.0
  weak             | 0.4
  firm             | 1.2
  unbreakable      | 40.0
}

pub type Knowledge =
  | nothing
  | pinned(SmallLabel)
  | forbids(SmallLabel)
  | favors(SmallLabel)
  | ranks(SmallLabel)

pub fn Knowledge.weights(self) -> List<F64> {
  List.filled_by(3, label => match self {
    :nothing => 1.0
    :pinned(pin) => if label == pin { 1.0 } else { 0.0 }
    :forbids(forbidden) => if label == forbidden { 0.0 } else { 1.0 }
    :favors(favorite) => if label == favorite { 3.0 } else { 1.0 }
    :ranks(last) => [0.0, 0.2, 0.5][(label + 3 - last) % 3]
  })
}

pub fn Sketch.slow_model(self) -> SlowModel {
  SlowModel {
    links: @links.map(((a, b, strength)) => (Int(a), Int(b), strength.value)),
    weights: @nodes.map(node => node.weights()),
  }
}
