fn Model.allowed_labels(self, node: Int) -> List<Int> {
  List.filled_by(@label_count, label => label).filter(label => @allows(node, label))
}

test "a model needs a label, but may have no nodes" {
  expect Model.new(0, 1).node_count() == 0
  expect Model.new(3, 0) fails :bad_label_count(0)
  expect Model.new(3, 1 << 32) fails :bad_label_count(4_294_967_296)
  expect Model.new(-1, 2) fails :bad_node_count(-1)
  expect Model.new(1 << 32, 2) fails :bad_node_count(4_294_967_296)
}

test "loops, repeated links and links of no strength are all accepted" {
  var model = Model.new(2, 2)
  model.link(0, 0, 1.0)
  model.link(0, 1, 0.0)
  model.link(1, 0, F64.max_value())
  expect model.links.map(link => link.bond_chance)[1..] == [0.0, 1.0]
  expect model.strengths == [1.0, 0.0, F64.max_value()]
  expect model.link_count() == 3
}

test "a link needs two real nodes and a finite strength that isn't negative" {
  var model = Model.new(2, 2)
  expect model.link(0, 2, 1.0) fails :no_such_node(2)
  expect model.link(-1, 1, 1.0) fails :no_such_node(-1)
  expect model.link(0, 1, each(-0.1, F64.infinity(), F64.nan())) fails :bad_strength(_)
  expect model.link_count() == 0 and model.strengths.is_empty()
}

test "a pin leaves one label, and can be repeated but not moved" {
  var model = Model.new(2, 3)
  model.pin(0, 1)
  model.pin(0, 1)
  expect model.pin(0, 2) fails :no_label_left(0)
  expect model.forbid(0, 1) fails :no_label_left(0)
  expect model.allowed_labels(0) == [1] and model.allowed_labels(1) == [0, 1, 2]
}

test "a node can forbid all of its labels but one" {
  var model = Model.new(1, 3)
  model.forbid(0, 0)
  expect model.pin(0, 0) fails :no_label_left(0)
  model.forbid(0, 2)
  expect model.forbid(0, 1) fails :no_label_left(0)
  expect model.allowed_labels(0) == [1]
}

test "nodes and labels that don't exist are refused" {
  var model = Model.new(1, 2)
  expect model.pin(1, 0) fails :no_such_node(1)
  expect model.pin(0, 2) fails :no_such_label(2)
  expect model.forbid(-1, 0) fails :no_such_node(-1)
  expect model.forbid(0, -1) fails :no_such_label(-1)
  expect not model.allows(1, 0) and not model.allows(0, 2) and not model.allows(0, -1)
}

test "evidence multiplies, and only its ratios matter" {
  var model = Model.new(1, 2)
  model.add_evidence(0, [10.0, 20.0])
  model.add_evidence(0, [0.1, 0.3])
  [first, second] = model.nodes()[0].log_weights else panic("there are two labels")
  expect (second - first).exp().is_near(6.0, 1e-12)
}

test "weights keep their ratio, however small or large they are" {
  scale = each(1e-320, 1e-300, 1e-40, 1e40, 1e300)
  var model = Model.new(2, 2)
  model.add_evidence(0, [scale, 4.0 * scale])
  model.add_evidence(1, [scale, 1.0])
  ratios = model.nodes().map(node => node.log_weights[1] - node.log_weights[0])
  expect ratios[0].is_near(4.0.ln(), 1e-12) and ratios[1].is_near(-scale.ln(), 1e-12)
}

test "a huge offset doesn't round away other evidence" {
  var model = Model.new(1, 2)
  model.add_log_evidence(0, [-1.0, 0.0])
  model.add_log_evidence(0, [-1e100, -1e100])
  expect model.nodes()[0].log_weights == [-1.0, 0.0]
}

test "a weight of 0 forbids its label, and the smallest other weight doesn't" {
  var model = Model.new(2, 3)
  model.add_evidence(0, [each(0.0, -0.0), 5e-324, F64.max_value()])
  model.add_log_evidence(1, [-1e100, -F64.infinity(), 1e100])
  expect model.allowed_labels(0) == [1, 2] and model.allowed_labels(1) == [0, 2]
}

test "evidence can't rule out a pinned label, or every label" {
  var model = Model.new(2, 2)
  model.pin(0, 0)
  expect model.add_evidence(0, [0.0, 1.0]) fails :no_label_left(0)
  expect model.add_evidence(1, [0.0, 0.0]) fails :no_label_left(1)
  model.add_evidence(0, [1e-9, 1.0])
  expect model.allowed_labels(0) == [0] and model.allowed_labels(1) == [0, 1]
}

test "evidence needs a real node, and a sound weight for each label" {
  var model = Model.new(1, 2)
  expect model.add_evidence(1, [1.0, 1.0]) fails :no_such_node(1)
  expect model.add_evidence(0, [1.0]) fails :wrong_weight_count(1)
  expect model.add_log_evidence(0, [0.0, 0.0, 0.0]) fails :wrong_weight_count(3)
  expect model.add_log_evidence(-1, [0.0, 0.0]) fails :no_such_node(-1)
  expect model.add_evidence(0, [1.0, each(-1.0, F64.infinity(), F64.nan())]) fails :bad_weight(_)
  bad = each(-2e100, 2e100, F64.infinity(), F64.nan())
  expect model.add_log_evidence(0, [0.0, bad]) fails :bad_log_weight(_)
}

test "a grid links each cell to its neighbors, and doesn't wrap around" {
  model = Model.grid(3, 2, 2, 1.0)
  ends = model.links.map(link => (Int(link.a), Int(link.b)))
  expect ends.sorted() == [(0, 1), (0, 3), (1, 2), (1, 4), (2, 5), (3, 4), (4, 5)]
  expect model.node_count() == 6
}

test "in a grid of any shape, just the cells that are one step apart are linked, once each" {
  width = each(1, 2, 5, 13)
  height = each(1, 2, 7)
  model = Model.grid(width, height, 2, 0.7)
  expect model.links.all(link => link.bond_chance == bond_chance(0.7))
  for b in 0..width * height {
    for a in 0..=b {
      steps = (a % width - b % width).abs() + (a / width - b / width).abs()
      links = model.links.count(link => min(link.a, link.b) == a and max(link.a, link.b) == b)
      expect links == Int(steps == 1)
    }
  }
}

test "a grid may be empty, but its size and strength have to make sense" {
  expect Model.grid(0, 5, 2, 1.0).node_count() == 0
  expect Model.grid(-2, -2, 2, 1.0) fails :bad_grid_size(-2, -2)
  expect Model.grid(1 << 40, 1 << 40, 2, 1.0) fails :bad_grid_size(_, _)
  expect Model.grid(1 << 16, 1 << 16, 2, 1.0) fails :bad_node_count(_)
  expect Model.grid(2, 2, 2, -1.0) fails :bad_strength(_)
  expect Model.grid(each(0, 1), 1, 2, each(-1.0, F64.nan())) fails :bad_strength(_)
}

test "no huge offset is left when the favored label is forbidden, or other evidence cancels it" {
  var model = Model.new(2, 3)
  for node in 0..2 { model.add_log_evidence(node, [0.0, -1e30, -1e30]) }
  model.forbid(0, 0)
  model.add_log_evidence(1, [-1e30, 0.0, 0.0])
  expect model.nodes()[0].log_weights[1..] == [0.0, 0.0]
  expect model.nodes()[1].log_weights == [0.0, 0.0, 0.0]
}

test "huge evidence rounds the labels that it's against, where the README says it does" {
  (huge, step) = each((1e12, 1.0 / 8192.0), (1e15, 0.125), (1e17, 16.0))
  var model = Model.new(3, 3)
  model.forbid(0, 0)
  for node in 0..2 { model.add_log_evidence(node, [huge, 0.0, 3.0.ln()]) }
  model.forbid(1, 0)
  model.add_log_evidence(2, [-1e30, 0.0, 3.0.ln()])
  leads = model.nodes().map(node => node.log_weights[2] - node.log_weights[1])
  expect leads == [3.0.ln(), (3.0.ln() / step).round() * step, 3.0.ln()]
}

test "a bond's chance is 1 - e^-strength, as nearly as a float can say" {
  strength = each(0.01, 1.0, 5.0, 12.0, 20.0, 30.0, 36.0, 37.0, 38.0, 45.0, 700.0)
  expect (1.0 - bond_chance(strength)).is_near((-strength).exp(), F64.epsilon() / 2.0)
}

test "the weakest link still has its pull" {
  strength = each(1e-300, 1e-20, 1e-9)
  expect (bond_chance(strength) / strength).is_near(1.0, 1e-9)
}
