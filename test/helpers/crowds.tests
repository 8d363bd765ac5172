// Models in which many nodes are all linked, where chains easily get stuck.

import clumps { Model }

pub fn link_all(edit model: Model, first: Int, end: Int, strength: F64) {
  for a in first..end {
    for b in a + 1..end { model.link(a, b, strength) }
  }
}

// Thirty people who are all linked. Node 2 is pinned to 6, and those after it lean that way too.
pub fn town() -> Model {
  var model = Model.new(30, 10)
  link_all(edit model, 0, 30, 1.0)
  for node in 3..30 {
    model.add_evidence(node, List.filled_by(10, label => if label == 6 { 1.5 } else { 1.0 }))
  }

  model.pin(2, 6)
  model
}

// Two towns of 30, with 20 links between them and room for more nodes after them.
pub fn two_towns(node_count: Int, label_count: Int) -> Model {
  var model = Model.new(node_count, label_count)
  link_all(edit model, 0, 30, 1.0)
  link_all(edit model, 30, 60, 1.0)
  for a in 0..20 { model.link(a, 30 + a, 1.0) }
  model
}

// When 200 nodes are all linked at this strength and allow ten labels, one big patch and an even
// mix are both stable (Gore and Jerrum, 1999).
pub fn two_phases(label_count: Int) -> Model {
  var model = Model.new(200, label_count)
  link_all(edit model, 0, 200, 5.1 / 200.0)
  model
}
