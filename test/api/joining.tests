import clumps { Chain, Label, Model }
import ./chances { is_as_expected }
import ./plain { Plain, Sketch }

// The nodes that these two can reach by agreeing links of at least this strength.
fn reach(plain: Plain, labels: [Label], ends: [Int], least: F64) -> Set<Int> {
  var nodes = Set.of(ends)
  for _ in labels {
    for (a, b, strength) in plain.links {
      if strength >= least and labels[a] == labels[b] and (nodes.has(a) or nodes.has(b)) {
        nodes.extend([a, b])
      }
    }
  }

  nodes
}

test "in a joined start, a link only gives way to bans and to links that are as strong" (
  sketch: Sketch,
  seed: Int,
) {
  plain = sketch.plain()
  labels = Chain.new(plain.model(), seed, :joined).labels
  expect plain.is_allowed(labels)
  expect plain.links.all(((a, b, strength)) => {
    nodes = reach(plain, labels, [a, b], strength)
    labels[a] == labels[b]
      or [0, 1, 2].all(label => nodes.any(node => plain.weights[node][label] == 0.0))
  })
}

test "a node that's linked alike to two pins starts with either as often" {
  var model = Model.new(2000, 20)
  model.pin(0, 4)
  model.pin(1, 9)
  for node in 2..2000 {
    model.link(0, node, 2.0)
    model.link(1, node, 2.0)
  }

  labels = Chain.new(model, 1, :joined).labels[2..]
  expect labels.all(label => label == 4 or label == 9)
  expect is_as_expected(labels.count(label => label == 4), 1998, 0.5)
}
