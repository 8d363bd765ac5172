import clumps { Chain, Label, Model }
import ../helpers/chances { is_as_expected }
import ../helpers/slow_model { SlowModel, Sketch }

// The nodes that these two can reach by agreeing links of at least this strength.
fn reach(slow: SlowModel, labels: [Label], ends: [Int], least: F64) -> Set<Int> {
  var nodes = Set.of(ends)
  for _ in labels {
    for (a, b, strength) in slow.links {
      if strength >= least and labels[a] == labels[b] and (nodes.has(a) or nodes.has(b)) {
        nodes.extend([a, b])
      }
    }
  }

  nodes
}

test "in a joined start, a link only gives way to bans and to links that are as strong" (
  sketch: Sketch,
  seed: Int,
) {
  slow = sketch.slow_model()
  labels = Chain.new(slow.model(), seed, :joined).labels
  expect slow.is_allowed(labels)
  expect slow.links.all(((a, b, strength)) => {
    nodes = reach(slow, labels, [a, b], strength)
    labels[a] == labels[b]
      or [0, 1, 2].all(label => nodes.any(node => slow.weights[node][label] == 0.0))
  })
}

test "a node that's linked alike to two pins starts with either as often" {
  var model = Model.new(2000, 20)
  model.pin(0, 4)
  model.pin(1, 9)
  for node in 2..2000 {
    model.link(0, node, 2.0)
    model.link(1, node, 2.0)
  }

  labels = Chain.new(model, 1, :joined).labels[2..]
  expect labels.all(label => label == 4 or label == 9)
  expect is_as_expected(labels.count(label => label == 4), 1998, 0.5)
}
