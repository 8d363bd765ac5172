import clumps { Chain, Model, Patch }
import ../helpers/slow_model { Sketch }

test "nodes with the same label are separate patches unless agreeing links join them" {
  var model = Model.new(6, 2)
  for node in 1..5 { model.link(node - 1, node, 0.0) }
  expect Chain.new(model, 1, :given([1, 0, 1, 1, 1, 1])).patches() == [
    Patch { label: 1, size: 3, first_node: 2 },
    Patch { label: 1, size: 1, first_node: 0 },
    Patch { label: 0, size: 1, first_node: 1 },
    Patch { label: 1, size: 1, first_node: 5 },
  ]
}

test "an empty graph has no patches" { expect Chain.new(Model.new(0, 2), 1).patches().is_empty() }

test "patches match a slow search" (sketch: Sketch, seed: Int) {
  slow = sketch.slow_model()
  var chain = Chain.new(slow.model(), seed)
  for _ in 0..4 {
    expect chain.patches() == slow.patches(chain.labels)
    chain.sweep()
  }
}
