fn path(node_count: Int, label_count: Int, strength: F64) -> Model {
  var model = Model.new(node_count, label_count)
  for node in 1..node_count { model.link(node - 1, node, strength) }
  model
}

test "a chain begins where it's told to, as far as the nodes allow" {
  var model = path(3, 2, 1.0)
  model.forbid(2, 1)
  given = Chain.new(model, 1, :given([0, 1, 0]))
  expect given.labels == [0, 1, 0] and given.agreeing_links == 0
  all_ones = Chain.new(model, 1, :all(1))
  expect all_ones.labels == [1, 1, 0] and all_ones.agreeing_links == 1
}

test "a start that breaks the model's rules is refused" {
  var model = path(2, 2, 1.0)
  model.pin(1, 0)
  expect Chain.new(model, 1, :all(2)) fails :no_such_label(2)
  expect Chain.new(model, 1, :given([0])) fails :wrong_labeling_size(1)
  expect Chain.new(model, 1, :given([0, 1])) fails :not_allowed(1, 1)
  expect Chain.new(model, 1, :given([2, 0])) fails :not_allowed(0, 2)
}

test "a tightly linked graph flips as a whole" {
  var chain = Chain.new(path(50, 3, 1000.0), 1, :all(0), each(SweepKind.all)), seen = Set<Label>()
  for _ in 0..40 {
    chain.sweep()
    expect chain.agreeing_links == 49
    seen.add(chain.labels[0])
  }

  expect seen.size == 3
}

test "a large cluster follows its evidence, though the product of its weights is below any float" {
  var model = path(2001, 2, 1000.0)
  for node in 0..2001 {
    model.add_evidence(node, if node % 2 == 0 { [1e-9, 1.0] } else { [1.0, 1e-9] })
  }

  var chain = Chain.new(model, 1, :all(0))
  chain.sweep()
  expect chain.labels.all(label => label == 1)
}

test "a seed repeats its labelings, and another seed gives others" {
  var chains = [7, 7, 8].map(seed => Chain.new(path(60, 3, 1.0), seed))
  for edit chain in chains { chain.sweep() }
  expect chains[0].labels == chains[1].labels and chains[0].labels != chains[2].labels
}

test "all of a seed's bits count" {
  seeds = [0, 1, -1, 1 << 32, 1 << 62, Int.min_value()]
  expect Set.of(seeds.map(seed => Chain.new(path(60, 3, 1.0), seed).labels)).size == seeds.size
}
