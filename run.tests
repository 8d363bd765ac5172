import ./model { Model, pinned_grid }

test "a run reports the draws that a chain makes after its burn-in" (seed: Int) {
  var chain = Chain.new(pinned_grid(), seed)
  run = Run.of(chain, 3, 10, 10)
  for _ in 0..3 { chain.sweep() }
  expect run.labelings.size == 10
  for labeling in run.labelings {
    chain.sweep()
    expect labeling.labels == chain.labels and labeling.patches == chain.patches()
    expect labeling.agreeing_links == chain.agreeing_links
  }

  node = each(0..12)
  label = each(0..3)
  seen = run.labelings.count(labeling => labeling.labels[node] == label)
  expect run.frequencies(node)[label] == F64(seen) / 10.0
  expect run.agreement() == F64(run.labelings.sum(labeling => labeling.agreeing_links)) / 170.0
}

test "the labelings that are kept are evenly spaced, and end with the last draw" {
  chain = Chain.new(pinned_grid(), 1)
  all = Run.of(chain, 0, 10, 10).labelings
  expect Run.of(chain, 0, 10, 3).labelings == [all[3], all[6], all[9]]
  expect Run.of(chain, 0, 10, 1).labelings == [all[9]]
  expect Run.of(chain, 0, 10, 0).labelings.is_empty()
}

test "with no links, the agreement is 0" {
  expect Run.of(Chain.new(Model.new(2, 2), 1), 0, 5, 0).agreement() == 0.0
}
