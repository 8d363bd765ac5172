import clumps { Model, Settings, Start, SweepKind, sample }
import ../helpers/outcomes { refusal_of, report_of }
import ../helpers/slow_model { Sketch, SlowModel }

test "chains on an easy graph settle on the exact frequencies" {
  slow = SlowModel {
    links: [(0, 1, 1.0), (1, 2, 0.5), (2, 3, 1.0), (1, 3, 0.3)],
    weights: [[0.0, 1.0, 0.0], [1.0, 1.0, 1.0], [1.0, 0.0, 1.0], [1.0, 2.0, 6.0]],
  }

  outcome = sample(slow.model(), Settings { draws: 10_000, threshold: 0.05 })
  expect outcome is :settled(_)
  report = report_of(outcome)
  expect report.frequencies(0) == [0.0, 1.0, 0.0] and report.frequencies(2)[1] == 0.0
  expect report.likeliest_labels() == [1, 1, 2, 2]
  for node, exact in slow.chances_at_each_node() {
    for label in 0..3 {
      expect report.frequencies(node)[label].is_near(exact[label], 0.015)
    }
  }
}

// Node 1 is equally likely to side with either pin, but whichever bond it makes never breaks.
test "chains that are stuck in different places are unsettled, and the stuck node is named" {
  var model = Model.new(4, 2)
  model.pin(0, 0)
  model.pin(2, 1)
  model.link(0, 1, 60.0)
  model.link(1, 2, 60.0)
  outcome = sample(model, Settings { threshold: 0.99 })
  expect outcome is :unsettled(_)
  comparison = report_of(outcome).comparison
  expect comparison.frequency_gap == 1.0 and comparison.unsettled_nodes() == [1]
}

// One chain stays at [0, 0, 1, 0], and the other at [0, 1, 1, 0].
test "a node's agreement counts a repeated link each time, a loop once, and no links as 0" {
  var model = Model.new(4, 2)
  for (node, label) in [(0, 0), (2, 1), (3, 0)] { model.pin(node, label) }
  for (a, b) in [(0, 1), (1, 2), (1, 2), (0, 0)] { model.link(a, b, 60.0) }
  settings = Settings { threshold: 0.5, starts: [:all(0), :all(1)] }
  outcome = sample(copy model, settings)
  expect outcome is :unsettled(_)
  comparison = report_of(outcome).comparison
  expect comparison.node_agreement_gaps == [0.5, 1.0 / 3.0, 1.0, 0.0]
  expect comparison.widest_node_agreement_gap == 1.0
  expect comparison.agreement_gap == 0.25 and comparison.node_gaps == [0.0, 1.0, 0.0, 0.0]
  expect comparison.unsettled_agreement_nodes() == [2] and comparison.unsettled_nodes() == [1]
  expect sample(model, Settings { ..settings, threshold: 1.0 }) is :settled(_)
}

test "chance alone doesn't unsettle the nodes' agreement on a small critical grid" {
  outcome = sample(Model.grid(12, 12, 2, 0.88), Settings { seed: 1 })
  expect outcome is :settled(_)
  expect report_of(outcome).comparison.widest_node_agreement_gap.round_to(3) == 0.047
}

type Tenths = Int where 0 <= it <= 10

test "a report matches what its labelings show" (sketch: Sketch, seed: Int, tenths: Tenths) {
  slow = sketch.slow_model()
  settings = Settings {
    seed,
    burn_in: 2,
    draws: 10,
    labelings_per_chain: 10,
    threshold: F64(tenths) / 10.0,
    sweep_kind: each(SweepKind.all),
  }

  outcome = sample(slow.model(), settings)
  report = report_of(outcome)
  labelings = report.labelings()
  draws = if sketch.nodes.any(known => known is :favors(_) | :ranks(_)) { 50 } else { 40 }
  expect labelings.size == draws
  for labeling in labelings {
    expect slow.is_allowed(labeling.labels)
    expect labeling.agreeing_links == slow.agreeing_links(labeling.labels)
    expect labeling.patches == slow.patches(labeling.labels)
  }

  var unsettled_nodes = List<Int>()
  for node in 0..6 {
    counts = [0, 1, 2].map(label => labelings.count(drawn => drawn.labels[node] == label))
    expect report.frequencies(node) == counts.map(count => F64(count) / F64(draws))
    likeliest = Int(report.likeliest_labels()[node])
    expect counts.find_where(count => count == counts.max()) == likeliest
    for label in 0..3 {
      by_chain = report.runs.map(run => run.labelings.count(drawn => drawn.labels[node] == label))
      if differ_by_more(by_chain, tenths) { unsettled_nodes.push_unique(node) }
    }
  }

  var nodes_in_doubt = List<Int>()
  for node in 0..6 {
    own = slow.around(node)
    by_chain = report.runs.map(run => run.labelings.sum(drawn => own.agreeing_links(drawn.labels)))
    if differ_by_more(by_chain, tenths * own.links.size) { nodes_in_doubt.push(node) }
    gap = (by_chain.max() else 0) - (by_chain.min() else 0)
    share = if own.links.is_empty() { 0.0 } else { F64(gap) / F64(10 * own.links.size) }
    expect report.comparison.node_agreement_gaps[node] == share
  }

  agreeing = report.runs.map(run => run.labelings.sum(drawn => drawn.agreeing_links))
  expect report.comparison.unsettled_nodes() == unsettled_nodes
  expect report.comparison.unsettled_agreement_nodes() == nodes_in_doubt
  expect report.comparison.node_agreement_gaps.max() == report.comparison.widest_node_agreement_gap
  expect (outcome is :unsettled(_))
    == (unsettled_nodes.size > 0
      or nodes_in_doubt.size > 0
      or differ_by_more(agreeing, tenths * slow.links.size))
}

fn differ_by_more(values: [Int], limit: Int) -> Bool {
  values.any(a => values.any(b => a - b > limit))
}

test "a seed repeats its answer, and no two chains share their random numbers" {
  model = Model.grid(8, 8, 3, 0.5)
  settings = Settings { seed: 5, burn_in: 0, draws: 3, starts: [:random, :random] }
  first = report_of(sample(model, settings)).labelings()
  expect first == report_of(sample(model, settings)).labelings()
  next = report_of(sample(model, Settings { ..settings, seed: 6 })).labelings()
  expect Set.of((first + next).map(labeling => labeling.labels)).size == 4
}

test "however many chains there are, each has its own random numbers" {
  settings = Settings { burn_in: 0, draws: 1, starts: List.filled(300, Start.all(0)) }
  labelings = report_of(sample(Model.grid(8, 8, 3, 0.5), settings)).labelings()
  expect Set.of(labelings.map(labeling => labeling.labels)).size == 300
}

test "a graph with no nodes, or with one label, is settled at once" {
  model = each(Model.new(0, 3), Model.grid(2, 2, 1, 1.0))
  expect sample(model, Settings { draws: 1, threshold: 0.0, sweep_kind: each(SweepKind.all) })
    is :settled(_)
}

test "settings that make no sense are refused" {
  model = Model.new(2, 2)
  expect sample(model, Settings { burn_in: -1 }) fails :bad_burn_in(-1)
  expect sample(model, Settings { draws: each(0, 1 << 32) }) fails :bad_draws(_)
  expect sample(model, Settings {
    draws: 3,
    labelings_per_chain: each(-1, 4),
  }) fails :bad_labelings_per_chain(_)

  expect sample(model, Settings { threshold: each(-0.1, 1.05, F64.nan()) }) fails :bad_threshold(_)
  expect sample(model, Settings { starts: [:random] }) fails :too_few_starts(1)
  expect sample(model, Settings { starts: [:random, :all(2)] }) fails :no_such_label(2)
}

test "settings with several faults are refused for the one that's checked first" {
  model = Model.new(2, 2)
  expect refusal_of(() => sample(model, Settings { burn_in: -1, draws: 0 }))
    == "burn_in must be at least 0, not -1"
  expect refusal_of(() => sample(model, Settings { threshold: 2.0, sweep_limit: 0 }))
    == "threshold must be from 0 to 1, not 2"
  expect refusal_of(() => clumps.go_on(report_of(sample(model)), 0, threshold: 2.0))
    == "sweep_limit must cover a round's burn_in and draws, not 0"
}

test "a seed gives the same draws and frequencies that it always has" {
  var model = Model.new(node_count: 5, label_count: 3)
  for node in 1..5 { model.link(node - 1, node, strength: 1.0) }
  model.pin(0, label: 2)
  model.forbid(2, label: 1)
  model.add_evidence(4, [0.7, 0.2, 0.1])

  outcome = sample(model, Settings { seed: 1, threshold: 0.1 })
  expect outcome is :settled(_)
  report = report_of(outcome)
  expect report.likeliest_labels() == [2, 2, 2, 0, 0]
  expect report.frequencies(2).map(share => share.round_to(2)) == [0.48, 0.0, 0.52]
  drawn = report.labelings()[0]
  expect drawn.labels == [2, 0, 0, 1, 1] and drawn.patches.map(patch => patch.size) == [2, 2, 1]
}
