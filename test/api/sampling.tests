import clumps { Model, Settings, Start, SweepKind, contrasting_starts, sample }
import ../helpers/outcomes { refusal_of, report_of }
import ../helpers/slow_model { SlowModel, Sketch }

test "chains on an easy graph settle on the exact frequencies" {
  slow = SlowModel {
    links: [(0, 1, 1.0), (1, 2, 0.5), (2, 3, 1.0), (1, 3, 0.3)],
    weights: [[0.0, 1.0, 0.0], [1.0, 1.0, 1.0], [1.0, 0.0, 1.0], [1.0, 2.0, 6.0]],
  }

  outcome = sample(slow.model(), Settings { draws: 10_000, threshold: 0.05 })
  expect outcome is :settled(_)
  report = report_of(outcome)
  expect report.frequencies(0) == [0.0, 1.0, 0.0] and report.frequencies(2)[1] == 0.0
  expect report.likeliest_labels() == [1, 1, 2, 2]
  for node, exact in slow.chances_at_each_node() {
    for label in 0..3 {
      expect report.frequencies(node)[label].is_near(exact[label], 0.015)
    }
  }
}

// Node 1 is equally likely to side with either pin, but whichever bond it makes never breaks.
test "chains that are stuck in different places are unsettled, and the stuck node is named" {
  var model = Model.new(4, 2)
  model.pin(0, 0)
  model.pin(2, 1)
  model.link(0, 1, 60.0)
  model.link(1, 2, 60.0)
  outcome = sample(model, Settings { threshold: 0.99 })
  expect outcome is :unsettled(_)
  comparison = report_of(outcome).comparison
  expect comparison.frequency_gap == 1.0 and comparison.unsettled_nodes() == [1]
}

// One chain stays at [0, 0, 1, 0], and the other at [0, 1, 1, 0].
test "a node's agreement counts a repeated link each time, a loop once, and no links as 0" {
  var model = Model.new(4, 2)
  for (node, label) in [(0, 0), (2, 1), (3, 0)] { model.pin(node, label) }
  for (a, b) in [(0, 1), (1, 2), (1, 2), (0, 0)] { model.link(a, b, 60.0) }
  settings = Settings { threshold: 0.5, starts: [:all(0), :all(1)] }
  outcome = sample(copy model, settings)
  expect outcome is :unsettled(_)
  comparison = report_of(outcome).comparison
  expect comparison.node_agreement_gaps == [0.5, 1.0 / 3.0, 1.0, 0.0]
  expect comparison.widest_node_agreement_gap == 1.0
  expect comparison.agreement_gap == 0.25 and comparison.node_gaps == [0.0, 1.0, 0.0, 0.0]
  expect comparison.unsettled_agreement_nodes() == [2] and comparison.unsettled_nodes() == [1]
  expect sample(model, Settings { ..settings, threshold: 1.0 }) is :settled(_)
}

test "chance alone doesn't unsettle the nodes' agreement on a small critical grid" {
  outcome = sample(Model.grid(12, 12, 2, 0.88), Settings { seed: 1 })
  expect outcome is :settled(_)
  expect report_of(outcome).comparison.widest_node_agreement_gap.round_to(3) == 0.047
}

// Two linked nodes, whose evidence pulls them apart by e^pull each.
fn tug_of_war(strength: F64, pull: F64) -> Model {
  var model = Model.new(2, 2)
  model.link(0, 1, strength)
  model.add_log_evidence(0, [0.0, -pull])
  model.add_log_evidence(1, [-pull, 0.0])
  model
}

// A chain that begins with the nodes apart stays so, since it has no agreement to bond.
test "in a tug of war, chains don't settle on evidence that the link outweighs" (seed: Int) {
  (strength, pull) = each((30.0, 15.0), (100.0, 60.0), (1e6, 1e5))
  settings = Settings { seed, burn_in: 10, draws: 100, threshold: 0.5 }
  outcome = sample(tug_of_war(strength, pull), settings)
  runs = report_of(outcome).runs
  expect runs[1].agreement() == 1.0 and runs[2].agreement() == 1.0
  if runs[0].agreement() < 0.5 { expect outcome is :unsettled(_) }
}

test "a start that follows the evidence shows up chains that a weaker link holds" (seed: Int) {
  settings = Settings { seed, burn_in: 10, draws: 100, starts: [:all(0), :given([0, 1])] }
  outcome = sample(tug_of_war(40.0, 60.0), settings)
  expect outcome is :unsettled(_)
  expect report_of(outcome).runs.map(run => run.agreement()) == [1.0, 0.0]
}

// When every node is linked to every other, with ten labels and this strength, one big patch and an
// even mix are both stable (Gore and Jerrum, 1999). The big patch still changes its label freely.
test "chains in different phases are unsettled, though their frequencies match" {
  var model = Model.new(200, 10)
  for a in 0..200 {
    for b in 0..a { model.link(a, b, 5.1 / 200.0) }
  }

  outcome =
    sample(model, Settings { burn_in: 0, draws: 200, threshold: 0.25, starts: [:random, :all(0)] })
  expect outcome is :unsettled(_)
  comparison = report_of(outcome).comparison
  expect comparison.unsettled_nodes().is_empty() and comparison.agreement_gap > 0.25
}

type Tenths = Int where 0 <= it <= 10

test "a report matches what its labelings show" (sketch: Sketch, seed: Int, tenths: Tenths) {
  slow = sketch.slow_model()
  settings = Settings {
    seed,
    burn_in: 2,
    draws: 10,
    labelings_per_chain: 10,
    threshold: F64(tenths) / 10.0,
    sweep_kind: each(SweepKind.all),
  }

  outcome = sample(slow.model(), settings)
  report = report_of(outcome)
  labelings = report.labelings()
  draws = if sketch.nodes.any(known => known is :favors(_) | :ranks(_)) { 50 } else { 40 }
  expect labelings.size == draws
  for labeling in labelings {
    expect slow.is_allowed(labeling.labels)
    expect labeling.agreeing_links == slow.agreeing_links(labeling.labels)
    expect labeling.patches == slow.patches(labeling.labels)
  }

  var unsettled_nodes = List<Int>()
  for node in 0..6 {
    counts = [0, 1, 2].map(label => labelings.count(drawn => drawn.labels[node] == label))
    expect report.frequencies(node) == counts.map(count => F64(count) / F64(draws))
    likeliest = Int(report.likeliest_labels()[node])
    expect counts.find_where(count => count == counts.max()) == likeliest
    for label in 0..3 {
      by_chain = report.runs.map(run => run.labelings.count(drawn => drawn.labels[node] == label))
      if differ_by_more(by_chain, tenths) { unsettled_nodes.push_unique(node) }
    }
  }

  var nodes_in_doubt = List<Int>()
  for node in 0..6 {
    own = slow.around(node)
    by_chain = report.runs.map(run => run.labelings.sum(drawn => own.agreeing_links(drawn.labels)))
    if differ_by_more(by_chain, tenths * own.links.size) { nodes_in_doubt.push(node) }
    gap = (by_chain.max() else 0) - (by_chain.min() else 0)
    share = if own.links.is_empty() { 0.0 } else { F64(gap) / F64(10 * own.links.size) }
    expect report.comparison.node_agreement_gaps[node] == share
  }

  agreeing = report.runs.map(run => run.labelings.sum(drawn => drawn.agreeing_links))
  expect report.comparison.unsettled_nodes() == unsettled_nodes
  expect report.comparison.unsettled_agreement_nodes() == nodes_in_doubt
  expect report.comparison.node_agreement_gaps.max() == report.comparison.widest_node_agreement_gap
  expect (outcome is :unsettled(_))
    == (unsettled_nodes.size > 0
      or nodes_in_doubt.size > 0
      or differ_by_more(agreeing, tenths * slow.links.size))
}

fn differ_by_more(values: [Int], limit: Int) -> Bool {
  values.any(a => values.any(b => a - b > limit))
}

test "a seed repeats its answer, and no two chains share their random numbers" {
  model = Model.grid(8, 8, 3, 0.5)
  settings = Settings { seed: 5, burn_in: 0, draws: 3, starts: [:random, :random] }
  first = report_of(sample(model, settings)).labelings()
  expect first == report_of(sample(model, settings)).labelings()
  next = report_of(sample(model, Settings { ..settings, seed: 6 })).labelings()
  expect Set.of((first + next).map(labeling => labeling.labels)).size == 4
}

test "however many chains there are, each has its own random numbers" {
  settings = Settings { burn_in: 0, draws: 1, starts: List.filled(300, Start.all(0)) }
  labelings = report_of(sample(Model.grid(8, 8, 3, 0.5), settings)).labelings()
  expect Set.of(labelings.map(labeling => labeling.labels)).size == 300
}

test "the default starts cover each label, or a spread of them if there are many" {
  expect contrasting_starts(Model.new(1, 2)) == [:random, :all(0), :all(1)]
  expect contrasting_starts(Model.new(1, 256)).size == 8
  expect contrasting_starts(Model.new(1, 256), 2) == [:random, :all(0), :all(128)]
  expect contrasting_starts(Model.new(1, 13))[1..] == [0, 1, 3, 5, 7, 9, 11].map(n => Start.all(n))
}

fn all_labels(starts: [Start]) -> List<Int> {
  starts.filter_map(start => if start is :all(label) { some(label) } else { none })
}

test "with any pin or ban, the default starts cover up to 32 labels, and join beyond that" {
  label_count = each(8, 10, 32, 33, 100)
  var model = Model.new(2, label_count)
  match each(0..3) {
    0 => model.pin(1, 3)
    1 => model.forbid(1, 3)
    else => model.add_evidence(1, List.filled_by(label_count, label => F64(label)))
  }

  starts = contrasting_starts(model)
  expect all_labels(starts).size == min(label_count, 32)
  expect starts.has(:joined) == (label_count > 32)
  expect label_count > 32 or all_labels(starts) == List.filled_by(label_count, label => label)
}

test "evidence that forbids nothing doesn't add to the seven labels that have a start" {
  var model = Model.new(1, 13)
  model.add_evidence(0, List.filled_by(13, label => F64(label + 1)))
  expect all_labels(contrasting_starts(model)) == [0, 1, 3, 5, 7, 9, 11]
}

test "pinned labels get their starts first, and the others are evenly spaced" {
  var model = Model.new(4, 100)
  model.pin(0, 43)
  model.pin(1, 41)
  model.pin(2, 43)
  model.forbid(3, 7)
  starts = contrasting_starts(model)
  expect all_labels(starts).size == 32 and starts.last() == :joined
  expect starts.has(:all(41)) and starts.has(:all(43))
  expect contrasting_starts(model, 2) == [:random, :all(41), :all(43), :joined]
  expect contrasting_starts(model, 0) == [:random, :joined]
  expect all_labels(contrasting_starts(model, 7)) == [0, 19, 39, 41, 43, 60, 80]
  expect all_labels(contrasting_starts(model, 500)).size == 100
}

type Twelfth = Int where 0 <= it < 12

test "the labels that get a start are those of a slow search" (pins: List<Twelfth>, by_bans: Bool) {
  var model = Model.new(pins.size, 12)
  for node, pin in pins {
    if not by_bans { model.pin(node, pin) }
    for label in 0..12 {
      if by_bans and label != pin { model.forbid(node, label) }
    }
  }

  most_labels = each(0..14)
  var expected = List<Int>()
  for is_pinned in [true, false] {
    kind =
      List.filled_by(12, label => label).filter(label => pins.any(pin => pin == label) == is_pinned)
    room = min(most_labels - expected.size, kind.size)
    for at in 0..room { expected.push(kind[at * kind.size / room]) }
  }

  expect all_labels(contrasting_starts(model, most_labels)) == expected.sorted()
}

test "picking the starts takes no longer with billions of labels" {
  expect all_labels(contrasting_starts(Model.new(1000, u32.max_value()), 3))
    == [0, 1_431_655_765, 2_863_311_530]
}

test "the default starts end with the nodes' favorites, once there's evidence" {
  var model = Model.new(2, 2)
  model.pin(0, 1)
  expect contrasting_starts(model) == [:random, :all(0), :all(1)]
  model.add_evidence(1, [1.0, 2.0])
  expect contrasting_starts(model) == [:random, :all(0), :all(1), :favorites]
}

test "the default starts join the nodes, if there are bans and some labels have no start" {
  var model = Model.new(2, 3)
  expect contrasting_starts(model, 1) == [:random, :all(0)]
  model.forbid(0, 1)
  expect contrasting_starts(model, 1) == [:random, :all(0), :joined]
  expect not contrasting_starts(model, 3).has(:joined)
}

test "evidence adds the favorites to the default starts, even if its weights are all equal" {
  var model = Model.new(1, 3)
  model.add_evidence(0, [1.0, 1.0, 1.0])
  expect contrasting_starts(model) == [:random, :all(0), :all(1), :all(2), :favorites]
}

test "a node whose evidence leaves it one label counts as pinned" {
  var model = Model.new(1, 40)
  model.add_evidence(0, List.filled_by(40, label => F64(Int(label == 39))))
  expect contrasting_starts(model, 3) == [:random, :all(0), :all(19), :all(39), :favorites, :joined]
}

test "a graph with no nodes, or with one label, is settled at once" {
  model = each(Model.new(0, 3), Model.grid(2, 2, 1, 1.0))
  expect sample(model, Settings { draws: 1, threshold: 0.0, sweep_kind: each(SweepKind.all) })
    is :settled(_)
}

test "settings that make no sense are refused" {
  model = Model.new(2, 2)
  expect sample(model, Settings { burn_in: -1 }) fails :bad_burn_in(-1)
  expect sample(model, Settings { draws: each(0, 1 << 32) }) fails :bad_draws(_)
  expect sample(model, Settings {
    draws: 3,
    labelings_per_chain: each(-1, 4),
  }) fails :bad_labelings_per_chain(_)

  expect sample(model, Settings { threshold: each(-0.1, 1.05, F64.nan()) }) fails :bad_threshold(_)
  expect sample(model, Settings { starts: [:random] }) fails :too_few_starts(1)
  expect sample(model, Settings { starts: [:random, :all(2)] }) fails :no_such_label(2)
}

test "settings with several faults are refused for the one that's checked first" {
  model = Model.new(2, 2)
  expect refusal_of(() => sample(model, Settings { burn_in: -1, draws: 0 }))
    == "burn_in must be at least 0, not -1"
  expect refusal_of(() => sample(model, Settings { threshold: 2.0, sweep_limit: 0 }))
    == "threshold must be from 0 to 1, not 2"
  expect refusal_of(() => clumps.go_on(report_of(sample(model)), 0, threshold: 2.0))
    == "sweep_limit must cover a round's burn_in and draws, not 0"
}

test "the README's example gives the answer that it shows" {
  var model = Model.new(node_count: 5, label_count: 3)
  for node in 1..5 { model.link(node - 1, node, strength: 1.0) }
  model.pin(0, label: 2)
  model.forbid(2, label: 1)
  model.add_evidence(4, [0.7, 0.2, 0.1])

  outcome = sample(model, Settings { seed: 1, threshold: 0.1 })
  expect outcome is :settled(_)
  report = report_of(outcome)
  expect report.likeliest_labels() == [2, 2, 2, 0, 0]
  expect report.frequencies(2).map(share => share.round_to(2)) == [0.48, 0.0, 0.52]
  drawn = report.labelings()[0]
  expect drawn.labels == [2, 0, 0, 1, 1] and drawn.patches.map(patch => patch.size) == [2, 2, 1]
}
