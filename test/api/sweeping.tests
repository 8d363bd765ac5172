import clumps { Chain, Label, Model, Start, SweepKind }
import ../helpers/chances { follows, is_as_expected, shares_of }
import ../helpers/slow_model { Knowledge, Sketch, SlowModel, SmallLabel }

test "every labeling is allowed, and its count matches a fresh one" (
  sketch: Sketch,
  seed: Int,
  everywhere: SmallLabel?,
) {
  slow = sketch.slow_model()
  start: Start = if everywhere is some(label) { :all(label) } else { :random }
  var chain = Chain.new(slow.model(), seed, start, each(SweepKind.all))
  for _ in 0..12 {
    expect slow.is_allowed(chain.labels)
    expect chain.agreeing_links == slow.agreeing_links(chain.labels)
    chain.sweep()
  }
}

// The furthest that any labeling's share of a chain's sweeps is from its exact chance.
fn worst_error(slow: SlowModel, sweeps: Int, kind: SweepKind) -> F64 {
  var chain = Chain.new(slow.model(), 1, :random, kind), counts = Map<List<Label>, Int>()
  for _ in 0..sweeps {
    chain.sweep()
    counts.increment(chain.labels)
  }

  var worst = 0.0
  for labels, chance in slow.chances() {
    worst = max(worst, (F64(counts.get(labels) else 0) / F64(sweeps) - chance).abs())
  }

  worst
}

// These allow about four standard errors for the likeliest labeling.
test "labelings come up as often as they should" {
  free: List<F64> = [1.0, 1.0, 1.0]
  slow = each(
    // A pair, whose link is split in two, with a loop that should make no difference.
    SlowModel { links: [(0, 1, 0.5), (1, 0, 0.7), (1, 1, 3.0)], weights: [free, free] },
    // A ring that's pulled two ways by its pins.
    SlowModel {
      links: [(0, 1, 0.9), (1, 2, 0.3), (2, 3, 1.1), (3, 0, 0.6)],
      weights: [[1.0, 0.0, 0.0], free, [0.0, 0.0, 1.0], free],
    },
    // A path whose nodes have no label in common.
    SlowModel {
      links: [(0, 2, 1.0), (2, 1, 1.0)],
      weights: [[0.0, 1.0, 1.0], [1.0, 0.0, 1.0], [1.0, 1.0, 0.0]],
    },
    // A star with conflicting evidence, and a node by itself.
    SlowModel {
      links: [(3, 0, 1.5), (3, 1, 0.8), (3, 2, 0.2)],
      weights: [[4.0, 1.0], [1.0, 3.0], [0.5, 0.6], [1.0, 1.0], [1.0, 9.0]],
    },
  )

  expect worst_error(slow, 60_000, each(SweepKind.all)) < 0.012
}

test "they do on a triangle, whatever is known of its nodes" (nodes: [Knowledge; 3]) {
  links: List<(Int, Int, F64)> = [(0, 1, 0.3), (1, 2, 0.6), (2, 0, 0.9)]
  slow = SlowModel { links, weights: nodes.map(node => node.weights()) }
  expect worst_error(slow, 8000, each(SweepKind.all)) < 0.05
}

// Onsager's solution gives the share of agreeing links in an endless grid with two labels. At the
// critical strength, where changing one node at a time is slowest, it's (1 + 1/√2) / 2. Wrapping
// this grid around leaves it about 0.005 above that.
test "a grid at its critical strength agrees as often as theory says" {
  side = 32
  strength = (1.0 + 2.0.sqrt()).ln()
  var model = Model.grid(side, side, 2, strength)
  for at in 0..side {
    model.link(at * side, at * side + side - 1, strength)
    model.link(at, at + side * (side - 1), strength)
  }

  var chain = Chain.new(model, 1, :random, each(SweepKind.all)), total = 0
  for _ in 0..100 { chain.sweep() }
  for _ in 0..3000 {
    chain.sweep()
    total += chain.agreeing_links
  }

  share = F64(total) / F64(3000 * model.link_count())
  expect share.is_near((1.0 + 0.5.sqrt()) / 2.0 + 0.005, 0.005)
}

// With no links, each node is a cluster by itself, and so one sweep makes many independent draws.
test "nodes that nothing is known about take all labels alike, however many there are" {
  (label_count, bands) = each((11, 11), (300, 300), (100_000, 100), ((1 << 32) - 1, 255))
  even = List.filled(bands, 1.0 / F64(bands))
  var chain = Chain.new(Model.new(30_000, label_count), 1, :random, each(SweepKind.all))
  expect follows(chain.labels, label_count, even)
  chain.sweep()
  expect follows(chain.labels, label_count, even)
}

test "bans and evidence are honored among hundreds of labels" {
  label_count = 300
  bans = List.filled_by(label_count, label => if label % 7 == 2 { 0.0 } else { 1.0 })
  leanings = List.filled_by(label_count, label => F64(1 + label % 4))
  both = List.filled_by(label_count, label => bans[label] * leanings[label])
  weights = each(bans, leanings, both)
  var model = Model.new(12_000, label_count)
  for node in 0..model.node_count() { model.add_evidence(node, weights) }

  // A random start pays no heed to evidence, except where it forbids.
  allowed = shares_of(weights.map(weight => min(weight, 1.0)))
  if weights[2] == 0.0 {
    expect follows(Chain.new(model, 1, :all(2)).labels, label_count, allowed)
  }

  var chain = Chain.new(model, 1, :random, each(SweepKind.all))
  expect follows(chain.labels, label_count, allowed)
  chain.sweep()
  expect follows(chain.labels, label_count, shares_of(weights))
}

test "a start at the favorites takes each node's best allowed labels alike" (known: Knowledge) {
  weights = known.weights()
  model = SlowModel { links: [], weights: List.filled(3000, weights) }.model()
  best = shares_of(weights.map(weight => F64(Int(weights.all(other => other <= weight)))))
  expect follows(Chain.new(model, 1, :favorites).labels, 3, best)
}

test "a cluster of several nodes can take any of many labels" {
  var model = Model.new(6000, 40)
  for node in 0..6000 by 2 { model.link(node, node + 1, 1000.0) }

  var chain = Chain.new(model, 1, :all(39))
  chain.sweep()
  expect chain.agreeing_links == 3000
  expect follows(chain.labels.chunks(2).map(pair => pair[0]), 40, List.filled(40, 1.0 / 40.0))
}

// The ends of each pair begin by agreeing, and their evidence parts them unless they're bonded.
test "a link lets go as often as its strength says" {
  pairs = 40_000
  strength = each(0.002, 0.1, 2.0, 4.0, 6.5, 50.0)
  var model = Model.new(2 * pairs, 2)
  for node in 0..2 * pairs by 2 {
    model.link(node, node + 1, strength)
    model.add_log_evidence(node, [0.0, -500.0])
    model.add_log_evidence(node + 1, [-500.0, 0.0])
  }

  var chain = Chain.new(model, 1, :all(0))
  chain.sweep()
  expect is_as_expected(pairs - chain.agreeing_links, pairs, (-strength).exp())
}

test "strong evidence at bonded nodes cancels, and what's left over decides" {
  pairs = 4000
  pull = each(3.0, 60.0, 900.0, 1e9)
  var model = Model.new(2 * pairs, 2)
  for node in 0..2 * pairs by 2 {
    model.link(node, node + 1, 1e12)
    model.add_log_evidence(node, [pull + 3.0.ln(), 0.0])
    model.add_log_evidence(node + 1, [0.0, pull])
  }

  var chain = Chain.new(model, 1, :all(1))
  chain.sweep()
  expect follows(chain.labels.chunks(2).map(pair => pair[0]), 2, [0.75, 0.25])
}
