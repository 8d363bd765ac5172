import clumps { Chain, Label, Model, Start }
import ./plain { Knowledge, Plain, Sketch, SmallLabel }

test "every labeling is allowed, and its count matches a fresh one" (
  sketch: Sketch,
  seed: Int,
  everywhere: SmallLabel?,
) {
  plain = sketch.plain()
  start: Start = if everywhere is some(label) { :all(label) } else { :random }
  var chain = Chain.new(plain.model(), seed, start)
  for _ in 0..12 {
    expect plain.is_allowed(chain.labels)
    expect chain.agreeing_links == plain.agreeing_links(chain.labels)
    chain.sweep()
  }
}

// The furthest that any labeling's share of a chain's sweeps is from its exact chance.
fn worst_error(plain: Plain, sweeps: Int) -> F64 {
  var chain = Chain.new(plain.model(), 1), counts = Map<List<Label>, Int>()
  for _ in 0..sweeps {
    chain.sweep()
    counts.increment(chain.labels)
  }

  var worst = 0.0
  for labels, chance in plain.chances() {
    worst = max(worst, (F64(counts.get(labels) else 0) / F64(sweeps) - chance).abs())
  }

  worst
}

// These allow about four standard errors for the likeliest labeling.
test "labelings come up as often as they should" {
  free: List<F64> = [1.0, 1.0, 1.0]
  plain = each(
    // A pair, whose link is split in two, with a loop that should make no difference.
    Plain { links: [(0, 1, 0.5), (1, 0, 0.7), (1, 1, 3.0)], weights: [free, free] },
    // A ring that's pulled two ways by its pins.
    Plain {
      links: [(0, 1, 0.9), (1, 2, 0.3), (2, 3, 1.1), (3, 0, 0.6)],
      weights: [[1.0, 0.0, 0.0], free, [0.0, 0.0, 1.0], free],
    },
    // A path whose nodes have no label in common.
    Plain {
      links: [(0, 2, 1.0), (2, 1, 1.0)],
      weights: [[0.0, 1.0, 1.0], [1.0, 0.0, 1.0], [1.0, 1.0, 0.0]],
    },
    // A star with conflicting evidence, and a node by itself.
    Plain {
      links: [(3, 0, 1.5), (3, 1, 0.8), (3, 2, 0.2)],
      weights: [[4.0, 1.0], [1.0, 3.0], [0.5, 0.6], [1.0, 1.0], [1.0, 9.0]],
    },
  )

  expect worst_error(plain, 60_000) < 0.012
}

test "they do on a triangle, whatever is known of its nodes" (nodes: [Knowledge; 3]) {
  links: List<(Int, Int, F64)> = [(0, 1, 0.3), (1, 2, 0.6), (2, 0, 0.9)]
  expect worst_error(Plain { links, weights: nodes.map(node => node.weights()) }, 8000) < 0.05
}

// Onsager's solution gives the share of agreeing links in an endless grid with two labels. At the
// critical strength, where changing one node at a time is slowest, it's (1 + 1/√2) / 2. Wrapping
// this grid around leaves it about 0.005 above that.
test "a grid at its critical strength agrees as often as theory says" {
  side = 32
  strength = (1.0 + 2.0.sqrt()).ln()
  var model = Model.grid(side, side, 2, strength)
  for at in 0..side {
    model.link(at * side, at * side + side - 1, strength)
    model.link(at, at + side * (side - 1), strength)
  }

  var chain = Chain.new(model, 1), total = 0
  for _ in 0..100 { chain.sweep() }
  for _ in 0..3000 {
    chain.sweep()
    total += chain.agreeing_links
  }

  share = F64(total) / F64(3000 * model.link_count())
  expect share.is_near((1.0 + 0.5.sqrt()) / 2.0 + 0.005, 0.005)
}
