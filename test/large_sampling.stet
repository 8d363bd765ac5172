// Samples a million nodes, in the shapes that are hardest on the clustering: a grid near its
// critical strength with evidence at every cell, one long path, and one hub.

import clumps { Chain, Model, Outcome, Report, Settings, Start, SweepKind }
import random
import ./helpers/checks { check, check_below, check_equal }

const side = 1000
const node_count = side * side

fn grid() -> Model {
  var model = Model.grid(side, side, 4, 1.1), rng = random.new(1)
  for node in 0..node_count {
    model.add_evidence(node, List.filled_by(4, _ => 1.0 + rng.float()))
  }

  model
}

// It's linked from the far end, so that each bond gives the cluster a new lowest node.
fn path() -> Model {
  var model = Model.new(node_count, 4)
  for node in reverse 1..node_count { model.link(node, node - 1, 30.0) }
  model
}

fn hub() -> Model {
  var model = Model.new(node_count, 4)
  for node in 1..node_count { model.link(node_count - 1, node - 1, 2.0) }
  model
}

fn unsettled(what: Str, take outcome: Outcome) -> Report {
  check("{what} is unsettled", outcome is :unsettled(_))
  (:settled(report) | :unsettled(report)) = take outcome
  report
}

// Ten draws are far too few for a million frequencies to agree, so each shape has to be unsettled.
// The fifth chain begins with the pinned label everywhere, so its links soon agree as they should.
fn samples(shape: Str, sweep_kind: SweepKind, take model: Model, agreement: F64? = none) {
  name = "the {shape} with {sweep_kind.name} sweeps"
  model.pin(0, 3)
  chains = clumps.contrasting_starts(model).size
  start = Clock.monotonic()
  report = unsettled(name, clumps.sample(model, Settings { burn_in: 10, draws: 10, sweep_kind }))
  Console.print("{name}: {chains} chains of 20 in {Clock.monotonic() - start}")

  check_equal("the labelings of {name}", report.labelings().size, chains)
  for labeling in report.labelings() {
    check_equal("the pinned label of {name}", labeling.labels[0], 3)
    check_equal(
      "the nodes in patches of {name}",
      labeling.patches.sum(patch => patch.size),
      node_count,
    )
  }

  if agreement is some(exact) {
    found = report.runs[4].agreement()
    check("the agreement of {name}, {found}, is near {exact}", found.is_near(exact, 0.003))
  }
}

// In a graph with no cycles, each link agrees independently of the others.
fn agreement_in_a_tree(strength: F64) -> F64 { strength.exp() / (strength.exp() + 3.0) }

fn samples_each_shape(kind: SweepKind) {
  samples("grid", kind, grid())
  samples("path", kind, path(), agreement_in_a_tree(30.0))
  samples("hub", kind, hub(), agreement_in_a_tree(2.0))
}

// The hub is redrawn first, among a million different labels. Neither it nor the nodes after it may
// take a time that grows with that number, or with the number of labels.
fn sweeps_finely_among_many_labels() {
  var model = Model.new(node_count, u32.max_value())
  for node in 1..node_count { model.link(0, node, 2.0) }

  var chain = Chain.new(model, 1, :random, :fine)
  start = Clock.monotonic()
  for _ in 0..5 { chain.sweep() }
  Console.print("hub with 2^32 - 1 labels: 5 fine sweeps in {Clock.monotonic() - start}")
  check_below("the agreeing links among 2^32 - 1 labels", chain.agreeing_links, 10)
}

fn goes_on() {
  settings = Settings { burn_in: 0, draws: 1, starts: [:random, :all(0)], sweep_kind: :fine }
  earlier = unsettled("a short run", clumps.sample(grid(), Settings { ..settings, sweep_limit: 3 }))
  later = unsettled("going on from it", clumps.go_on(earlier, 7))
  single = unsettled("a single round", clumps.sample(grid(), Settings {
    ..settings,
    burn_in: 3,
    draws: 4,
  }))

  check_equal("the rounds after going on", later.rounds.size, 3)
  check("going on gives a single round's gaps", later.comparison == single.comparison)
  check("going on gives a single round's labelings", later.labelings() == single.labelings())
}

// Each pin has a label of its own, so a joined start has to have just one patch for each.
fn joins_around_pins() {
  var model = Model.grid(side, side, 200, 1.0)
  for label in 0..200 { model.pin(label * 4999, label) }
  check_equal("a joined start's patches", Chain.new(model, 1, :joined).patches().size, 200)
}

// Every link is the hub's own, so its agreement is that of the whole graph.
fn compares_at_the_hub() {
  gaps = unsettled("the hub", clumps.sample(hub(), Settings { burn_in: 0, draws: 5 })).comparison
  check("the hub's chains differ in their agreement", gaps.agreement_gap > 0.0)
  check_equal("the hub's own gap", gaps.node_agreement_gaps[node_count - 1], gaps.agreement_gap)
}

// Every node is pinned, to one of the 32 highest labels.
fn starts_at_pins() {
  var model = Model.new(node_count, 100)
  for node in 0..node_count { model.pin(node, 99 - node % 32) }
  starts = clumps.contrasting_starts(model)
  check_equal("the starts for 32 pinned labels", starts.size, 34)
  check(
    "each pinned label has a start",
    starts[1..33] == List.filled_by(32, at => Start.all(68 + at)),
  )
}

fn main() {
  for kind in SweepKind.all { samples_each_shape(kind) }
  sweeps_finely_among_many_labels()
  goes_on()
  joins_around_pins()
  compares_at_the_hub()
  starts_at_pins()
}
