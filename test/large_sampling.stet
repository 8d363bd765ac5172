// Samples a million nodes, in the shapes that are hardest on the clustering: a grid near its
// critical strength with evidence at every cell, one long path, and one hub.

import clumps { Chain, Labeling, Model, Settings, Start, SweepKind }
import random

const side = 1000
const node_count = side * side

fn grid() -> Model {
  var model = Model.grid(side, side, 4, 1.1), rng = random.new(1)
  for node in 0..node_count {
    model.add_evidence(node, List.filled_by(4, _ => 1.0 + rng.float()))
  }

  model
}

// It's linked from the far end, so that each bond gives the cluster a new lowest node.
fn path() -> Model {
  var model = Model.new(node_count, 4)
  for node in reverse 1..node_count { model.link(node, node - 1, 30.0) }
  model
}

fn hub() -> Model {
  var model = Model.new(node_count, 4)
  for node in 1..node_count { model.link(node_count - 1, node - 1, 2.0) }
  model
}

fn is_sound(labeling: Labeling) -> Bool {
  labeling.labels[0] == 3 and labeling.patches.sum(patch => patch.size) == node_count
}

// Ten draws are far too few for a million frequencies to agree, so each shape has to be unsettled.
// The fifth chain begins with the pinned label everywhere, so its links soon agree as they should.
fn passes(name: Str, sweep_kind: SweepKind, take model: Model, agreement: F64? = none) -> Bool {
  model.pin(0, 3)
  chains = clumps.contrasting_starts(model).size
  start = Clock.monotonic()
  outcome = clumps.sample(model, Settings { burn_in: 10, draws: 10, sweep_kind })
  Console.print(
    "{name}: {chains} chains of 20 {sweep_kind.name} sweeps in {Clock.monotonic() - start}"
  )
  outcome is :unsettled(report)
    and report.labelings().size == chains
    and report.labelings().all(is_sound)
    and (agreement is not some(exact) or report.runs[4].agreement().is_near(exact, 0.003))
}

// In a graph with no cycles, each link agrees independently of the others.
fn agreement_in_a_tree(strength: F64) -> F64 { strength.exp() / (strength.exp() + 3.0) }

fn passes_in_each_shape(kind: SweepKind) -> Bool {
  passes("grid", kind, grid())
    and passes("path", kind, path(), agreement_in_a_tree(30.0))
    and passes("hub", kind, hub(), agreement_in_a_tree(2.0))
}

// The hub is redrawn first, among a million different labels. Neither it nor the nodes after it may
// take a time that grows with that number, or with the number of labels.
fn sweeps_finely_among_many_labels() -> Bool {
  var model = Model.new(node_count, u32.max_value())
  for node in 1..node_count { model.link(0, node, 2.0) }

  var chain = Chain.new(model, 1, :random, :fine)
  start = Clock.monotonic()
  for _ in 0..5 { chain.sweep() }
  Console.print("hub with 2^32 - 1 labels: 5 fine sweeps in {Clock.monotonic() - start}")
  chain.agreeing_links < 10
}

fn goes_on() -> Bool {
  settings = Settings { burn_in: 0, draws: 1, starts: [:random, :all(0)], sweep_kind: :fine }
  clumps.sample(grid(), Settings { ..settings, sweep_limit: 3 }) is :unsettled(earlier)
    and clumps.go_on(earlier, 7) is :unsettled(later)
    and clumps.sample(grid(), Settings { ..settings, burn_in: 3, draws: 4 }) is :unsettled(single)
    and later.rounds.size == 3
    and later.comparison == single.comparison
    and later.labelings() == single.labelings()
}

// Each pin has a label of its own, so a joined start has to have just one patch for each.
fn joins_around_pins() -> Bool {
  var model = Model.grid(side, side, 200, 1.0)
  for label in 0..200 { model.pin(label * 4999, label) }
  Chain.new(model, 1, :joined).patches().size == 200
}

// Every link is the hub's own, so its agreement is that of the whole graph.
fn compares_at_the_hub() -> Bool {
  clumps.sample(hub(), Settings { burn_in: 0, draws: 5 }) is :unsettled(report)
    and report.comparison.agreement_gap > 0.0
    and report.comparison.node_agreement_gaps[node_count - 1] == report.comparison.agreement_gap
}

// Every node is pinned, to one of the 32 highest labels.
fn starts_at_pins() -> Bool {
  var model = Model.new(node_count, 100)
  for node in 0..node_count { model.pin(node, 99 - node % 32) }
  starts = clumps.contrasting_starts(model)
  starts.size == 34 and starts[1..33] == List.filled_by(32, at => Start.all(68 + at))
}

fn main() -> u8 {
  all_pass = SweepKind.all.all(passes_in_each_shape)
    and sweeps_finely_among_many_labels()
    and goes_on()
    and joins_around_pins()
    and compares_at_the_hub()
    and starts_at_pins()

  if all_pass { 0 } else { 1 }
}
