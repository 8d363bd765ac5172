// Sieves a million nodes, in the shapes that would take quadratic time if a patch looked at all of
// its links again whenever it grew or a neighbor changed.

import clumps { Labeling, Model, Report, Settings }
import random
import ./helpers/checks { check, check_equal }

const side = 1000
const node_count = side * side

// The labels are so much likelier than any others that one draw from each of two chains shows them.
fn showing(take model: Model, label_at: fn(Int) -> Int) -> Report {
  for node in 0..node_count {
    shown = label_at(node)
    model.add_log_evidence(node, List.filled_by(model.label_count, label => if label == shown {
      50.0
    } else {
      0.0
    }))
  }

  settings = Settings { burn_in: 0, draws: 1, labelings_per_chain: 0, starts: [:random, :random] }
  (:settled(report) | :unsettled(report)) = clumps.sample(model, settings)
  report
}

fn timed(name: Str, report: Report, smallest_patch: Int) -> Labeling {
  start = Clock.monotonic()
  sieved = report.sieved_labeling(smallest_patch)
  time = Clock.monotonic() - start
  Console.print("{name}: a size of {smallest_patch} leaves {sieved.patches.size} patches in {time}")

  // It takes about a second. This leaves room for a slow and busy machine.
  if time > 30s { panic("that's far too slow") }
  sieved
}

// Where nothing is forbidden and all is connected, no small patch is left unless it's the only one.
fn clears(name: Str, report: Report) {
  check(
    "{name}: a size of 1 changes no label",
    timed(name, report, 1).labels == report.likeliest_labels(),
  )
  for size in [10, 1000, Int.max_value()] {
    patches = timed(name, report, size).patches
    check(
      "{name}: a size of {size} leaves no small patch",
      patches.all(patch => patch.size >= min(size, node_count)),
    )
  }
}

fn noise() -> Report {
  var rng = random.new(1)
  showing(Model.grid(side, side, 4, 0.0), _ => rng.below(4))
}

// Every cell is a patch of its own.
fn checkerboard() -> Report {
  showing(Model.grid(side, side, 4, 0.0), node => node % 2 + 2 * (node / side % 2))
}

fn path() -> Report { showing(Model.grid(node_count, 1, 4, 0.0), node => node % 4) }

// The hub is the last node, so each of the others joins it in a turn of its own.
fn hub() -> Report {
  var model = Model.new(node_count, 4)
  for node in 1..node_count { model.link(node_count - 1, node - 1, 0.0) }
  showing(model, node => if node == node_count - 1 { 3 } else { node % 3 })
}

// Each cell forbids a label, so patches get stuck as they grow, and some are freed again.
fn keeps_bans() {
  var model = Model.grid(side, side, 8, 0.0), rng = random.new(1)
  for node in 0..node_count { model.forbid(node, rng.below(8)) }

  labels = timed("bans", showing(model, _ => rng.below(8)), Int.max_value()).labels
  check("bans: no cell has a label that it forbids", every node, label in labels {
    model.allows(node, label)
  })
}

// A hub is pinned to label 0, and linked to the first node of each row of four. That node has label
// 1 and the last is pinned to 2. The two between have label 3, and can only take 2, which frees the
// first to take it too. So a neighbor of the hub changes 250,000 times, and the hub never can.
fn waits_at_a_stuck_hub() {
  var model = Model.new(node_count, 4)
  model.pin(0, 0)
  for first in 4..node_count by 4 {
    model.link(0, first, 0.0)
    for node in first..first + 3 { model.link(node, node + 1, 0.0) }
    for label in [0, 3] { model.forbid(first, label) }
    model.forbid(first + 1, 1)
    model.pin(first + 3, 2)
  }

  report = showing(model, node => if node < 4 { 0 } else { [1, 3, 3, 2][node % 4] })
  labels = timed("stuck hub", report, Int.max_value()).labels
  check_equal(
    "stuck hub: the nodes with label 2",
    labels.count(label => label == 2),
    node_count - 4,
  )
}

fn main() {
  clears("noise", noise())
  clears("checkerboard", checkerboard())
  clears("path", path())
  clears("hub", hub())
  keeps_bans()
  waits_at_a_stuck_hub()
}
