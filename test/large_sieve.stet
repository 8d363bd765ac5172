// Sieves a million nodes, in the shapes that would take quadratic time if a patch looked at all of
// its links again whenever it grew or a neighbor changed.

import clumps { Model, Report }
import random
import ./helpers/checks { check, check_equal }
import ./helpers/maps { favor, quick_report, sieved_in_time }

const side = 1000
const node_count = side * side

// Each takes about a second. This leaves room for a slow and busy machine.
const limit = 30s

fn showing(take model: Model, label_at: fn(Int) -> Int) -> Report {
  for node in 0..node_count { favor(edit model, node, label_at(node)) }
  quick_report(model)
}

// Where nothing is forbidden and all is connected, no small patch is left unless it's the only one.
fn clears(name: Str, report: Report) {
  labels = sieved_in_time(name, report, 1, limit).labels
  check("{name}: a size of 1 changes no label", labels == report.likeliest_labels())
  for size in [10, 1000, Int.max_value()] {
    patches = sieved_in_time(name, report, size, limit).patches
    check(
      "{name}: a size of {size} leaves no small patch",
      patches.all(patch => patch.size >= min(size, node_count)),
    )
  }
}

fn noise() -> Report {
  var rng = random.new(1)
  showing(Model.grid(side, side, 4, 0.0), _ => rng.below(4))
}

// Every cell is a patch of its own.
fn checkerboard() -> Report {
  showing(Model.grid(side, side, 4, 0.0), node => node % 2 + 2 * (node / side % 2))
}

fn path() -> Report { showing(Model.grid(node_count, 1, 4, 0.0), node => node % 4) }

// The hub is the last node, so each of the others joins it in a turn of its own.
fn hub() -> Report {
  var model = Model.new(node_count, 4)
  for node in 1..node_count { model.link(node_count - 1, node - 1, 0.0) }
  showing(model, node => if node == node_count - 1 { 3 } else { node % 3 })
}

// Each cell forbids a label, so patches get stuck as they grow, and some are freed again.
fn keeps_bans() {
  var model = Model.grid(side, side, 8, 0.0), rng = random.new(1)
  for node in 0..node_count { model.forbid(node, rng.below(8)) }

  report = showing(model, _ => rng.below(8))
  labels = sieved_in_time("bans", report, Int.max_value(), limit).labels
  check("bans: no cell has a label that it forbids", every node, label in labels {
    model.allows(node, label)
  })
}

// A hub is pinned to label 0, and linked to the first node of each row of four. That node has label
// 1 and the last is pinned to 2. The two between have label 3, and can only take 2, which frees the
// first to take it too. So a neighbor of the hub changes 250,000 times, and the hub never can.
fn waits_at_a_stuck_hub() {
  var model = Model.new(node_count, 4)
  model.pin(0, 0)
  for first in 4..node_count by 4 {
    model.link(0, first, 0.0)
    for node in first..first + 3 { model.link(node, node + 1, 0.0) }
    for label in [0, 3] { model.forbid(first, label) }
    model.forbid(first + 1, 1)
    model.pin(first + 3, 2)
  }

  report = showing(model, node => if node < 4 { 0 } else { [1, 3, 3, 2][node % 4] })
  labels = sieved_in_time("stuck hub", report, Int.max_value(), limit).labels
  check_equal(
    "stuck hub: the nodes with label 2",
    labels.count(label => label == 2),
    node_count - 4,
  )
}

fn main() {
  clears("noise", noise())
  clears("checkerboard", checkerboard())
  clears("path", path())
  clears("hub", hub())
  keeps_bans()
  waits_at_a_stuck_hub()
}
