// Sieves maps with 512 labels, on which a large patch changes its label hundreds of times, since
// the specks in it rule out the labels that it has had so far.
//
// The maps are 400 cells wide. Pass 1000 for a million cells, which takes about 10 GB.

import clumps { Labeling, Model }
import random
import ../test/helpers/checks { check, check_equal }
import ../test/helpers/maps { favor, quick_report, sieved_in_time }

const label_count = 512

// Gives the node this label, and a ban on each lower one.
fn layer(edit model: Model, node: Int, own: Int) {
  for label in 0..own { model.forbid(node, label) }
  favor(edit model, node, own)
}

// Every patch counts as small. The limit is five seconds for a million cells.
fn cleared(name: Str, take model: Model) -> Labeling {
  node_count = model.node_count()
  sieved_in_time(name, quick_report(model), node_count, limit: 5us * node_count, tries: 3)
}

// The cells whose x and y are both odd are specks, with the labels from 1 up in turn.
fn climbs_through_specks(side: Int) {
  var model = Model.grid(side, side, label_count, 0.0), specks = 0
  for node in 0..side * side {
    (x, y) = (node % side, node / side)
    is_speck = x % 2 == 1 and y % 2 == 1 and max(x, y) < side - 1
    layer(edit model, node, if is_speck { 1 + specks % (label_count - 1) } else { 0 })
    specks += Int(is_speck)
  }

  sieved = cleared("specks", model)
  check(
    "specks: all cells end with the last label",
    sieved.labels.all(label => label == label_count - 1),
  )
  check_equal("specks: the agreeing links", sieved.agreeing_links, 2 * side * (side - 1))
  check_equal("specks: the patches", sieved.patches.size, 1)
}

// The same, but evidence rules the lower labels out, and the specks' labels are drawn, mostly low.
// So the patch skips some labels, and the specks that have those are freed to join it.
fn climbs_by_evidence(side: Int) {
  var model = Model.grid(side, side, label_count, 0.0), rng = random.new(1), highest = 0
  for node in 0..side * side {
    is_speck = node % side % 2 == 1 and node / side % 2 == 1
    own = if is_speck { 1 + rng.below(1 + rng.below(label_count - 1)) } else { 0 }
    highest = max(highest, own)
    model.add_log_evidence(node, List.filled_by(label_count, label => {
      if label < own { -1e30 } else { 50.0 * F64(Int(label == own)) }
    }))
  }

  labels = cleared("evidence", model).labels
  check("evidence: all cells end with the highest label", labels.all(label => label == highest))
}

// The patch is a comb with a tooth in every third row, so it has as many neighbors as a patch can.
// Two thirds of the cells are pinned to the last two labels, which it forbids. It's led through all
// of the others by a speck for each, and never gets rid of the pinned cells.
fn climbs_past_pins(side: Int) {
  highest = label_count - 3
  var model = Model.grid(side, side, label_count, 0.0), specks = 0
  for node in 0..side * side {
    (x, y) = (node % side, node / side)
    if x == 0 or y % 3 == 1 {
      for label in highest + 1..label_count { model.forbid(node, label) }
      layer(edit model, node, 0)
    } else if specks < highest and x > 1 and (x + y) % 2 == 1 {
      specks += 1
      for label in highest + 1..label_count { model.forbid(node, label) }
      layer(edit model, node, specks)
    } else {
      model.pin(node, highest + 1 + (x + y) % 2)
    }
  }

  labels = cleared("pins", model).labels
  check("pins: the comb climbs to the highest label", labels.all(label => label >= highest))
}

fn main() {
  side = if Env.args() is [given] { given.to_int() else panic("pass a map's width") } else { 400 }
  climbs_through_specks(side)
  climbs_by_evidence(side)
  climbs_past_pins(side)
}
