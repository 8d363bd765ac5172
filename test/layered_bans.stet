// Sieves maps with 512 labels, on which a large patch changes its label hundreds of times, since
// the specks in it rule out the labels that it has had so far.
//
// The maps are 400 cells wide. Pass 1000 for a million cells, which takes about 10 GB.

import clumps { Labeling, Model, Settings }
import ./usage { cpu_time }

const label_count = 512

// Gives the node this label, and a ban on each lower one.
fn layer(edit model: Model, node: Int, own: Int) {
  for label in 0..own { model.forbid(node, label) }
  model.add_log_evidence(node, List.filled_by(label_count, label => 50.0 * F64(Int(label == own))))
}

// Every patch counts as small. The limit is five seconds for a million cells.
fn sieved_in_time(name: Str, take model: Model) -> Labeling {
  node_count = model.node_count()
  settings = Settings { burn_in: 0, draws: 1, starts: [:favorites, :favorites] }
  (:settled(report) | :unsettled(report)) = clumps.sample(model, settings)

  // A busy machine can spoil one try.
  for _ in 0..3 {
    start = cpu_time()
    sieved = report.sieved_labeling(smallest_patch: node_count)
    time = cpu_time() - start
    Console.print("{name}: {node_count} cells in {time}")
    if time <= 5us * node_count { return sieved }
  }

  panic("that's too slow")
}

// The cells whose x and y are both odd are specks, with the labels from 1 up in turn.
fn climbs_through_specks(side: Int) -> Bool {
  var model = Model.grid(side, side, label_count, 0.0), specks = 0
  for node in 0..side * side {
    (x, y) = (node % side, node / side)
    is_speck = x % 2 == 1 and y % 2 == 1 and max(x, y) < side - 1
    layer(edit model, node, if is_speck { 1 + specks % (label_count - 1) } else { 0 })
    specks += Int(is_speck)
  }

  sieved = sieved_in_time("specks", model)
  sieved.labels.all(label => label == label_count - 1)
    and sieved.agreeing_links == 2 * side * (side - 1)
    and sieved.patches.size == 1
}

fn main() -> u8 {
  side = if Env.args() is [given] { given.to_int() else panic("pass a map's width") } else { 400 }
  if climbs_through_specks(side) { 0 } else { 1 }
}
