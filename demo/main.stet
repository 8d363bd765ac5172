// Cleans up a land cover map. A classifier has guessed each cell and is often wrong, a surveyor has
// visited three cells, and nobody farms the island.

import clumps { Label, Model, Report, Settings }
import random

table Cover | symbol: Str {
  water     | "~"
  forest    | "#"
  field     | "."
}

const width = 36
const height = 14
const accuracy = 0.7

fn distance(node: Int, x: Int, y: Int) -> F64 {
  // A cell is twice as tall as it's wide.
  (F64(node % width - x) / 2.0).hypot(F64(node / width - y))
}

fn is_on_island(node: Int) -> Bool { distance(node, 11, 7) < 2.1 }

fn true_cover(node: Int) -> Cover {
  if is_on_island(node) or distance(node, 33, 1) < 6.0 {
    :forest
  } else if distance(node, 10, 7) < 5.6 {
    :water
  } else {
    :field
  }
}

fn classify(node: Int, edit rng: random.Rng) -> Label {
  mistake = if rng.chance(accuracy) { 0 } else { rng.between(1, 2) }
  u32((Int(true_cover(node)) + mistake) % 3)
}

fn build_model(guesses: [Label]) -> Model {
  var model = Model.grid(width, height, Cover.all.size, strength: 1.2)
  for node, guess in guesses {
    weights =
      Cover.all.map(cover => if Int(cover) == guess { accuracy } else { (1.0 - accuracy) / 2.0 })
    model.add_evidence(node, weights)
    if is_on_island(node) { model.forbid(node, Int(Cover.field)) }
  }

  for node in [7 * width + 11, 3 * width + 8, 12 * width + 30] {
    model.pin(node, Int(true_cover(node)))
  }

  model
}

fn print_maps(left_title: Str, left: [Label], right_title: Str, right: [Label]) {
  Console.print("{caption(left_title, left).pad_end(width)}   {caption(right_title, right)}")
  for y in 0..height { Console.print("{row(left, y)}   {row(right, y)}") }
  Console.print("")
}

fn caption(title: Str, labels: [Label]) -> Text {
  var right = 0
  for node, label in labels { right += Int(label == Int(true_cover(node))) }
  "{title} ({100 * right / labels.size}% right)"
}

fn row(labels: [Label], y: Int) -> Text {
  labels[y * width..(y + 1) * width].map(label => Cover.all[label].symbol).join("")
}

fn print_rounds(report: Report) {
  for round in report.rounds {
    gap = round.frequency_gap.to_fixed(2)
    Console.print("With {round.draws} draws, the chains' frequencies are up to {gap} apart.")
  }
}

fn print_report(guesses: [Label], report: Report) {
  truth = List.filled_by(guesses.size, node => u32(Int(true_cover(node))))
  drawn = report.runs[0].labelings[0]
  print_maps("The land", truth, "The classifier", guesses)
  print_maps("One draw", drawn.labels, "The likeliest labels", report.likeliest_labels())

  largest = drawn.patches.first_items(4).map(patch => "{Cover.all[patch.label].name} {patch.size}")
  Console.print("That draw has {drawn.patches.size} patches. The largest are {largest.join(", ")}.")

  shares = report.frequencies(7 * width + 21)
  shore = Cover.all.map(cover => "{cover.name} {shares[Int(cover)].to_fixed(2)}")
  Console.print("A cell on the east shore is {shore.join(", ")}.")
}

fn main() {
  var rng = random.new(1)
  guesses = List.filled_by(width * height, node => classify(node, edit rng))
  model = build_model(guesses)

  // Each round has twice the draws of the one before, until the chains agree or reach the limit.
  settings = Settings { seed: 1, draws: 200, sweep_kind: :fine, sweep_limit: 20_000 }
  match clumps.sample(model, settings) {
    :unsettled(report) => {
      print_rounds(report)
      cells = report.comparison.unsettled_nodes().size
      Console.print("The chains still disagree about {cells} cells.")
    }
    :settled(report) => {
      print_rounds(report)
      Console.print("That's settled.\n")
      print_report(guesses, report)
    }
  }
}
