// A noisy 42 by 42 map that plain sweeps can't settle and fine ones can, and whose specks a
// smallest patch size clears. It's a script because tests aren't optimized, and would take minutes
// over it.

import clumps { Model, Outcome, Patch, Settings, SweepKind }

const side = 42

fn true_label(node: Int) -> Int { (node % side / 14 + 2 * (node / side / 14)) % 4 }

fn classify() -> List<Int> {
  var state = 1, guesses = List<Int>()
  for node in 0..side * side {
    state = state * 48_271 % 2_147_483_647
    guesses.push((true_label(node) + max(0, state % 10 - 6)) % 4)
  }

  guesses
}

fn count_true(labels: [Int]) -> Int {
  var right = 0
  for node, label in labels { right += Int(label == true_label(node)) }
  right
}

fn classified_map(strength: F64) -> Model {
  var model = Model.grid(side, side, 4, strength)
  for node, guess in classify() {
    model.add_evidence(node, List.filled_by(4, label => if label == guess { 0.7 } else { 0.1 }))
  }

  model
}

fn sample_map(sweep_kind: SweepKind) -> Outcome {
  var model = classified_map(2.0)
  for node in 0..side * side by 197 { model.pin(node, true_label(node)) }

  outcome = clumps.sample(model, Settings { seed: 1, sweep_kind, sweep_limit: 30_500 })
  (:settled(report) | :unsettled(report)) = outcome
  gaps = report.rounds.map(round => round.frequency_gap.round_to(3))
  right = count_true(report.likeliest_labels().map(label => Int(label)))
  Console.print("{sweep_kind.name}: gaps of {gaps}, and {right} labels are true")
  outcome
}

fn clears_specks() -> Bool {
  (:settled(report) | :unsettled(report)) =
    clumps.sample(classified_map(0.8), Settings { seed: 1, sweep_kind: :fine })
  (speckled, cleared) = (report.sieved_labeling(1), report.sieved_labeling(10))
  Console.print("A size of 10 leaves {cleared.patches.size} of {speckled.patches.size} patches")
  speckled.patches.size == 198
    and count_true(speckled.labels.map(label => Int(label))) == 1476
    and cleared.patches.size == 9
    and cleared.agreeing_links == 3205
    and count_true(cleared.labels.map(label => Int(label))) == 1701
    and cleared.patches[0] == Patch { label: 0, size: 203, first_node: 0 }
}

fn main() -> u8 {
  all_pass = count_true(classify()) == 1198
    and sample_map(:plain) is :unsettled(plain)
    and plain.rounds.size == 4
    and plain.comparison.frequency_gap.round_to(2) == 0.36
    and sample_map(:fine) is :settled(fine)
    and count_true(fine.likeliest_labels().map(label => Int(label))) >= 1740
    and clears_specks()

  if all_pass { 0 } else { 1 }
}
