// A noisy 42 by 42 map that plain sweeps can't settle and fine ones can, and whose specks a
// smallest patch size clears. It's a script because tests aren't optimized, and would take minutes
// over it.

import clumps { Label, Model, Outcome, Patch, Settings, SweepKind }
import ./helpers/checks { check, check_equal }

const side = 42

fn true_label(node: Int) -> Int { (node % side / 14 + 2 * (node / side / 14)) % 4 }

fn classify() -> List<Label> {
  var state = 1, guesses = List<Label>()
  for node in 0..side * side {
    state = state * 48_271 % 2_147_483_647
    guesses.push(u32((true_label(node) + max(0, state % 10 - 6)) % 4))
  }

  guesses
}

fn count_true(labels: [Label]) -> Int {
  var right = 0
  for node, label in labels { right += Int(label == true_label(node)) }
  right
}

fn classified_map(strength: F64) -> Model {
  var model = Model.grid(side, side, 4, strength)
  for node, guess in classify() {
    model.add_evidence(node, List.filled_by(4, label => if label == guess { 0.7 } else { 0.1 }))
  }

  model
}

fn sample_map(sweep_kind: SweepKind) -> Outcome {
  var model = classified_map(2.0)
  for node in 0..side * side by 197 { model.pin(node, true_label(node)) }

  outcome = clumps.sample(model, Settings { seed: 1, sweep_kind, sweep_limit: 30_500 })
  (:settled(report) | :unsettled(report)) = outcome
  gaps = report.rounds.map(round => round.frequency_gap.round_to(3))
  right = count_true(report.likeliest_labels())
  Console.print("{sweep_kind.name}: gaps of {gaps}, and {right} labels are true")
  outcome
}

fn plain_sweeps_stay_unsettled() {
  outcome = sample_map(:plain)
  (:settled(report) | :unsettled(report)) = outcome
  check("plain sweeps are unsettled", outcome is :unsettled(_))
  check_equal("their number of rounds", report.rounds.size, 4)
  check_equal("their last gap", report.comparison.frequency_gap.round_to(2), 0.36)
}

fn fine_sweeps_settle() {
  outcome = sample_map(:fine)
  (:settled(report) | :unsettled(report)) = outcome
  check("fine sweeps settle", outcome is :settled(_))
  check("they find at least 1,740 true labels", count_true(report.likeliest_labels()) >= 1740)
}

fn clears_specks() {
  (:settled(report) | :unsettled(report)) =
    clumps.sample(classified_map(0.8), Settings { seed: 1, sweep_kind: :fine })
  (speckled, cleared) = (report.sieved_labeling(1), report.sieved_labeling(10))
  Console.print("A size of 10 leaves {cleared.patches.size} of {speckled.patches.size} patches")
  check_equal("the speckled map's patches", speckled.patches.size, 198)
  check_equal("the speckled map's true labels", count_true(speckled.labels), 1476)
  check_equal("the cleared map's patches", cleared.patches.size, 9)
  check_equal("the cleared map's agreeing links", cleared.agreeing_links, 3205)
  check_equal("the cleared map's true labels", count_true(cleared.labels), 1701)
  check_equal("its largest patch", cleared.patches[0], Patch { label: 0, size: 203, first_node: 0 })
}

fn main() {
  check_equal("the classifier's true labels", count_true(classify()), 1198)
  plain_sweeps_stay_unsettled()
  fine_sweeps_settle()
  clears_specks()
}
