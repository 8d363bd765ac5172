// A noisy 42 by 42 map that plain sweeps can't settle, and fine ones can. It's a script because
// tests aren't optimized, and would take minutes over it.

import clumps { Model, Outcome, Settings, SweepKind }

const side = 42

fn true_label(node: Int) -> Int { (node % side / 14 + 2 * (node / side / 14)) % 4 }

fn classify() -> List<Int> {
  var state = 1, guesses = List<Int>()
  for node in 0..side * side {
    state = state * 48_271 % 2_147_483_647
    guesses.push((true_label(node) + max(0, state % 10 - 6)) % 4)
  }

  guesses
}

fn count_true(labels: [Int]) -> Int {
  var right = 0
  for node, label in labels { right += Int(label == true_label(node)) }
  right
}

fn sample_map(sweep_kind: SweepKind) -> Outcome {
  var model = Model.grid(side, side, 4, 2.0)
  for node, guess in classify() {
    model.add_evidence(node, List.filled_by(4, label => if label == guess { 0.7 } else { 0.1 }))
    if node % 197 == 0 { model.pin(node, true_label(node)) }
  }

  outcome = clumps.sample(model, Settings { seed: 1, sweep_kind, sweep_limit: 30_500 })
  (:settled(report) | :unsettled(report)) = outcome
  gaps = report.rounds.map(round => round.frequency_gap.round_to(3))
  right = count_true(report.likeliest_labels().map(label => Int(label)))
  Console.print("{sweep_kind.name}: gaps of {gaps}, and {right} labels are true")
  outcome
}

fn main() -> u8 {
  all_pass = count_true(classify()) == 1198
    and sample_map(:plain) is :unsettled(plain)
    and plain.rounds.size == 4
    and plain.comparison.frequency_gap.round_to(2) == 0.36
    and sample_map(:fine) is :settled(fine)
    and count_true(fine.likeliest_labels().map(label => Int(label))) >= 1740

  if all_pass { 0 } else { 1 }
}
