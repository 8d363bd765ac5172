// Makes a large map with chosen likeliest labels, and times the clearing of its small patches.

import clumps { Labeling, Model, Report, Settings }
import ./checks { CheckFailed }
import ./usage { cpu_time }

// Makes this label so much likelier than the node's others that any draw shows it, if it's allowed.
pub fn favor(edit model: Model, node: Int, favored: Int) {
  log_weights =
    List.filled_by(model.label_count, label => if label == favored { 50.0 } else { 0.0 })
  model.add_log_evidence(node, log_weights)
}

// One draw from each of two chains, which shows the favored labels if no link has any strength.
pub fn quick_report(take model: Model) -> Report {
  settings = Settings { burn_in: 0, draws: 1, labelings_per_chain: 0, starts: [:random, :random] }
  (:settled(report) | :unsettled(report)) = clumps.sample(model, settings)
  report
}

// Checks that one of the tries is within the limit. A busy machine can spoil one, if that's tight.
pub fn sieved_in_time(
  name: Str,
  report: Report,
  size: Int,
  limit: Duration,
  tries: Int = 1,
) -> Labeling {
  for _ in 0..tries {
    start = cpu_time()
    sieved = report.sieved_labeling(size)
    time = cpu_time() - start
    Console.print("{name}: a size of {size} leaves {sieved.patches.size} patches in {time}")
    if time <= limit { return sieved }
  }

  fail CheckFailed { what: "{name}: a size of {size} takes at most {limit}" }
}
