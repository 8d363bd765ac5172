import clumps { Model, Outcome, Report, Round, Settings, SweepKind, go_on, sample }
import parallel
import ../helpers/outcomes { report_of }
import ../helpers/slow_model { Sketch }

fn lengths(outcome: Outcome) -> List<(Int, Int)> {
  report_of(outcome).rounds.map(round => (round.burn_in, round.draws))
}

fn frequency_gaps(outcome: Outcome) -> List<F64> {
  report_of(outcome).rounds.map(round => round.frequency_gap)
}

// Compares all that a user can read, apart from the list of rounds.
fn expect_same_answer(outcome: Outcome, expected: Outcome) {
  (a, b) = (report_of(outcome), report_of(expected))
  expect (outcome is :settled(_)) == (expected is :settled(_))
  expect a.comparison == b.comparison and a.labelings() == b.labelings()
  expect a.likeliest_labels() == b.likeliest_labels()
  expect a.runs.map(run => run.agreement()) == b.runs.map(run => run.agreement())
  for node in 0..a.node_count {
    expect a.frequencies(node) == b.frequencies(node)
    expect a.runs.map(run => run.frequencies(node)) == b.runs.map(run => run.frequencies(node))
  }
}

// Plain sweeps never take node 1 from the pin that it first sides with.
fn stuck_row() -> Model {
  var model = Model.new(3, 10)
  model.pin(0, 3)
  model.pin(2, 6)
  for node in [0, 2] { model.link(node, 1, 60.0) }
  model
}

test "stuck chains get each whole round that fits, and their gap doesn't shrink" {
  (sweep_limit, count) = each<(Int?, Int)>((none, 1), (2500, 1), (14_499, 2), (14_500, 3))
  outcome = sample(stuck_row(), Settings { sweep_limit })
  expect outcome is :unsettled(_)
  expect lengths(outcome) == [(500, 2000), (2500, 4000), (6500, 8000)][..count]
  expect frequency_gaps(outcome) == List.filled(count, 1.0)
}

test "a limit below the burn-in plus the draws is refused, before any sweep" {
  expect sample(stuck_row(), Settings { sweep_limit: 2499 }) fails :bad_sweep_limit(2499)
  sweep_limit = each(Int.min_value(), 0, Int.max_value())
  expect sample(stuck_row(), Settings {
    burn_in: Int.max_value(),
    sweep_limit,
  }) fails :bad_sweep_limit(_)
}

fn sample_critical_grid(burn_in: Int, draws: Int, sweep_limit: Int?) -> Outcome {
  sample(Model.grid(12, 12, 2, 0.88), Settings { seed: 1, burn_in, draws, sweep_limit })
}

test "sampling stops at the first settled round, with the answer of that round alone" {
  outcome = sample_critical_grid(10, 20, each(1270, 100_000, Int.max_value()))
  expect outcome is :settled(_)
  expect frequency_gaps(outcome) == [0.4, 0.325, 0.2125, 0.13125, 0.134375, 0.078125]
  expect_same_answer(outcome, sample_critical_grid(630, 640, none))
}

test "a round that would pass the limit by one sweep isn't begun" {
  outcome = sample_critical_grid(10, 20, 1269)
  expect outcome is :unsettled(_)
  expect frequency_gaps(outcome) == [0.4, 0.325, 0.2125, 0.13125, 0.134375]
}

// The slow model of rounds, which makes each one from scratch by a call with no limit.
fn rounds_from_scratch(model: Model, first: Settings, sweep_limit: Int) -> (Outcome, List<Round>) {
  var settings = Settings { ..first, sweep_limit: none }, rounds = List<Round>()
  loop {
    outcome = sample(copy model, settings)
    gaps = report_of(outcome).comparison
    rounds.push(Round {
      burn_in: settings.burn_in,
      draws: settings.draws,
      frequency_gap: gaps.frequency_gap,
      agreement_gap: gaps.agreement_gap,
      widest_node_agreement_gap: gaps.widest_node_agreement_gap,
    })

    settings.burn_in += settings.draws
    settings.draws *= 2
    if outcome is :settled(_) or settings.burn_in + settings.draws > sweep_limit {
      return (outcome, rounds)
    }
  }
}

data Plan {
  seed: Int,
  burn_in: Few,
  draws: Few,
  kept: Few,
  tenths: Few,
  kind: SweepKind,
  spare: u8,
}

type Few = Int where 0 <= it <= 5

fn Plan.sweep_limit(self) -> Int { @burn_in + 1 + @draws + @spare }

fn Plan.settings(self) -> Settings {
  Settings {
    seed: @seed,
    burn_in: @burn_in,
    draws: 1 + @draws,
    labelings_per_chain: min(@kept, 1 + @draws),
    threshold: F64(@tenths) / 10.0,
    sweep_kind: @kind,
    sweep_limit: @sweep_limit(),
  }
}

test "each round is what a single round with its burn-in and draws gives" (
  sketch: Sketch,
  plan: Plan,
) {
  model = sketch.slow_model().model()
  (expected, rounds) = rounds_from_scratch(model, plan.settings(), plan.sweep_limit())
  outcome = sample(model, plan.settings())
  expect report_of(outcome).rounds == rounds
  expect_same_answer(outcome, expected)
}

fn five_rounds() -> Report { report_of(sample_critical_grid(10, 20, 1269)) }

test "going on gives what a higher limit would have, each time, and leaves the report as it was" {
  earlier = five_rounds()
  six_rounds = sample_critical_grid(10, 20, 100_000)
  for _ in 0..2 {
    outcome = go_on(copy earlier, 1270)
    expect report_of(outcome).rounds == report_of(six_rounds).rounds
    expect_same_answer(outcome, six_rounds)
  }

  expect earlier.rounds == five_rounds().rounds
  expect_same_answer(:unsettled(earlier), :unsettled(five_rounds()))
}

test "several tasks can go on from one report at once" {
  earlier = five_rounds()
  for outcome in parallel.filled_by(4, _ => go_on(copy earlier, 1270)) {
    expect_same_answer(outcome, sample_critical_grid(630, 640, none))
  }
}

test "going on refuses a limit below the sweeps that were made, and a bad threshold" {
  expect go_on(five_rounds(), each(629, -1, Int.min_value())) fails :bad_sweep_limit(_)
  expect go_on(five_rounds(), 1270, each(-0.1, 1.05, F64.nan())) fails :bad_threshold(_)
}

test "with no room for another round, going on gives the same unsettled answer" {
  outcome = go_on(five_rounds(), each(630, 1269))
  expect report_of(outcome).rounds == five_rounds().rounds
  expect_same_answer(outcome, :unsettled(five_rounds()))
}

test "a looser threshold settles the last round, with no new one" {
  earlier = five_rounds()
  outcome = go_on(copy earlier, each(630, 100_000), threshold: 0.2)
  expect outcome is :settled(_)
  report = report_of(outcome)
  expect report.rounds == earlier.rounds and report.comparison.unsettled_nodes().is_empty()
  for node in 0..144 { expect report.frequencies(node) == earlier.frequencies(node) }

  // The new threshold is the one that applies from then on.
  expect go_on(report, 100_000) is :settled(later) and later.rounds.size == 5
}

test "an earlier round that meets a new threshold doesn't settle the last" {
  expect go_on(five_rounds(), 630, threshold: 0.132) is :unsettled(_)
}

test "a tighter threshold adds rounds, whether or not the report was settled" {
  earlier = report_of(sample_critical_grid(10, 20, each(1269, 1270)))
  outcome = go_on(earlier, 100_000, threshold: 0.05)
  expect outcome is :settled(_) and lengths(outcome).size == 9
  expect lengths(outcome)[8] == (5110, 5120) and frequency_gaps(outcome)[8] == 0.0263671875
}

test "however a run is taken up again, it ends as a single round would" (
  sketch: Sketch,
  plan: Plan,
  steps: [(u8, Few?); 3],
) {
  model = sketch.slow_model().model()
  var settings = plan.settings(), outcome = sample(copy model, plan.settings())
  for (spare, tenths) in steps {
    earlier = report_of(outcome)
    last = earlier.rounds[earlier.rounds.size - 1]
    threshold = tenths.map(count => F64(count) / 10.0)
    sweep_limit = last.burn_in + last.draws + spare
    settings = Settings {
      ..settings,
      burn_in: last.burn_in,
      draws: last.draws,
      threshold: threshold else settings.threshold,
    }

    (expected, rounds) = rounds_from_scratch(model, settings, sweep_limit)
    outcome = go_on(copy earlier, sweep_limit, threshold)
    expect report_of(outcome).rounds == earlier.rounds + rounds[1..]
    expect_same_answer(outcome, expected)
  }
}
