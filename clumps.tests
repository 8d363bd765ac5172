import ./model { pinned_grid }

fn grid_with_evidence() -> Model {
  var model = pinned_grid()
  model.add_evidence(7, [1.0, 2.0, 4.0])
  model
}

// The labelings of the chain for the start at this position, after its burn-in.
fn draws_by_hand(settings: Settings, at: Int, start: Start) -> List<List<Label>> {
  sweeper = Sweeper.of(settings.sweep_kind, grid_with_evidence())
  var by_hand =
    Chain.sharing(Frozen.of(grid_with_evidence()), random.stream(settings.seed, at), start, sweeper)
  for _ in 0..settings.burn_in { by_hand.sweep() }

  var drawn = List<List<Label>>()
  for _ in 0..settings.draws {
    by_hand.sweep()
    drawn.push(by_hand.labels)
  }

  drawn
}

test "sample reports what a chain from each start draws after its burn-in" (seed: Int) {
  starts: List<Start> = [:all(1), :random, :given([2, 1, 0, 2, 1, 2, 2, 1, 0, 2, 1, 0])]
  (kept, kept_draws) = each((0, List<Int>()), (1, [4]), (2, [2, 4]), (5, [0, 1, 2, 3, 4]))
  settings = Settings {
    seed,
    burn_in: each(0, 1, 7),
    draws: 5,
    labelings_per_chain: kept,
    starts,
    sweep_kind: each(SweepKind.all),
  }

  (:settled(found) | :unsettled(found)) = sample(grid_with_evidence(), settings)
  expect found.runs.size == 3 and found.labelings().size == 3 * kept
  for at, each_run in found.runs {
    drawn = draws_by_hand(settings, at, starts[at])
    expect each_run.labelings.map(labeling => labeling.labels) == kept_draws.map(n => drawn[n])
    for node in 0..12 {
      counts = [0, 1, 2].map(label => drawn.count(labels => labels[node] == label))
      expect each_run.frequencies(node) == counts.map(count => F64(count) / 5.0)
    }
  }
}

test "the defaults are those that the README lists" {
  expect Settings {} == Settings {
    seed: 0,
    burn_in: 500,
    draws: 2000,
    labelings_per_chain: 1,
    threshold: 0.1,
    starts: none,
    sweep_kind: :plain,
    sweep_limit: none,
  }

  (:settled(found) | :unsettled(found)) = sample(grid_with_evidence())
  for at, start in [Start.random, :all(0), :all(1), :all(2), :favorites] {
    expect found.runs[at].labelings[0].labels == draws_by_hand(Settings {}, at, start)[1999]
  }
}
