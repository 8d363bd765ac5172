import clumps { Label, Labeling, Model, Patch, Report, Settings, SweepKind, go_on, sample }
import random
import ../helpers/outcomes { report_of }
import ../helpers/slow_model { Sketch, SlowModel }

// A report whose likeliest labels are these.
fn showing(take model: Model, labels: [Label]) -> Report {
  for node, shown in labels {
    weights = List.filled_by(model.label_count, label => if label == shown { 100.0 } else { 1.0 })
    model.add_evidence(node, weights)
  }

  report = report_of(sample(model))
  expect report.likeliest_labels() == labels
  report
}

fn row(width: Int) -> Model { Model.grid(width, 1, 4, 0.0) }

fn patches_of(labeling: Labeling) -> List<(Int, Int, Int)> {
  labeling.patches.map(patch => (Int(patch.label), patch.size, Int(patch.first_node)))
}

test "small patches take a neighbor's label, and the report stays as it was" {
  report = showing(row(9), [0, 0, 0, 1, 2, 2, 0, 0, 0])
  frequencies = List.filled_by(9, node => report.frequencies(node))

  unchanged = report.sieved_labeling(smallest_patch: 1)
  expect unchanged.labels == [0, 0, 0, 1, 2, 2, 0, 0, 0] and unchanged.agreeing_links == 5
  expect patches_of(unchanged) == [(0, 3, 0), (0, 3, 6), (2, 2, 4), (1, 1, 3)]
  expect report.sieved_labeling(2).labels == [0, 0, 0, 0, 2, 2, 0, 0, 0]
  expect report.sieved_labeling(3) == Labeling {
    labels: List.filled(9, u32(0)),
    agreeing_links: 8,
    patches: [Patch { label: 0, size: 9, first_node: 0 }],
  }

  expect report.sieved_labeling(0) fails :bad_smallest_patch(0)
  expect report.sieved_labeling(-1) fails :bad_smallest_patch(-1)
  expect report.likeliest_labels() == [0, 0, 0, 1, 2, 2, 0, 0, 0]
  expect List.filled_by(9, node => report.frequencies(node)) == frequencies
}

test "a refusal names the size" {
  error: clumps.PatchSizeError = :bad_smallest_patch(-1)
  expect "{error}" == "smallest_patch must be at least 1, not -1"
}

test "of equal patches the lowest goes first, and a merged one may still be small" {
  report = showing(row(8), [3, 3, 3, 2, 1, 0, 0, 0])
  expect report.sieved_labeling(2).labels == [3, 3, 3, 1, 1, 0, 0, 0]
  expect report.sieved_labeling(3).labels == [3, 3, 3, 0, 0, 0, 0, 0]
  expect report.sieved_labeling(4).labels == [0, 0, 0, 0, 0, 0, 0, 0]
}

test "the smallest patch goes first, and can save the one beside it" {
  sieved = showing(row(9), [0, 0, 0, 2, 2, 1, 2, 2, 2]).sieved_labeling(3)
  expect sieved.labels == [0, 0, 0, 2, 2, 2, 2, 2, 2]
  expect patches_of(sieved) == [(2, 6, 3), (0, 3, 0)]
}

test "a patch takes the label that most of its links lead to, and not the largest patch's" {
  labels: List<Label> = [0, 0, 0, 0, 0, 0, 0, 2, 2, 2, 0, 0, 1, 2, 2, 0, 0, 2, 2, 2]
  report = showing(Model.grid(5, 4, 4, 0.0), labels)
  for size in [2, 9] {
    sieved = report.sieved_labeling(size)
    expect sieved.labels == labels.map(label => if label == 1 { u32(2) } else { label })
    expect sieved.agreeing_links == 25 and patches_of(sieved) == [(0, 11, 0), (2, 9, 7)]
  }

  expect report.sieved_labeling(10).labels == List.filled(20, u32(0))
}

test "links count each time and whatever their strength, and an island stays" {
  var model = Model.new(8, 4)
  for (a, b) in [(0, 1), (1, 2), (3, 4), (5, 3), (5, 3), (5, 5), (6, 7)] { model.link(a, b, 0.0) }
  model.link(5, 0, 0.5)
  report = showing(model, [0, 0, 0, 1, 1, 2, 2, 1])

  sieved = report.sieved_labeling(3)
  expect sieved.labels == [0, 0, 0, 1, 1, 1, 1, 1] and sieved.agreeing_links == 7
  expect patches_of(sieved) == [(0, 3, 0), (1, 3, 3), (1, 2, 6)]
  for size in [100, Int.max_value()] {
    expect report.sieved_labeling(size).labels == [1, 1, 1, 1, 1, 1, 1, 1]
    expect patches_of(report.sieved_labeling(size)) == [(1, 6, 0), (1, 2, 6)]
  }
}

test "a model with no nodes gives nothing" {
  expect report_of(sample(Model.new(0, 4))).sieved_labeling(each(1, 2, Int.max_value()))
    == Labeling { labels: [], agreeing_links: 0, patches: [] }
}

test "a pin holds its whole patch, which others can still join" {
  var model = row(8)
  model.pin(4, 1)
  report = showing(model, [0, 0, 0, 1, 1, 0, 0, 0])
  expect report.sieved_labeling(3).labels == [0, 0, 0, 1, 1, 0, 0, 0]
  expect report.sieved_labeling(4).labels == [1, 1, 1, 1, 1, 1, 1, 1]
}

test "a patch passes over a label that any of its nodes forbids" {
  var model = row(8)
  model.add_evidence(each(3, 4), [0.0, 1.0, 1.0, 1.0])
  expect showing(model, [0, 0, 0, 1, 1, 2, 2, 2]).sieved_labeling(3).labels
    == [0, 0, 0, 2, 2, 2, 2, 2]
}

test "a stuck patch has its turn once a neighbor takes a label that it allows" {
  var model = row(6)
  model.forbid(0, 2)
  model.forbid(1, 1)
  expect showing(model, [1, 2, 2, 3, 3, 3]).sieved_labeling(3).labels == [3, 3, 3, 3, 3, 3]
}

// A row of five, whose cells all lean to label 0 but for the middle one.
fn row_around_a_speck(label_count: Int) -> Model {
  var model = Model.grid(5, 1, label_count, 0.5)
  weights = List.filled_by(label_count, label => if label == 0 { 0.99 } else { 0.01 })
  for node in [0, 1, 3, 4] { model.add_evidence(node, weights) }
  model
}

test "a speck doesn't take a label whose log evidence adds up to a million below its best" {
  (against, times) = each((-1e30, 1), (-1_000_000.0, 1), (-600_000.0, 2))
  var model = row_around_a_speck(2)
  for _ in 0..times { model.add_log_evidence(2, [against, 0.0]) }
  report = report_of(sample(model))
  expect report.likeliest_labels() == [0, 0, 1, 0, 0]

  sieved = report.sieved_labeling(2)
  expect sieved.labels == [0, 0, 1, 0, 0] and sieved.agreeing_links == 2
  expect patches_of(sieved) == [(0, 2, 0), (0, 2, 3), (1, 1, 2)]
  expect report.sieved_labeling(3).labels == [1, 1, 1, 1, 1]
}

test "evidence that's just short of a million rules nothing out" {
  var model = row_around_a_speck(2)
  model.add_log_evidence(2, [-999_999.0, 0.0])
  report = report_of(sample(model))
  expect report.likeliest_labels() == [0, 0, 1, 0, 0]
  expect report.sieved_labeling(each(2, 3)).labels == [0, 0, 0, 0, 0]
}

test "evidence for a forbidden label doesn't rule out the others" {
  var model = row_around_a_speck(3)
  model.add_log_evidence(2, [0.0, 10.0, 2_000_000.0])
  model.forbid(2, 2)
  report = report_of(sample(model))
  expect report.likeliest_labels() == [0, 0, 1, 0, 0]
  expect report.sieved_labeling(2).labels == [0, 0, 0, 0, 0]
}

test "a patch passes over a label that's ruled out, though most of its links lead there" {
  var model = Model.new(5, 3)
  for (a, b) in [(0, 1), (1, 2), (1, 2), (2, 3), (3, 4)] { model.link(a, b, 0.0) }
  for (node, label) in [(0, 0), (1, 0), (3, 1), (4, 1)] { model.pin(node, label) }
  model.add_log_evidence(2, [-1e9, 0.0, 50.0])
  report = report_of(sample(model))
  expect report.likeliest_labels() == [0, 0, 2, 1, 1]

  sieved = report.sieved_labeling(2)
  expect sieved.labels == [0, 0, 1, 1, 1] and sieved.agreeing_links == 3
  expect patches_of(sieved) == [(1, 3, 2), (0, 2, 0)]
}

test "a node may keep a label that's ruled out for it, and other patches may join it" {
  var model = Model.new(3, 2)
  model.pin(0, 0)
  model.link(0, 1, 1e7)
  model.link(1, 2, 0.0)
  model.add_log_evidence(1, [-2_000_000.0, 0.0])
  model.add_evidence(2, [0.01, 0.99])
  expect model.allows(1, 0)

  report = report_of(sample(model, Settings { sweep_kind: :fine }))
  expect report.likeliest_labels() == [0, 0, 1]
  expect report.sieved_labeling(each(2, 3)).labels == [0, 0, 0]
}

test "a patch can't take back a label that's ruled out" {
  (against, is_ruled_out) = each((-1_500_000.0, true), (-900_000.0, false))
  var model = Model.new(15, 2)
  for node in 1..15 {
    model.link(node - 1, node, if node <= 2 { 1e7 } else { 0.0 })
  }

  for node in 0..2 { model.add_log_evidence(node, [900_000.0, 0.0]) }
  model.add_log_evidence(2, [against, 0.0])
  for node in 3..7 { model.add_log_evidence(node, [0.0, 50.0]) }
  for node in 7..15 { model.add_log_evidence(node, [50.0, 0.0]) }
  report = report_of(sample(model, Settings { starts: [:all(0), :all(0)] }))
  expect report.likeliest_labels() == [0, 0, 0, 1, 1, 1, 1, 0, 0, 0, 0, 0, 0, 0, 0]

  sieved = report.sieved_labeling(8)
  if is_ruled_out {
    expect sieved.labels == [1, 1, 1, 1, 1, 1, 1, 0, 0, 0, 0, 0, 0, 0, 0]
    expect sieved.agreeing_links == 13 and patches_of(sieved) == [(0, 8, 7), (1, 7, 0)]
  } else {
    expect sieved.labels == List.filled(15, u32(0))
  }
}

test "a gap under huge evidence rules a label out only if the ban came first" {
  is_ban_first = each(true, false)
  var model = row_around_a_speck(3)
  if is_ban_first { model.forbid(2, 2) }
  model.add_log_evidence(2, [-2_000_000.0, 0.0, 1e30])
  if not is_ban_first { model.forbid(2, 2) }

  report = report_of(sample(model))
  expected: List<Label> = [0, 0, u32(Int(is_ban_first)), 0, 0]
  expect report.likeliest_labels() == expected and report.sieved_labeling(2).labels == expected
}

test "a run that was taken up again is sieved as a single round would be" {
  model = Model.grid(12, 12, 2, 0.88)
  earlier =
    report_of(sample(model, Settings { seed: 1, burn_in: 10, draws: 20, sweep_limit: 1269 }))
  report = report_of(go_on(earlier, 1270))
  expect report.sieved_labeling(1).patches.size == 11

  sieved = report.sieved_labeling(5)
  expect sieved.agreeing_links == 219 and patches_of(sieved) == [(0, 76, 0), (1, 63, 56), (1, 5, 6)]
  single = report_of(sample(model, Settings { seed: 1, burn_in: 630, draws: 640 }))
  expect single.sieved_labeling(5).labels == sieved.labels
}

test "a speck can remain around a pinned cell, and small neighbors can take its label" {
  var model = Model.grid(8, 1, 2, 0.5)
  model.pin(4, 1)
  for node in [0, 1, 2, 3, 5, 6, 7] { model.add_evidence(node, [0.99, 0.01]) }
  report = report_of(sample(model))
  expect report.sieved_labeling(2).labels == [0, 0, 0, 0, 1, 0, 0, 0]
  expect report.sieved_labeling(4).labels == [0, 0, 0, 0, 1, 1, 1, 1]
  expect report.sieved_labeling(5).labels == [1, 1, 1, 1, 1, 1, 1, 1]
}

// Compares a report with the slow model, and then checks the result by itself: it's allowed and
// rightly counted, no small patch can change, and only small ones did, to labels that they can
// take.
fn expect_sieved_as_modeled(slow: SlowModel, report: Report, smallest_patch: Int) {
  likeliest = report.likeliest_labels()
  sieved = report.sieved_labeling(smallest_patch)
  expect sieved.labels == slow.sieved(likeliest, smallest_patch)
  expect slow.is_allowed(sieved.labels)
  expect sieved.patches == slow.patches(sieved.labels)
  expect sieved.agreeing_links == slow.agreeing_links(sieved.labels)
  for patch in sieved.patches {
    expect patch.size >= smallest_patch or slow.label_to_take(patch, sieved.labels) is none
  }

  for node, label in likeliest {
    expect sieved.labels[node] == label or slow.patch_around(node, likeliest).size < smallest_patch
    expect sieved.labels[node] == label or not slow.is_ruled_out(node, sieved.labels[node])
  }
}

test "any small model is sieved as the slow model says" (
  sketch: Sketch,
  seed: Int,
  kind: SweepKind,
) {
  slow = sketch.slow_model()
  report =
    report_of(sample(slow.model(), Settings { seed, burn_in: 0, draws: 3, sweep_kind: kind }))
  for smallest_patch in 1..=7 { expect_sieved_as_modeled(slow, report, smallest_patch) }
}

// It takes more nodes and labels than a Sketch has for patches to get stuck and be freed again.
fn graph_with_bans(edit rng: random.Rng) -> SlowModel {
  (node_count, label_count) = (rng.between(8, 20), rng.between(2, 6))
  ban_chance = 0.5 * rng.float()
  weights = List.filled_by(node_count, _ => {
    var allowed = List.filled_by(label_count, _ => if rng.chance(ban_chance) { 0.0 } else { 1.0 })
    allowed[rng.below(label_count)] = 1.0
    allowed
  })

  links = List.filled_by(rng.between(node_count, 2 * node_count), _ => {
    (Int(rng.below(node_count)), Int(rng.below(node_count)), 0.0)
  })

  SlowModel { links, weights }
}

// One draw from each of two chains leaves a great many small patches.
fn expect_noise_sieved_as_modeled(slow: SlowModel, seed: Int, edit rng: random.Rng) {
  report = report_of(sample(slow.model(), Settings {
    seed,
    burn_in: 0,
    draws: 1,
    starts: [:random, :random],
  }))

  for smallest_patch in [rng.between(2, 6), slow.weights.size] {
    expect_sieved_as_modeled(slow, report, smallest_patch)
  }
}

test "a larger graph with many bans is sieved as the slow model says" (seed: Int) {
  var rng = random.new(seed)
  expect_noise_sieved_as_modeled(graph_with_bans(edit rng), seed, edit rng)
}

// Up to six labels are spread among 130, and each node rules out the rest by bans or by evidence.
test "a graph with many labels is sieved as the slow model says" (seed: Int) {
  var rng = random.new(seed), slow = graph_with_bans(edit rng)
  var places: List<Int> = [0, 1, 31, 32, 63, 64, 65, 127, 128, 129]
  rng.shuffle(edit places)
  places.truncate(slow.weights[0].size)
  for node, row in copy slow.weights {
    var weights = List.filled(130, 0.0)
    for label, weight in row { weights[places[label]] = weight }
    if rng.chance(0.5) {
      slow.log_evidence.push((node, weights.map(weight => (weight - 1.0) * 1e30)))
      weights.fill(1.0)
    }

    slow.weights[node] = weights
  }

  expect_noise_sieved_as_modeled(slow, seed, edit rng)
}

// The evidence adds up to gaps on both sides of a million, and the strong links give some nodes a
// likeliest label that's ruled out for them.
test "a graph with overwhelming evidence is sieved as the slow model says" (seed: Int) {
  var rng = random.new(seed), slow = graph_with_bans(edit rng)
  log_weights = [0.0, 0.0, 1.0, -1.0, -500_000.0, -999_999.0, -1_000_000.0, 2_000_000.0, -1e12]
  for _ in 0..rng.between(1, 2 * slow.weights.size) {
    evidence = slow.weights[0].map(_ => log_weights[rng.below(log_weights.size)])
    slow.log_evidence.push((rng.below(slow.weights.size), evidence))
  }

  slow.links = slow.links.map(((a, b, _)) => (a, b, if rng.chance(0.3) { 1e7 } else { 0.0 }))
  expect_noise_sieved_as_modeled(slow, seed, edit rng)
}
