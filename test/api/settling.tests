// Whether the starts show up chains that are stuck. Most of these tests accept an unsettled answer
// or a right one, and the last two show README.md's limits. starts.tests has which starts there
// are.

import clumps { Model, Settings, Start, SweepKind, contrasting_starts, sample }
import ../helpers/chances { shares_of }
import ../helpers/crowds { link_all, town, two_phases, two_towns }
import ../helpers/outcomes { report_of }
import ../helpers/slow_model { SlowModel }

// Splitting up costs the towns e^20, and gains them 4^30, which is about e^42.
test "two towns with opposite leanings aren't reported as sharing one opinion" {
  var model = two_towns(60, 2)
  for a in 0..30 {
    model.add_evidence(a, [0.8, 0.2])
    model.add_evidence(30 + a, [0.2, 0.8])
  }

  expect sample(model, Settings { seed: each(0..8), sweep_kind: each(SweepKind.all) })
      is not :settled(report)
    or (report.frequencies(0)[0] > 0.99 and report.frequencies(30)[1] > 0.99)
}

// The link is worth e^100, and the evidence against it only e^60.
test "a node that's tied to a pin isn't reported as leaving it, whichever of 20 labels it has" {
  pinned = each(1..20)
  var model = Model.new(2, 20)
  model.link(0, 1, 100.0)
  model.pin(0, pinned)
  model.add_log_evidence(1, List.filled_by(20, label => if label == 0 { 60.0 } else { 0.0 }))
  expect sample(model, Settings { sweep_kind: each(SweepKind.all) }) is not :settled(report)
    or report.frequencies(1)[pinned] > 0.99
}

// Two linked nodes, whose evidence pulls them apart by e^pull each.
fn tug_of_war(strength: F64, pull: F64) -> Model {
  var model = Model.new(2, 2)
  model.link(0, 1, strength)
  model.add_log_evidence(0, [0.0, -pull])
  model.add_log_evidence(1, [-pull, 0.0])
  model
}

// A chain that begins with the nodes apart stays so, since it has no agreement to bond.
test "in a tug of war, chains don't settle on evidence that the link outweighs" (seed: Int) {
  (strength, pull) = each((30.0, 15.0), (100.0, 60.0), (1e6, 1e5))
  settings = Settings { seed, burn_in: 10, draws: 100, threshold: 0.5 }
  outcome = sample(tug_of_war(strength, pull), settings)
  runs = report_of(outcome).runs
  expect runs[1].agreement() == 1.0 and runs[2].agreement() == 1.0
  if runs[0].agreement() < 0.5 { expect outcome is :unsettled(_) }
}

test "a start that follows the evidence shows up chains that a weaker link holds" (seed: Int) {
  settings = Settings { seed, burn_in: 10, draws: 100, starts: [:all(0), :given([0, 1])] }
  outcome = sample(tug_of_war(40.0, 60.0), settings)
  expect outcome is :unsettled(_)
  expect report_of(outcome).runs.map(run => run.agreement()) == [1.0, 0.0]
}

// The big patch still changes its label freely.
test "chains in different phases are unsettled, though their frequencies match" {
  settings = Settings { burn_in: 0, draws: 200, threshold: 0.25, starts: [:random, :all(0)] }
  outcome = sample(two_phases(10), settings)
  expect outcome is :unsettled(_)
  comparison = report_of(outcome).comparison
  expect comparison.unsettled_nodes().is_empty() and comparison.agreement_gap > 0.25
}

test "labels that every node forbids don't hide chains that would disagree" {
  label_count = each(11, 100)
  var model = two_phases(label_count)
  for a in 0..200 {
    model.add_evidence(a, List.filled_by(label_count, label => F64(Int(1 <= label <= 10))))
  }

  // Seven of 100 labels are all forbidden ones, so then only `:joined` can show it.
  starts = contrasting_starts(model, each<Int?>(none, 7))
  expect sample(model, Settings { burn_in: 0, draws: 200, threshold: 0.25, starts })
    is :unsettled(_)
}

// Strengths that are far enough apart that a link either changes every few sweeps, or never does.
table Grip | strength: F64 {
  loose    | 1.0
  tight    | 15.0
  tighter  | 40.0
  tightest | 100.0
}

table Pull | log_weight: F64 {
  absent   | 0.0
  slight   | 1.0
  heavy    | 30.0
  heavier  | 60.0
  heaviest | 150.0
}

// What's known of one end of a link. Its labels are taken modulo the number of labels.
data End { favorite: u8, pull: Pull, ban: Ban }
type Ban = nothing | all_but(u8, u8) | just(u8)

fn End.weights(self, label_count: Int) -> List<F64> {
  List.filled_by(label_count, label => {
    is_allowed = match @ban {
      :nothing => true
      :all_but(a, b) => label == a % label_count or label == b % label_count
      :just(banned) => label != banned % label_count
    }

    log_weight = if label == @favorite % label_count { @pull.log_weight } else { 0.0 }
    if is_allowed { log_weight.exp() } else { 0.0 }
  })
}

test "two linked nodes settle on the truth or not at all, whatever is known of them" (
  ends: [End; 2],
  seed: Int,
) {
  expect_truth_or_doubt(ends, each(2, 3, 7, 8, 30, 40), each(Grip.all), seed, :plain)
}

test "they do with fine sweeps too" (ends: [End; 2], seed: Int) {
  expect_truth_or_doubt(ends, each(2, 3, 8), each(Grip.all), seed, :fine)
}

fn expect_truth_or_doubt(
  ends: [End],
  label_count: Int,
  grip: Grip,
  seed: Int,
  sweep_kind: SweepKind,
) {
  slow = SlowModel {
    links: [(0, 1, grip.strength)],
    weights: ends.map(end => end.weights(label_count)),
  }

  settings = Settings { seed, burn_in: 200, draws: 1000, threshold: 0.25, sweep_kind }
  match sample(slow.model(), settings) {
    :unsettled(_) => expect grip != :loose
    :settled(report) => {
      for node, chances in slow.chances_at_each_node() {
        for label, share in report.frequencies(node) { expect share.is_near(chances[label], 0.15) }
      }
    }
  }
}

// Each pair does best to follow the evidence at its first node, which makes [0, 0, 1, 1].
fn two_pairs() -> Model {
  var model = Model.new(4, 2)
  for (a, b, strength) in [(0, 1, 100.0), (2, 3, 100.0), (0, 2, 30.0)] {
    model.link(a, b, strength)
  }

  model.add_log_evidence(0, [50.0, 0.0])
  model.add_log_evidence(2, [0.0, 50.0])
  model
}

test "a partner with no evidence doesn't lead fine chains to settle on merging two pairs" {
  expect sample(two_pairs(), Settings { seed: each(0..40), sweep_kind: :fine })
      is not :settled(report)
    or (report.frequencies(0)[0] > 0.99 and report.frequencies(2)[1] > 0.99)
}

// A partner that leans the other way can take its pair across, even from the `:favorites` start.
test "a start of my own shows up fine chains that all merge two pairs" {
  var model = two_pairs()
  model.add_log_evidence(1, [0.0, 1.0])
  model.add_log_evidence(3, [1.0, 0.0])
  starts = contrasting_starts(model) + [Start.given([0, 0, 1, 1])]
  expect sample(model, Settings { seed: each(0..20), starts, sweep_kind: :fine }) is :unsettled(_)
}

// The two pins win by about e^16.
test "a town with ten opinions isn't reported as siding with one pin against two" {
  var model = town()
  for node in 0..2 { model.pin(node, 3) }
  expect sample(model, Settings { seed: each(0..100) }) is not :settled(report)
    or report.frequencies(10)[3] >= 0.9
}

test "a town with ten opinions isn't reported as siding with one pin against two bans" {
  var model = town()
  for label in [0, 1, 2, 4, 5, 6, 7, 8] {
    for node in 0..2 { model.forbid(node, label) }
  }

  expect sample(model, Settings { seed: each(0..100) }) is not :settled(report)
    or report.frequencies(10)[6] <= 0.1
}

// Label 41 is worth e^100 to node 0, and label 43 only e^80.
test "a node between two pins isn't reported as taking the weaker side, among 100 labels" {
  var model = Model.new(3, 100)
  model.pin(1, 41)
  model.pin(2, 43)
  model.link(0, 1, 100.0)
  model.link(0, 2, 50.0)
  model.add_log_evidence(0, List.filled_by(100, label => if label == 43 { 30.0 } else { 0.0 }))
  expect sample(model, Settings { seed: each(0..40) }) is not :settled(report)
    or report.frequencies(0)[41] >= 0.9
}

// Some nodes that are each linked to node 0, and allow only this label, or it and a spare one.
// Labels are taken modulo the number of labels.
data Side { label: u8, spare: u8?, size: SideSize, grip: Grip }
type SideSize = Int where 1 <= it <= 2

// Node 0 has evidence for the first side's label, so that's where stuck chains would gather.
fn contest(sides: [Side], pull: Pull, label_count: Int) -> SlowModel {
  var links = List<(Int, Int, F64)>()
  var weights: List<List<F64>> = [
    End { favorite: sides[0].label, pull, ban: :nothing }.weights(label_count),
  ]
  for side in sides {
    ban: Ban = :all_but(side.label, side.spare else side.label)
    for _ in 0..side.size {
      links.push((0, weights.size, side.grip.strength))
      weights.push(End { favorite: 0, pull: :absent, ban }.weights(label_count))
    }
  }

  SlowModel { links, weights }
}

// Once node 0 has a label, the others are independent, so each can be summed over by itself.
fn chances_at_the_hub(slow: SlowModel) -> List<F64> {
  var weights = slow.weights[0]
  for (_, node, strength) in slow.links {
    for label in 0..weights.size {
      var total = 0.0
      for other, weight in slow.weights[node] {
        total += if other == label { weight * strength.exp() } else { weight }
      }

      weights[label] *= total
    }
  }

  shares_of(weights)
}

test "a node that two sides compete for settles on the truth or not at all" (
  sides: [Side; 2],
  pull: Pull,
  seed: Int,
) {
  // Beyond 32 labels, only the pinned ones are sure of a start.
  label_count = each(3, 8, 19, 32, 70)
  pinned = sides.map(side => Side { ..side, spare: none })
  slow = contest(if label_count <= 32 { sides[..] } else { pinned[..] }, pull, label_count)
  match sample(slow.model(), Settings { seed, threshold: 0.25 }) {
    :unsettled(_) => expect sides.any(side => side.grip != :loose)
    :settled(report) => {
      exact = chances_at_the_hub(slow)
      for label, share in report.frequencies(0) { expect share.is_near(exact[label], 0.15) }
    }
  }
}

// One chain's largest patch has about 55 of the first 400 nodes, and the others' have about 365.
test "a region whose chains disagree isn't outvoted by a larger one beside it" {
  set_time_limit(120s)
  var model = Model.new(1200, 10)
  link_all(edit model, 0, 400, 5.1 / 400.0)
  link_all(edit model, 400, 1200, 0.0001)
  outcome = sample(model, Settings { seed: 0, burn_in: 50, draws: 300, threshold: 0.2 })
  report = report_of(outcome)
  expect report.comparison.agreement_gap.round_to(2) == 0.15
  expect report.comparison.unsettled_nodes().is_empty()
  expect outcome is :unsettled(_)
  expect report.comparison.unsettled_agreement_nodes() == List.filled_by(400, node => node)
}

// Both towns lean to 0, but the second has 60 followers, who make it all but sure to have 1.
fn towns_with_followers() -> Model {
  var model = two_towns(120, 2)
  for at in 0..60 { model.link(60 + at, 30 + at % 30, 1.0) }
  for node in 0..30 { model.add_evidence(node, [0.9, 0.1]) }
  for node in 30..60 { model.add_evidence(node, [0.6, 0.4]) }
  for node in 60..120 { model.add_evidence(node, [0.1, 0.9]) }
  model
}

fn towns_apart(node_count: Int) -> Start {
  :given(List.filled_by(node_count, node => u32(Int(node >= 30))))
}

test "the default starts can all miss the right labeling, and one that I suspect shows it up" {
  model = towns_with_followers()
  sweep_kind = each(SweepKind.all)
  expect sample(model, Settings { sweep_kind }) is :settled(report)
    and report.frequencies(59) == [1.0, 0.0]

  starts = contrasting_starts(model) + [towns_apart(120)]
  expect sample(model, Settings { starts, sweep_kind }) is :unsettled(_)
}

test "with thousands of labels, settled chains can differ in their patch sizes" {
  expect sample(two_towns(60, 10_000), Settings { starts: [:all(0), towns_apart(60)] })
      is :settled(report)
    and report.labelings().map(drawn => drawn.patches.map(patch => patch.size)) == [[60], [30, 30]]
}
