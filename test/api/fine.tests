// What fine sweeps do that plain ones can't. sweeping.tests has what the two have in common.

import clumps { Chain, Label, Model, Settings, Start, sample }
import ../helpers/chances { follows, shares_of }
import ../helpers/outcomes { report_of }

// Node 0's labels in 4,000 fine sweeps. Each of its links, given as a label and a strength, leads
// to a node of its own that's pinned to that label, so the draws are independent.
fn draws_between(pins: [(Int, F64)], label_count: Int, log_weights: [F64]) -> List<Label> {
  var model = Model.new(1 + pins.size, label_count)
  if not log_weights.is_empty() { model.add_log_evidence(0, log_weights) }
  for at, (label, strength) in pins {
    model.pin(1 + at, label)
    model.link(0, 1 + at, strength)
  }

  model.link(0, 0, 1e6)  // This should make no difference.
  var chain = Chain.new(model, 1, :all(0), :fine), drawn = List<Label>()
  for _ in 0..4000 {
    chain.sweep()
    drawn.push(chain.labels[0])
  }

  drawn
}

// A node is drawn in one way if nothing is known of it, and in another if it has evidence.
fn no_leaning() -> List<F64> { each<List<F64>>([], [0.0, 0.0, 0.0]) }

test "a node between strong links follows the difference in their strengths" {
  strength = each(40.0, 800.0, 1e9, 1e15)
  drawn = draws_between([(0, strength), (2, strength), (2, 1.0)], 3, no_leaning())
  expect follows(drawn, 3, shares_of([1.0, 0.0, 1.0.exp()]))
}

test "a node between weak links can take a label that no neighbor has" {
  drawn = draws_between([(0, 0.5), (2, 1.0), (0, 0.25), (1, each(0.0, 5e-324))], 3, no_leaning())
  expect follows(drawn, 3, shares_of([0.75.exp(), 1.0, 1.0.exp()]))
}

test "strengths whose sum is beyond any float are still weighed" {
  huge = F64.max_value()
  tied = List.filled_by(10, at => (at % 2, huge))
  log_weights = no_leaning()
  expect follows(draws_between(tied, 3, log_weights), 3, [0.5, 0.5, 0.0])
  expect follows(draws_between(tied + [(1, huge)], 3, log_weights), 3, [0.0, 1.0, 0.0])
}

test "evidence decides between huge links that cancel" {
  strength = each(60.0, 1e17, 1e308)
  pins = [(1, strength), (2, strength), (1, strength), (2, strength)]
  expect follows(draws_between(pins, 3, [5.0, 3.0.ln(), 0.0]), 3, [0.0, 0.75, 0.25])
}

test "evidence parts a node from a link that's weaker, and not from one that's stronger" {
  (strength, against) = each((40.0, 39.0), (1000.0, 1002.0), (1e100, 1e100), (1e308, 1e100))
  kept = 1.0 / (1.0 + (against - strength).exp())
  expect follows(draws_between([(0, strength)], 2, [0.0, against]), 2, [kept, 1.0 - kept])
}

test "a huge link toward a label that's ruled out doesn't round the others" {
  (strength, log_weight) = each((1e308, -F64.infinity()), (1e50, -1e100))
  drawn = draws_between([(0, strength), (1, 3.0.ln())], 3, [log_weight, 0.0, 0.0])
  expect follows(drawn, 3, [0.0, 0.75, 0.25])
}

test "huge strengths round a weak link beside them, where the README says they do" {
  (huge, step) = each((1e12, 1.0 / 8192.0), (1e15, 0.125), (1e17, 16.0))
  drawn = draws_between([(0, huge), (1, huge), (1, 3.0.ln())], 3, no_leaning())
  expect follows(drawn, 3, shares_of([1.0, ((3.0.ln() / step).round() * step).exp(), 0.0]))
}

test "two linked nodes with a billion labels agree half of the time" {
  var model = Model.new(2, 1_000_000_000)
  model.link(0, 1, 1e9.ln())
  var chain = Chain.new(model, 1, each<Start>(:random, :all(0)), :fine), agreed = 0
  for _ in 0..10_000 {
    chain.sweep()
    agreed += chain.agreeing_links
  }

  expect 4500 <= agreed <= 5500
}

type Fifth = Int where 0 <= it < 5

test "no accepted strength or evidence makes a fine sweep fail" (
  links: List<(Fifth, Fifth, Fifth)>,
  evidence: List<(Fifth, [Fifth; 3])>,
  seed: Int,
) {
  strengths = [0.0, 5e-324, 1.0, 1e100, F64.max_value()]
  log_weights = [-F64.infinity(), -1e100, 0.0, 1.0, 1e100]
  var model = Model.new(5, 3)
  for (a, b, strength) in links { model.link(a, b, strengths[strength]) }
  for (node, picks) in evidence {
    model.add_log_evidence(node, picks.map(pick => log_weights[pick])) catch :no_label_left(_) {}
  }

  var chain = Chain.new(model, seed, :random, :fine)
  for _ in 0..5 {
    chain.sweep()
    for node, label in chain.labels { expect model.allows(node, label) }
  }
}

test "a node between two pins settles on its exact shares, however strong its links are" {
  (left, right, times, share) =
    each((60.0, 60.0, 1, 0.5), (100.0, 99.0, 1, 0.731), (1e308, 1e308, 2, 0.5))
  var model = Model.new(3, 10)
  model.pin(0, 3)
  model.pin(2, 6)
  for _ in 0..times {
    model.link(0, 1, left)
    model.link(2, 1, right)
  }

  expect sample(model, Settings { sweep_kind: :fine }) is :settled(report)
    and report.frequencies(1)[3].is_near(share, 0.015)
    and report.frequencies(1)[6].is_near(1.0 - share, 0.015)
}

test "fine sweeps find the exact frequencies, with a repeated link, a loop, a ban and a pin" {
  var model = Model.new(4, 3)
  links = [(0, 1, 1.0), (0, 1, 0.5), (1, 2, 2.0), (2, 0, 0.7), (2, 3, 1.2), (1, 1, 3.0)]
  for (a, b, strength) in links { model.link(a, b, strength) }
  model.add_evidence(0, [4.0, 1.0, 2.0])
  model.forbid(1, 2)
  model.pin(3, 2)
  report = report_of(sample(model, Settings { draws: 50_000, sweep_kind: :fine }))
  for node, exact in [[0.713, 0.178, 0.109], [0.698, 0.302, 0.0], [0.548, 0.240, 0.212]] {
    for label, share in report.frequencies(node) { expect share.is_near(exact[label], 0.01) }
  }
}

// Either of the middle nodes would lose e^40 by leaving the other.
test "a strongly linked pair between two pins stays stuck, and is unsettled" {
  var model = Model.new(4, 2)
  model.pin(0, 0)
  model.pin(3, 1)
  for node, strength in [60.0, 100.0, 60.0] { model.link(node, node + 1, strength) }
  expect sample(model, Settings { sweep_kind: :fine }) is :unsettled(report)
    and report.comparison.unsettled_nodes() == [1, 2]
}
