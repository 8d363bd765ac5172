// Which starts there are by default, and where a joined start begins.

import clumps { Chain, Label, Model, Start, contrasting_starts }
import ../helpers/chances { is_as_expected }
import ../helpers/crowds { town }
import ../helpers/slow_model { Sketch, SlowModel }

test "the default starts cover each label, or a spread of them if there are many" {
  expect contrasting_starts(Model.new(1, 2)) == [:random, :all(0), :all(1)]
  expect contrasting_starts(Model.new(1, 256)).size == 8
  expect contrasting_starts(Model.new(1, 256), 2) == [:random, :all(0), :all(128)]
  expect contrasting_starts(Model.new(1, 13))[1..] == [0, 1, 3, 5, 7, 9, 11].map(n => Start.all(n))
}

fn all_labels(starts: [Start]) -> List<Int> {
  starts.filter_map(start => if start is :all(label) { some(label) } else { none })
}

test "with any pin or ban, the default starts cover up to 32 labels, and join beyond that" {
  label_count = each(8, 10, 32, 33, 100)
  var model = Model.new(2, label_count)
  match each(0..3) {
    0 => model.pin(1, 3)
    1 => model.forbid(1, 3)
    else => model.add_evidence(1, List.filled_by(label_count, label => F64(label)))
  }

  starts = contrasting_starts(model)
  expect all_labels(starts).size == min(label_count, 32)
  expect starts.has(:joined) == (label_count > 32)
  expect label_count > 32 or all_labels(starts) == List.filled_by(label_count, label => label)
}

test "evidence that forbids nothing doesn't add to the seven labels that have a start" {
  var model = Model.new(1, 13)
  model.add_evidence(0, List.filled_by(13, label => F64(label + 1)))
  expect all_labels(contrasting_starts(model)) == [0, 1, 3, 5, 7, 9, 11]
}

test "pinned labels get their starts first, and the others are evenly spaced" {
  var model = Model.new(4, 100)
  model.pin(0, 43)
  model.pin(1, 41)
  model.pin(2, 43)
  model.forbid(3, 7)
  starts = contrasting_starts(model)
  expect all_labels(starts).size == 32 and starts.last() == :joined
  expect starts.has(:all(41)) and starts.has(:all(43))
  expect contrasting_starts(model, 2) == [:random, :all(41), :all(43), :joined]
  expect contrasting_starts(model, 0) == [:random, :joined]
  expect all_labels(contrasting_starts(model, 7)) == [0, 19, 39, 41, 43, 60, 80]
  expect all_labels(contrasting_starts(model, 500)).size == 100
}

type Twelfth = Int where 0 <= it < 12

test "the labels that get a start are those of a slow search" (pins: List<Twelfth>, by_bans: Bool) {
  var model = Model.new(pins.size, 12)
  for node, pin in pins {
    if not by_bans { model.pin(node, pin) }
    for label in 0..12 {
      if by_bans and label != pin { model.forbid(node, label) }
    }
  }

  most_labels = each(0..14)
  var expected = List<Int>()
  for is_pinned in [true, false] {
    kind =
      List.filled_by(12, label => label).filter(label => pins.any(pin => pin == label) == is_pinned)
    room = min(most_labels - expected.size, kind.size)
    for at in 0..room { expected.push(kind[at * kind.size / room]) }
  }

  expect all_labels(contrasting_starts(model, most_labels)) == expected.sorted()
}

test "picking the starts takes no longer with billions of labels" {
  expect all_labels(contrasting_starts(Model.new(1000, u32.max_value()), 3))
    == [0, 1_431_655_765, 2_863_311_530]
}

test "the default starts end with the nodes' favorites, once there's evidence" {
  var model = Model.new(2, 2)
  model.pin(0, 1)
  expect contrasting_starts(model) == [:random, :all(0), :all(1)]
  model.add_evidence(1, [1.0, 2.0])
  expect contrasting_starts(model) == [:random, :all(0), :all(1), :favorites]
}

test "the default starts join the nodes, if there are bans and some labels have no start" {
  var model = Model.new(2, 3)
  expect contrasting_starts(model, 1) == [:random, :all(0)]
  model.forbid(0, 1)
  expect contrasting_starts(model, 1) == [:random, :all(0), :joined]
  expect not contrasting_starts(model, 3).has(:joined)
}

test "evidence adds the favorites to the default starts, even if its weights are all equal" {
  var model = Model.new(1, 3)
  model.add_evidence(0, [1.0, 1.0, 1.0])
  expect contrasting_starts(model) == [:random, :all(0), :all(1), :all(2), :favorites]
}

test "a node whose evidence leaves it one label counts as pinned" {
  var model = Model.new(1, 40)
  model.add_evidence(0, List.filled_by(40, label => F64(Int(label == 39))))
  expect contrasting_starts(model, 3) == [:random, :all(0), :all(19), :all(39), :favorites, :joined]
}

test "a town with ten opinions has a start for each" {
  var model = town()
  for node in 0..2 { model.pin(node, 3) }
  starts = contrasting_starts(model)
  expect starts.size == 12 and starts[0] == :random and starts[11] == :favorites
  expect starts[1..11] == List.filled_by(10, label => Start.all(label))
}

// The nodes that these two can reach by agreeing links of at least this strength.
fn reach(slow: SlowModel, labels: [Label], ends: [Int], least: F64) -> Set<Int> {
  var nodes = Set.of(ends)
  for _ in labels {
    for (a, b, strength) in slow.links {
      if strength >= least and labels[a] == labels[b] and (nodes.has(a) or nodes.has(b)) {
        nodes.extend([a, b])
      }
    }
  }

  nodes
}

test "in a joined start, a link only gives way to bans and to links that are as strong" (
  sketch: Sketch,
  seed: Int,
) {
  slow = sketch.slow_model()
  labels = Chain.new(slow.model(), seed, :joined).labels
  expect slow.is_allowed(labels)
  expect slow.links.all(((a, b, strength)) => {
    nodes = reach(slow, labels, [a, b], strength)
    labels[a] == labels[b]
      or [0, 1, 2].all(label => nodes.any(node => slow.weights[node][label] == 0.0))
  })
}

test "a node that's linked alike to two pins starts with either as often" {
  var model = Model.new(2000, 20)
  model.pin(0, 4)
  model.pin(1, 9)
  for node in 2..2000 {
    model.link(0, node, 2.0)
    model.link(1, node, 2.0)
  }

  labels = Chain.new(model, 1, :joined).labels[2..]
  expect labels.all(label => label == 4 or label == 9)
  expect is_as_expected(labels.count(label => label == 4), 1998, 0.5)
}
