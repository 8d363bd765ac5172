// Leaves nodes a few candidates out of thousands of labels, by forbidding the rest one at a time.

import clumps { Model }
import random
import ../test/helpers/checks { check, check_below, check_equal }
import ../test/helpers/usage { cpu_time }

fn leaves_five_of_4000(name: Str, label_at: fn(Int) -> Int) {
  start = cpu_time()
  var model = Model.new(1000, 4000)
  for node in 0..1000 {
    for at in 0..4000 {
      label = label_at(at)
      if (label + node) % 4000 >= 5 { model.forbid(node, label) }
    }
  }

  time = cpu_time() - start
  Console.print("1,000 nodes forbid 3,995 labels in {name} order in {time}")
  check_below("the time to leave five labels in {name} order", time, 500ms)
  check("just five labels are left", every label in 0..4000 {
    model.allows(0, label) == (label < 5)
  })

  var is_refused = false
  for label in 0..4 { model.forbid(0, label) }
  model.forbid(0, 4) catch :no_label_left(0) { is_refused = true }
  check("the last of the five can't be forbidden", is_refused and model.allows(0, 4))
}

const label_count = 100_000

// A node forbids every label in this order, twice over, and is refused the last as often as there
// are labels. That takes a few milliseconds if no call's time grows with the number of labels.
fn forbids_in_linear_time(name: Str, order: [Int]) {
  start = cpu_time()
  last = order[label_count - 1]
  var model = Model.new(1, label_count), refusals = 0
  for label in order + order + List.filled(label_count, last) {
    model.forbid(0, label) catch :no_label_left(0) { refusals += 1 }
  }

  time = cpu_time() - start
  Console.print("a node forbids 100,000 labels in {name} order in {time}")
  check_below("the time to forbid in {name} order", time, 500ms)
  check_equal("the refusals in {name} order", refusals, label_count + 2)
  check("just the last label in {name} order is left", every label in 0..label_count {
    model.allows(0, label) == (label == last)
  })
}

// A search for a label that's left would be slow in one of these, wherever it began.
fn forbids_in_any_order() {
  rising = List.filled_by(label_count, label => label)
  outward = rising.sorted_by(label => (label - label_count / 2).abs())
  var shuffled = copy rising, rng = random.new(1)
  rng.shuffle(edit shuffled)

  forbids_in_linear_time("rising", rising)
  forbids_in_linear_time("falling", rising.reversed())
  forbids_in_linear_time("outward", outward)
  forbids_in_linear_time("inward", outward.reversed())
  forbids_in_linear_time("shuffled", shuffled)
}

fn main() {
  forbids_in_any_order()
  leaves_five_of_4000("rising", at => at)
  leaves_five_of_4000("falling", at => 3999 - at)
}
