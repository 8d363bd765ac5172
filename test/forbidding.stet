// Leaves nodes a few candidates out of thousands of labels, by forbidding the rest one at a time.

import clumps { Model }
import ./usage { cpu_time }

fn leaves_five_of_4000(name: Str, label_at: fn(Int) -> Int) -> Bool {
  start = cpu_time()
  var model = Model.new(1000, 4000)
  for node in 0..1000 {
    for at in 0..4000 {
      label = label_at(at)
      if (label + node) % 4000 >= 5 { model.forbid(node, label) }
    }
  }

  time = cpu_time() - start
  Console.print("1,000 nodes forbid 3,995 labels in {name} order in {time}")
  if not every label in 0..4000 { model.allows(0, label) == (label < 5) } { return false }

  for label in 0..4 { model.forbid(0, label) }
  model.forbid(0, 4) catch :no_label_left(0) { return model.allows(0, 4) and time < 500ms }
  false
}

fn main() -> u8 {
  all_pass =
    leaves_five_of_4000("rising", at => at) and leaves_five_of_4000("falling", at => 3999 - at)

  if all_pass { 0 } else { 1 }
}
