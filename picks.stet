// Picks the labels that get an `:all` start, when there may be too many to start from each.

import ./model { Count, Model, is_rising }

// Returns this many labels, in order. Those that nodes are pinned to are picked first, and then the
// others. Where there's room for just some of a kind, they're evenly spaced among that kind.
internal fn pick_labels(model: Model, count: Count) -> List<Int> {
  proved require count <= model.label_count

  claim result.size == count and is_rising(result)
  claim every label in result { 0 <= label < model.label_count }
  claim if count == model.label_count {
    every at, label in result { label == at }
  } by {
    rising_leaves_room(result, model.label_count)
  }

  claim (every label in result { model.has_pin_at(label) })
    or every label in 0..model.label_count { result.has(label) or not model.has_pin_at(label) }

  pinned = model.pinned_labels()
  if count <= pinned.size {
    return evenly_spaced(count, pinned.size).map(at => pinned[at])
  }

  // These begin as positions among the labels that have no pin, and move up past each that has.
  var labels = evenly_spaced(count - pinned.size, model.label_count - pinned.size)
  proof rising_leaves_room(pinned, model.label_count)
  for done, pin in pinned {
    invariant labels.size == count - pinned.size + done and is_rising(labels)
    invariant every label in labels { 0 <= label < model.label_count - pinned.size + done }
    invariant every earlier in 0..done { labels.has(pinned[earlier]) }

    labels = wedge_in(labels, pin)
  }

  labels
}

// Puts the pin in its place, and adds 1 to each label from there on.
fn wedge_in(labels: [Int], pin: Int) -> List<Int> {
  proved require is_rising(labels) and every label in labels { label < 1 << 32 }

  claim result.size == labels.size + 1 and is_rising(result) and result.has(pin)
  claim every label in labels { label >= pin or result.has(label) }
  claim every label in result {
    label == pin or (label < pin and labels.has(label)) or (label > pin and labels.has(label - 1))
  }

  var moved = labels.map(label => if label < pin { label } else { label + 1 })
  moved.insert(labels.partition_point(label => label < pin), pin)
  moved
}

fn evenly_spaced(count: Count, end: Count) -> List<Int> {
  proved require count <= end

  claim result.size == count and is_rising(result)
  claim every number in result { 0 <= number < end }

  List.filled_by(count, at => Int(i128(at) * end / count))
}

// Each number has room below it for those that come before it, and above it for those after.
proof fn rising_leaves_room(numbers: [Int], end: Int) {
  require is_rising(numbers) and every number in numbers { 0 <= number < end }

  claim every at, number in numbers { at <= number <= end - numbers.size + at }

  if numbers.size > 0 {
    rising_leaves_room(numbers[..numbers.size - 1], numbers[numbers.size - 1])
  }
}
