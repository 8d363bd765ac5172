// What's known about each node: the labels that it forbids, and its evidence.

// Nodes and labels are numbered from 0, and stored in 32 bits.
pub type Count = Int where 0 <= it < 1 << 32
pub type Label = u32

// Each list has an entry for every label, or is empty if it would say nothing, so a node that
// nothing is known about costs the same however many labels there are. A pinned node is one that
// allows a single label.
internal data Node { allowed: List<Bool> = [], log_weights: List<F64> = [] }

internal fn Node.allows(self, label: Size) -> Bool { label >= @allowed.size or @allowed[label] }

internal fn Node.log_weight(self, label: Size) -> F64 {
  if label < @log_weights.size { @log_weights[label] } else { 0.0 }
}

internal fn Node.is_indifferent(self) -> Bool { @allowed.is_empty() and @log_weights.is_empty() }

internal spec fn Node.fits(self, label_count: Int) -> Bool {
  @allowed.size <= label_count and @log_weights.size <= label_count
}

internal spec fn Node.is_pinned_to(self, label: Int, label_count: Count) -> Bool {
  0 <= label < label_count and every other in 0..label_count { @allows(other) == (other == label) }
}

// Whether the node allows this label, and no other that it allows has more weight.
internal spec fn Node.favors(self, label: Size, label_count: Count) -> Bool {
  label < label_count and @allows(label) and every other in 0..label_count {
    not (@allows(other) and @log_weight(other) > @log_weight(label))
  }
}

internal fn Node.add_log_weights(edit self, log_weights: [F64]) {
  var added = Node { allowed: @allowed, log_weights }
  added.remove_offset()
  @log_weights.grow_to(log_weights.size, 0.0)
  for label, weight in added.log_weights { @log_weights[label] += weight }
  @remove_offset()
}

// Moves the largest log weight that's allowed to 0, since a huge offset would round away whatever
// is added to it, such as a neighbor's evidence. A forbidden label's is never drawn on, and is
// cleared.
internal fn Node.remove_offset(edit self) {
  var largest = -F64.infinity()
  for label, weight in @log_weights {
    if @allows(label) { largest = max(largest, weight) }
  }

  for label in 0..@log_weights.size {
    @log_weights[label] = if @allows(label) { @log_weights[label] - largest } else { 0.0 }
  }
}
