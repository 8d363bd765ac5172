// What's known about each node: the labels that it forbids, and its evidence.

// Nodes and labels are numbered from 0, and stored in 32 bits.
pub type Count = Int where 0 <= it < 1 << 32
pub type Label = u32

// The labels that a node or a cluster can never have. Evidence is only a ban if its weight is 0,
// and a pin is a ban on all labels but one. The list has an entry for every label, or else is
// empty.
internal type Bans { internal readonly allowed: List<Bool> = [] }

internal fn Bans.allows(self, label: Size) -> Bool { label >= @allowed.size or @allowed[label] }

internal fn Bans.is_empty(self) -> Bool { @allowed.is_empty() }

// Whether the label is still allowed once those from `first` on that aren't kept are forbidden.
internal spec fn Bans.leave(self, label: Size, first: Size, kept: [Bool]) -> Bool {
  @allows(label) and (label < first or label >= first + kept.size or kept[label - first])
}

// These bans and the others together, or none if they'd leave no label.
internal fn Bans.joined_with(self, other: Bans, label_count: Count) -> Bans? {
  allowed = List.filled_by(label_count, label => @allows(label) and other.allows(label))
  if allowed.has(true) { Bans { allowed } } else { none }
}

// There's a log weight for every label, or none if there's no evidence. So a node that nothing is
// known about costs the same however many labels there are.
internal data Node { bans: Bans = Bans {}, log_weights: List<F64> = [] }

internal fn Node.allows(self, label: Size) -> Bool { @bans.allows(label) }

internal fn Node.log_weight(self, label: Size) -> F64 {
  if label < @log_weights.size { @log_weights[label] } else { 0.0 }
}

internal fn Node.is_indifferent(self) -> Bool { @bans.is_empty() and @log_weights.is_empty() }

internal spec fn Node.fits(self, label_count: Int) -> Bool {
  @bans.allowed.size <= label_count and @log_weights.size <= label_count
}

internal spec fn Node.is_pinned_to(self, label: Int, label_count: Count) -> Bool {
  0 <= label < label_count and every other in 0..label_count { @allows(other) == (other == label) }
}

// Whether the node allows this label, and no other that it allows has more weight.
internal spec fn Node.favors(self, label: Size, label_count: Count) -> Bool {
  label < label_count and @allows(label) and every other in 0..label_count {
    not (@allows(other) and @log_weight(other) > @log_weight(label))
  }
}

// All of a model's nodes. Only this changes one, so only this has to keep their bans counted.
internal type NodeTable {
  internal readonly label_count: Count,
  internal readonly nodes: List<Node>,

  // How many labels each node forbids, so that a ban needn't search for one that's left. Inside
  // Bans, each count would be padded to twice its size, and every sweep would have to read past it.
  ban_counts: List<u32>,
}
  claim @ban_counts.size == @nodes.size and every at, node in @nodes {
    @ban_counts[at] == node.bans.allowed.count(is_allowed => not is_allowed)
  }

  claim every node in @nodes { node.fits(@label_count) }

  // Every node has a label that it allows, so there's always a labeling to draw.
  claim every node in @nodes {
    any label in 0..@label_count { node.allows(label) }
  }

internal fn NodeTable.new(node_count: Count, label_count: Count) -> NodeTable {
  proved require label_count >= 1

  NodeTable {
    label_count,
    nodes: List.filled(node_count, Node {}),
    ban_counts: List.filled(node_count, u32(0)),
  }
}

// Forbids each label from `first` on whose entry in `kept` is false. If that would leave the node
// no label, it changes nothing and returns false. Without `inline`, `forbid` takes twice as long.
internal inline fn NodeTable.restrict(edit self, at: Size, first: Size, kept: [Bool]) -> Bool {
  proved require at < @nodes.size and first + kept.size <= @label_count

  spec before = (old self).nodes[at].bans

  claim result == any label in 0..@label_count { before.leave(label, first, kept) }
  claim if result { @differs_only_at(at, old self) } else { identical(self, old self) }
  claim if result {
    every label in 0..@label_count { @nodes[at].allows(label) == before.leave(label, first, kept) }
  }

  edit node = @nodes[at]
  var count = Int(@ban_counts[at])
  spec var left = before.allowed + List.filled(@label_count - before.allowed.size, true)
  for offset, is_kept in kept {
    // `left` is what the node would allow so far. Nothing changes until some label is sure to be
    // left.
    invariant left.size == @label_count and count == left.count(is_allowed => not is_allowed)

    // The second loop arrives at the same list.
    invariant every label, is_left in left { is_left == before.leave(label, first, kept[..offset]) }

    count += Int(not is_kept and node.allows(first + offset))
    spec left = left.with_item_at(first + offset, left[first + offset] and is_kept)
  }

  if count == @label_count { return false }

  @ban_counts[at] = u32(count)
  node.bans.allowed.grow_to(@label_count, true)
  for offset, is_kept in kept {
    invariant node.bans.allowed.size == @label_count
      and every label, is_allowed in node.bans.allowed {
        is_allowed == before.leave(label, first, kept[..offset])
      }

    node.bans.allowed[first + offset] &= is_kept
  }

  prove node.bans.allowed == left
  if not node.log_weights.is_empty() { remove_offset(edit node.log_weights, node.bans) }
  true
}

internal fn NodeTable.add_log_weights(edit self, at: Size, take added: List<F64>) {
  proved require at < @nodes.size and added.size == @label_count

  edit node = @nodes[at]
  remove_offset(edit added, node.bans)
  node.log_weights.grow_to(added.size, 0.0)
  for label, weight in added { node.log_weights[label] += weight }
  remove_offset(edit node.log_weights, node.bans)
}

internal spec fn NodeTable.differs_only_at(self, at: Int, before: NodeTable) -> Bool {
  @label_count == before.label_count
    and @nodes.size == before.nodes.size
    and every other in 0..@nodes.size {
      other == at or identical(@nodes[other], before.nodes[other])
    }
}

// Moves the largest log weight that's allowed to 0, since a huge offset would round away whatever
// is added to it, such as a neighbor's evidence. A forbidden label's is never drawn on, and is
// cleared.
fn remove_offset(edit log_weights: [F64], bans: Bans) {
  var largest = -F64.infinity()
  for label, weight in log_weights {
    if bans.allows(label) { largest = max(largest, weight) }
  }

  for label in 0..log_weights.size {
    log_weights[label] = if bans.allows(label) { log_weights[label] - largest } else { 0.0 }
  }
}
