// How many of a chain's draws gave each label to each node.

import ./nodes { Count, Label }

// There's a row for each label, with a cell for each node. The rows share one list, since a list
// for each would take more memory than its cells do when there are few nodes.
internal type Counts {
  internal readonly label_count: Count,
  internal readonly node_count: Count,
  cells: List<u32>,
}
  claim @cells.size == @label_count * @node_count

internal fn Counts.new(label_count: Count, node_count: Count) -> Counts {
  claim result.label_count == label_count and result.node_count == node_count
  claim every label in 0..label_count {
    every node in 0..node_count { result.get(label, node) == 0 }
  }

  size = Size.of(i128(label_count) * node_count) else panic("no memory holds 2^56 counts")
  Counts { label_count, node_count, cells: List.filled(size, u32(0)) }
}

internal fn Counts.get(self, label: Size, node: Size) -> u32 {
  require label < @label_count and node < @node_count

  @cells[label * @node_count + node]
}

// Counts one more draw.
internal fn Counts.add(edit self, labels: [Label]) {
  proved require labels.size == @node_count
  proved require every node, label in labels {
    label < @label_count and @get(label, node) < u32.max_value()
  }

  claim @label_count == old @label_count and @node_count == old @node_count
  claim every label in 0..@label_count {
    every node in 0..@node_count {
      @get(label, node) == (old self).get(label, node) + Int(labels[node] == label)
    }
  }

  for node, label in labels {
    invariant every other in 0..@label_count {
      every at in 0..@node_count {
        @get(other, at) == (old self).get(other, at) + Int(at < node and labels[at] == other)
      }
    }

    @cells[label * @node_count + node] += 1
  }
}
