// The labels that are ruled out at each node, at a bit apiece. Those are the labels that it
// forbids, and also those that its evidence is overwhelmingly against, which the model still
// allows.

import ./model { Model }
import ./nodes { Count, Node }

// A label is ruled out if its log evidence is this far below the best, or further.
const ruling_out_gap = 1e6

// Each row is for 64 labels, and has a word for each node. So asking many nodes about one label
// reads a single row, however many labels there are.
internal type RuledOut {
  internal readonly label_count: Count,
  internal readonly node_count: Size,
  rows: List<List<u64>>,
}
  claim 64 * @rows.size >= @label_count and every row in @rows { row.size == @node_count }

internal fn RuledOut.of(model: Model) -> RuledOut {
  claim result.label_count == model.label_count and result.node_count == model.node_count()
  claim every node in 0..model.node_count() {
    every label in 0..model.label_count { result.has(node, label) == model.rules_out(node, label) }
  }

  // Going a node at a time reads its bans and evidence in order.
  var rows =
    List.filled_by(model.label_count.ceil_div(64), _ => List.filled(model.node_count(), u64(0)))
  for at, node in model.nodes() {
    for row in 0..rows.size {
      invariant every index, words in rows {
        words.size == model.node_count() and every done in 0..at + Int(index < row) {
          is_word_of(words[done], model.nodes()[done], 64 * index)
        }
      }

      rows[row][at] = word_of(node, 64 * row)
    }
  }

  RuledOut { label_count: model.label_count, node_count: model.node_count(), rows }
}

// A bit for each of 64 labels from the lowest on, which is set if the node rules it out. Each list
// has a loop of its own so that it's vectorized, which is five times as fast.
simd fn word_of(node: Node, lowest: Count) -> u64 {
  claim is_word_of(result, node, lowest)

  var word: u64 = 0
  for bit in 0..min(64, node.bans.allowed.size - lowest) {
    word |= u64(Int(not node.bans.allowed[lowest + bit])) <<% bit
  }

  for bit in 0..min(64, node.log_weights.size - lowest) {
    word |= u64(Int(node.log_weights[lowest + bit] <= -ruling_out_gap)) <<% bit
  }

  word
}

spec fn is_word_of(word: u64, node: Node, lowest: Size) -> Bool {
  every bit in 0..64 {
    has_bit(word, bit)
      == (not node.allows(lowest + bit) or node.log_weight(lowest + bit) <= -ruling_out_gap)
  }
}

internal fn RuledOut.has(self, node: Size, label: Size) -> Bool {
  require node < @node_count and label < @label_count

  ((@rows[label / 64][node] >> (label % 64)) & 1) == 1
}

// Rules out at one node all that's ruled out at another too.
internal fn RuledOut.add_all(edit self, node: Size, other: Size) {
  proved require node < @node_count and other < @node_count

  claim @label_count == old @label_count and @node_count == old @node_count
  claim every at in 0..@node_count {
    every label in 0..@label_count {
      @has(at, label)
        == ((old self).has(at, label) or (at == node and (old self).has(other, label)))
    }
  }

  for edit row in @rows { row[node] |= row[other] }
}
