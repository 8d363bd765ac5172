import clumps { Chain, Model }
import ./chances { follows, shares_of }
import ./plain { Knowledge, SmallLabel }

type Call = pin(SmallLabel) | forbid(SmallLabel) | weigh(Knowledge) | weigh_by_logs(Knowledge)
type Calls = List<Call> where it.size <= 6

fn Call.weights(self) -> List<F64> {
  match self {
    :pin(label) => Knowledge.pinned(label).weights()
    :forbid(label) => Knowledge.forbids(label).weights()
    :weigh(known) | :weigh_by_logs(known) => known.weights()
  }
}

fn Call.make(self, edit model: Model, node: Int) {
  match self {
    :pin(label) => model.pin(node, label)
    :forbid(label) => model.forbid(node, label)
    :weigh(known) => model.add_evidence(node, known.weights())
    :weigh_by_logs(known) => model.add_log_evidence(node, known.weights().map(w => w.ln() - 800.0))
  }
}

// Every node gets the same calls and there are no links, so one sweep makes many independent draws.
test "pins, bans and evidence at a node multiply, in any order" (calls: Calls) {
  var model = Model.new(2000, 3), product: List<F64> = [1.0, 1.0, 1.0]
  for call in calls {
    next = List.filled_by(3, label => product[label] * call.weights()[label])
    if next.all(weight => weight == 0.0) {
      expect call.make(edit model, 0) fails :no_label_left(0)
    } else {
      for node in 0..2000 { call.make(edit model, node) }
      product = next
    }
  }

  expect every label, weight in product { model.allows(0, label) == (weight > 0.0) }
  var chain = Chain.new(model, 1)
  chain.sweep()
  expect follows(chain.labels, 3, shares_of(product))
}
