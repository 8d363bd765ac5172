import clumps { Chain, Model }
import ../helpers/chances { follows, shares_of }
import ../helpers/outcomes { refusal_of }
import ../helpers/slow_model { Knowledge, SmallLabel }

type Call = pin(SmallLabel) | forbid(SmallLabel) | weigh(Knowledge) | weigh_by_logs(Knowledge)
type Calls = List<Call> where it.size <= 6

fn Call.weights(self) -> List<F64> {
  match self {
    :pin(label) => Knowledge.pinned(label).weights()
    :forbid(label) => Knowledge.forbids(label).weights()
    :weigh(known) | :weigh_by_logs(known) => known.weights()
  }
}

fn Call.make(self, edit model: Model, node: Int) {
  match self {
    :pin(label) => model.pin(node, label)
    :forbid(label) => model.forbid(node, label)
    :weigh(known) => model.add_evidence(node, known.weights())
    :weigh_by_logs(known) => model.add_log_evidence(node, known.weights().map(w => w.ln() - 800.0))
  }
}

// Every node gets the same calls and there are no links, so one sweep makes many independent draws.
test "pins, bans and evidence at a node multiply, in any order" (calls: Calls) {
  var model = Model.new(2000, 3), product: List<F64> = [1.0, 1.0, 1.0]
  for call in calls {
    next = List.filled_by(3, label => product[label] * call.weights()[label])
    if next.all(weight => weight == 0.0) {
      expect call.make(edit model, 0) fails :no_label_left(0)
    } else {
      for node in 0..2000 { call.make(edit model, node) }
      product = next
    }
  }

  expect every label, weight in product { model.allows(0, label) == (weight > 0.0) }
  var chain = Chain.new(model, 1)
  chain.sweep()
  expect follows(chain.labels, 3, shares_of(product))
}

test "evidence with several faults is refused for the one that its call checks first" {
  var model = Model.new(2, 2)
  expect refusal_of(() => model.add_evidence(5, [-1.0]))
    == "a weight must be finite and at least 0, not -1"
  expect refusal_of(() => model.add_evidence(5, [1.0])) == "there's no node 5"
  expect refusal_of(() => model.add_log_evidence(5, [F64.infinity()])) == "there's no node 5"
  expect refusal_of(() => model.add_log_evidence(0, [F64.infinity()]))
    == "evidence needs one weight for each label, but has 1"
}

test "a label that's forbidden twice or by evidence counts once toward leaving none" {
  var model = Model.new(1, 4)
  for _ in 0..2 { model.forbid(0, 0) }
  model.add_evidence(0, [1.0, 0.0, 1.0, 1.0])
  model.add_log_evidence(0, [0.0, 0.0, -F64.infinity(), 0.0])
  expect model.forbid(0, 3) fails :no_label_left(0)
  model.forbid(0, 1)
  model.pin(0, 3)
  expect clumps.sample(model) is :settled(report) and report.frequencies(0) == [0.0, 0.0, 0.0, 1.0]
}
