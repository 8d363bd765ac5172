// Chains can be stuck, but the default starts have to show that up. So these tests accept an
// unsettled answer or a right one.

import clumps { Model, Settings, sample }

// Splitting up costs the towns e^20, and gains them 4^30, which is about e^42.
test "two towns with opposite leanings aren't reported as sharing one opinion" {
  var model = Model.new(60, 2)
  for a in 0..30 {
    for b in 0..a {
      model.link(a, b, 1.0)
      model.link(30 + a, 30 + b, 1.0)
    }

    if a < 20 { model.link(a, 30 + a, 1.0) }
    model.add_evidence(a, [0.8, 0.2])
    model.add_evidence(30 + a, [0.2, 0.8])
  }

  if sample(model, Settings { seed: each(0..8) }) is :settled(report) {
    expect report.frequencies(0)[0] > 0.99 and report.frequencies(30)[1] > 0.99
  }
}
