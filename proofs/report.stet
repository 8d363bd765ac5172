// What a report's counts and shares have to be, given its chains' draws.

part of report

proof fn only_allowed_labels_are_drawn(report: Report, node: Size) {
  claim every label in 0..report.model().label_count {
    if not report.model().allows(node, label) { report.times_drawn(node, label) == 0 }
  } by {
    prove every run in report.runs { times_drawn(run.drawn(), node, label) == 0 }
  }
}

proof fn some_label_is_drawn(report: Report, node: Size) {
  require node < report.node_count

  claim any label in 0..report.model().label_count { report.times_drawn(node, label) > 0 }

  first = report.runs[0].drawn()[0][node]
  prove report.times_drawn(node, first) > 0
}

proof fn shares_are_those_drawn(report: Report, node: Size, counts: [Int], draws: Int) {
  require draws == report.draw_count() and 1 <= draws <= Int.max_value()
  require every label, count in counts {
    count == report.times_drawn(node, label) and 0 <= count <= Int.max_value()
  }

  claim F64(0) / F64(draws) == 0.0
  claim every label, count in counts {
    F64(count) / F64(draws) == F64(report.times_drawn(node, label)) / F64(report.draw_count())
  } by {
    share_is_a_number(count, draws)
  }
}

proof fn share_is_a_number(count: Int, draws: Int) {
  require 0 <= count <= Int.max_value() and 1 <= draws <= Int.max_value()

  claim F64(count) / F64(draws) >= 0.0
}
