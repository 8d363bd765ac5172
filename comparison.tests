import ./run { made_up_run }

test "a gap is the widest between any two chains, for any label" {
  runs = [
    made_up_run([[5, 10], [3, 0], [2, 0]], 30, [30, 12]),
    made_up_run([[4, 10], [1, 0], [5, 0]], 25, [25, 5]),
    made_up_run([[6, 9], [3, 1], [1, 0]], 35, [35, 8]),
  ]

  comparison = Comparison.of(runs, [5, 2], 0.25)
  expect comparison.node_gaps == [0.4, 0.1] and comparison.frequency_gap == 0.4
  expect comparison.agreement_gap == 0.2
  expect not comparison.is_settled() and comparison.unsettled_nodes() == [0]
  expect comparison.node_agreement_gaps == [0.2, 0.35]
    and comparison.widest_node_agreement_gap == 0.35
  expect comparison.unsettled_agreement_nodes() == [1]
}

test "a gap that equals the threshold is settled, and one just beyond it isn't" {
  first = made_up_run([[8], [2]], 40, [24])
  runs = [
    first,
    each(
      made_up_run([[7], [3]], 40, [24]),
      made_up_run([[8], [2]], 35, [24]),
      made_up_run([[8], [2]], 40, [21]),
    ),
  ]
  expect Comparison.of(runs, [3], 0.1).is_settled()
  expect Comparison.of(runs, [3], 0.1).unsettled_nodes().is_empty()
  expect Comparison.of(runs, [3], 0.1).unsettled_agreement_nodes().is_empty()
  expect not Comparison.of(runs, [3], 0.1.nextafter(0.0)).is_settled()
}

test "chains with the same frequencies are unsettled if their links agree differently" {
  runs = [made_up_run([[5], [5]], 50, [0]), made_up_run([[5], [5]], 20, [0])]
  comparison = Comparison.of(runs, [0], 0.5)
  expect not comparison.is_settled() and comparison.unsettled_nodes().is_empty()
}
