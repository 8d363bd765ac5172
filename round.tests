fn round_of(burn_in: Int, draws: Draws) -> Round {
  Round { burn_in, draws, frequency_gap: 1.0, agreement_gap: 1.0, widest_node_agreement_gap: 1.0 }
}

test "no round has 2^32 draws, whatever the limit" {
  expect round_of(0, (1 << 31) - 1).leaves_room(Int.max_value())
  expect not round_of(0, 1 << 31).leaves_room(Int.max_value())
}

test "the largest burn-ins and limits don't overflow" {
  expect round_of(Int.max_value() - 3, 1).leaves_room(Int.max_value())
  expect not round_of(Int.max_value() - 2, 1).leaves_room(each(Int.min_value(), Int.max_value()))
}
