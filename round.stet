// The stretches that a run is split into, each with twice the draws of the one before.

import ./comparison { Comparison }
import ./run { Draws }

// burn_in counts every sweep that a chain made before this round's draws, and each gap is the
// widest of its kind.
pub data Round {
  burn_in: Int where it >= 0,
  draws: Draws,
  frequency_gap: F64,
  agreement_gap: F64,
  widest_node_agreement_gap: F64,
}

internal fn Round.of(burn_in: Int, draws: Draws, comparison: Comparison) -> Round {
  proved require burn_in >= 0

  Round {
    burn_in,
    draws,
    frequency_gap: comparison.frequency_gap,
    agreement_gap: comparison.agreement_gap,
    widest_node_agreement_gap: comparison.widest_node_agreement_gap,
  }
}

// Whether a chain can discard and then count this many sweeps without passing the limit.
internal fn fits(burn_in: Int, draws: Int, sweep_limit: Int) -> Bool {
  i128(burn_in) + draws <= sweep_limit
}

// Whether there's room for a whole round after this one.
internal fn Round.leaves_room(self, sweep_limit: Int) -> Bool {
  2 * @draws < 1 << 32 and fits(@burn_in, @draws + 2 * @draws, sweep_limit)
}

// The sweeps that each chain had made by the end of this round.
pub spec fn Round.sweeps(self) -> Int { @burn_in + @draws }

pub spec fn Round.follows(self, before: Round) -> Bool {
  @burn_in == before.sweeps() and @draws == 2 * before.draws
}

pub spec fn Round.has_gaps_of(self, comparison: Comparison) -> Bool {
  identical(@frequency_gap, comparison.frequency_gap)
    and identical(@agreement_gap, comparison.agreement_gap)
    and identical(@widest_node_agreement_gap, comparison.widest_node_agreement_gap)
}

pub spec fn Round.is_within(self, threshold: F64) -> Bool {
  @frequency_gap <= threshold
    and @agreement_gap <= threshold
    and @widest_node_agreement_gap <= threshold
}
