// Runs chains side by side for a round, and reports on it.

import parallel
import ./chain { Chain }
import ./nodes { Count }
import ./report { Report }
import ./round { Round }
import ./run { Draws, Run }

// Runs the first round.
internal fn first_round(
  chains: [Chain],
  burn_in: Int,
  draws: Draws,
  kept: Count,
  threshold: F64,
) -> Report {
  proved require burn_in >= 0 and kept <= draws and chains.size > 0
  proved require every chain in chains {
    identical(chain.model.value, chains[0].model.value) and chain.history.size == 1
  }

  claim result.runs.size == chains.size and every at, run in result.runs {
    run.chain.continues(chains[at]) and run.labelings.size == kept
  }

  claim result.rounds.size == 1
    and result.rounds[0].burn_in == burn_in
    and result.rounds[0].draws == draws
  claim identical(result.comparison.threshold, threshold)

  runs = parallel.map(chains, chain => Run.of(chain, burn_in, draws, kept))
  Report.of(runs, [], burn_in, threshold)
}

// Runs the next round, in which every chain goes on from where it is.
internal fn next_round(take earlier: Report) -> Report {
  proved require 2 * earlier.last_round().draws < 1 << 32
    and earlier.last_round().sweeps() <= Int.max_value()

  claim result.continues(old earlier) and result.rounds.size == (old earlier).rounds.size + 1
  claim identical(result.comparison.threshold, (old earlier).comparison.threshold)

  prove earlier.node_count == earlier.model().node_count()
  last = earlier.last_round()
  kept = earlier.runs[0].labelings.size
  threshold = earlier.comparison.threshold
  (chains, rounds) = without_counts(earlier)
  runs = parallel.map(chains, chain => Run.of(chain, 0, 2 * last.draws, kept))
  Report.of(runs, rounds, last.burn_in + last.draws, threshold)
}

// This frees a round's counts, so that the next round's don't have to fit in memory beside them.
fn without_counts(take earlier: Report) -> (List<Chain>, List<Round>) {
  (earlier.runs.map(run => run.chain), earlier.rounds)
}
