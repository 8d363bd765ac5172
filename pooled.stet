// Adds up what several runs counted.

import ./run { Run }

// For each place from 0 to `size`, the sum of all the runs' counts there. Going a run at a time is
// faster than a place at a time, since it reads one run's counts in order.
internal fn pooled(runs: [Run], size: Size, count: pure fn(Run, Size) -> u32) -> List<Int> {
  claim result.size == size
  claim every place, total in result { total == runs.sum(run => count(run, place)) }

  var totals = List.filled(size, 0)
  for run in runs {
    for place in 0..size {
      totals[place] =
        totals[place].checked_add(count(run, place)) else panic("no report is made from 2^63 draws")
    }
  }

  totals
}
