// Why no link is lost between turns, and why an empty queue leaves no patch that can change.

part of sieve

// Whether the link leads to another label, which its region can take.
spec fn Sieve.is_open(self, exit: Exit) -> Bool {
  exit.from < @borders.size
    and exit.to < @borders.size
    and @regions.region_of(exit.from).label != @regions.region_of(exit.to).label
    and not @regions.ruled_out.has(@regions.first(exit.from), @regions.region_of(exit.to).label)
}

// Whether the link can never matter again, or its region has a border that leads to the same place.
spec fn Sieve.has_border_for(self, exit: Exit) -> Bool {
  exit.from < @borders.size
    and exit.to < @borders.size
    and (@regions.first(exit.from) == @regions.first(exit.to)
      or @regions.region_of(exit.from).size >= @smallest_patch
      or lead_to(@borders[@regions.first(exit.from)], exit.to, @regions))
}

spec fn Sieve.has_all_borders(self) -> Bool {
  every exit: Exit {
    if exit.is_in(@regions.model) { @has_border_for(exit) }
  }
}

// Whether no region that's marked as stuck can take a neighbor's label.
spec fn Sieve.is_rightly_stuck(self) -> Bool {
  every exit: Exit {
    if exit.is_in(@regions.model) and @is_stuck[@regions.first(exit.from)] { not @is_open(exit) }
  }
}

// Whether the region that begins at this node, if there is one, needs no turn or is waiting for
// one.
spec fn Sieve.is_tended(self, first: Int) -> Bool {
  0 <= first < @borders.size
    and (not 0 < @regions.at[first].size < @smallest_patch
      or @is_stuck[first]
      or @queue.items().has(Turn { size: @regions.at[first].size, first_node: first }))
}

spec fn Sieve.is_between_turns(self) -> Bool {
  @has_all_borders()
    and @is_rightly_stuck()
    and every first in 0..@borders.size { @is_tended(first) }
}

// Whether this is the same job as earlier, and no node's region has shrunk.
spec fn Sieve.has_grown_since(self, earlier: Sieve) -> Bool {
  identical(@regions.model, earlier.regions.model)
    and @smallest_patch == earlier.smallest_patch
    and every node in 0..@borders.size {
      @regions.region_of(node).size >= earlier.regions.region_of(node).size
    }
}

// Whether regions have grown, and no label has changed.
spec fn Sieve.has_only_merged_since(self, earlier: Sieve) -> Bool {
  @has_grown_since(earlier) and every node in 0..@borders.size {
    @regions.region_of(node).label == earlier.regions.region_of(node).label
  }
}

// Whether regions have grown, and only small ones have changed their labels, to labels that aren't
// ruled out.
spec fn Sieve.has_only_sieved_since(self, earlier: Sieve) -> Bool {
  @has_grown_since(earlier) and every node in 0..@borders.size {
    @regions.region_of(node).label == earlier.regions.region_of(node).label
      or (earlier.regions.region_of(node).size < @smallest_patch
        and not @regions.model.rules_out(node, @regions.region_of(node).label))
  }
}

proof fn exit_ends_up_closed(state: Sieve, labels: [Label], exit: Exit) {
  require state.queue.is_empty() and state.is_between_turns() and exit.is_in(state.regions.model)
  require labels.size == state.borders.size
  require every node, label in labels { label == state.regions.region_of(node).label }

  claim cannot_spread(labels, state.regions.model, state.smallest_patch, exit.from, exit.to)

  region_is_within_patch(state.regions, labels, exit.from)
  prove state.is_tended(state.regions.first(exit.from))
  prove state.regions.region_of(exit.from).size > 0
}
