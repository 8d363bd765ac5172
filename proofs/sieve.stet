// Why no link is lost between turns, and why an empty queue leaves no patch that can change.

part of sieve

spec fn Sieve.is_inside(self, exit: Exit) -> Bool {
  exit.from < @exits.size
    and exit.to < @exits.size
    and @regions.first(exit.from) == @regions.first(exit.to)
}

// Whether the link leads to another region, whose label this one allows.
spec fn Sieve.is_open(self, exit: Exit) -> Bool {
  exit.from < @exits.size
    and exit.to < @exits.size
    and @regions.first(exit.from) != @regions.first(exit.to)
    and not @regions.bans.has(@regions.first(exit.from), @regions.of(exit.to).label)
}

// Whether the link can never matter again, or is kept where it will be found when it does.
spec fn Sieve.is_filed(self, exit: Exit) -> Bool {
  exit.from < @exits.size
    and exit.to < @exits.size
    and (@is_inside(exit)
      or @regions.of(exit.from).size >= @smallest_patch
      or @exits[@regions.first(exit.from)].has(exit)
      or (@barred[@regions.first(exit.to)].has(exit) and not @is_open(exit)))
}

spec fn Sieve.has_followed(self, exit: Exit) -> Bool {
  @is_filed(exit)
    and (@is_inside(exit) or @regions.of(exit.from).label != @regions.of(exit.to).label)
}

// Whether regions have only grown since then, and only small ones have changed their labels.
spec fn Sieve.comes_from(self, earlier: Sieve) -> Bool {
  identical(@regions.model, earlier.regions.model)
    and @smallest_patch == earlier.smallest_patch
    and (@regions.merged == earlier.regions.merged
      or @regions.merged.size > earlier.regions.merged.size)
    and every node in 0..@exits.size {
      @regions.of(node).size >= earlier.regions.of(node).size
        and (@regions.of(node).label == earlier.regions.of(node).label
          or earlier.regions.of(node).size < @smallest_patch)
    }
}

// Whether, besides that, no label has changed at all and no link has been lost.
spec fn Sieve.extends(self, earlier: Sieve) -> Bool {
  @comes_from(earlier)
    and (every node in 0..@exits.size { @regions.of(node).label == earlier.regions.of(node).label })
    and (every exit: Exit {
      if earlier.is_inside(exit) { @is_inside(exit) }
    })
    and every exit: Exit {
      if earlier.is_filed(exit) { @is_filed(exit) }
    }
}

proof fn filed_exit_is_closed(state: Sieve, labels: [Label], exit: Exit) {
  require state.queue.is_empty() and state.is_filed(exit)
  require labels.size == state.exits.size
  require every node, label in labels { label == state.regions.of(node).label }

  claim cannot_spread(labels, state.regions.model, state.smallest_patch, exit.from, exit.to)

  region_is_within_patch(state.regions, labels, exit.from)
}
