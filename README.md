# clumps

A Stet package that draws labelings of a graph in which neighbors tend to agree, by Swendsen-Wang sampling.
