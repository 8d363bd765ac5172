# Notes

## Open questions about the spec
None.

## Rules that must always hold
They hold for plain and fine sweeps alike.

1. A pinned node never changes, and no node receives a label that it forbids, not even at the start of a chain or when small patches are cleared.
2. Every count that I'm given equals a fresh count. A chain's or a labeling's agreeing links and patches are those of its own labels, whether it was drawn or had its small patches cleared, and frequencies are those of the labelings that were drawn.
3. A run is unsettled exactly when two chains differ by more than the threshold in a label's frequency at a node, in a node's agreement or in their average agreement.
4. In the long run, each labeling comes up as often as the links and the evidence say it should.
5. The same model, settings and seed give the same answer, however the run was split into rounds or taken up again. Its verdict, labelings, frequencies and gaps are exactly those of a single round with its last round's burn-in and draws.
6. Clearing small patches changes only nodes whose patch in the likeliest labels is small, and never gives one a new label that's ruled out for it. It leaves a small patch only if that can't take any neighbor's label.

## Other rules that a user would notice
### The model
- A graph may have no nodes. Nodes, labels and draws each number fewer than 2^32.
- A link from a node to itself, a repeated link and a link of strength 0 are all accepted. Each counts as a link, and joins a patch if its ends agree. Repeated links add their strengths.
- A strength has to be finite. A log weight has to be minus infinity or within 1e100 of 0, so that a cluster's sum can't overflow.
- A pin can be repeated, but not moved or removed. Copy the model before pinning to try another.
- Evidence with several faults is refused for the first that's checked. `add_evidence` checks each weight, then the node, and then how many weights there are. `add_log_evidence` checks each weight last.

### Starts
- `sample` needs at least two starts.
- With the start `:all(label)`, a node that forbids the label begins with a random one that it allows. A `:given` start that breaks a pin or a ban is refused.
- For the default starts, a node whose bans leave it just one label counts as pinned, and evidence counts even if its weights are all equal.
- The default `:all` starts are in the order of their labels. If there's room for just some of the pinned labels, those are evenly spaced among the pinned ones, however many nodes each has. Any room that's left goes to labels that are evenly spaced among the rest.
- A `:joined` start takes links of equal strength in a random order, and all strengths from about 37.4 up count as equal, with either kind of sweep.

### Sweeps and reports
- From a strength of about 37.4 up, a link whose ends agree always bonds, in either kind of sweep. In a plain one, evidence of any size can't part those ends, and such a link doesn't pull together ends that disagree.
- A fine sweep first redraws the nodes with no evidence or bans, and then the rest, each in order. A link from a node to itself has no pull on it.
- Settings with several faults are refused for the first of `burn_in`, `draws`, `labelings_per_chain`, `threshold`, `sweep_limit` and `starts`. `go_on` checks the limit before the threshold.
- A threshold that I give `go_on` becomes its report's own. An earlier round that would meet it doesn't settle the run.
- With no links, a chain's agreement is 0.
- A tie for the likeliest label goes to the lowest. Patches of the same size are in the order of their lowest nodes.

### Clearing small patches
- A small patch that can't change is looked at again when a neighbor's label changes, and then has its turn by its size like any other. Until then it can still grow, as other small patches take its label.
- Evidence has no say in which label a small patch takes, unless it rules a label out. A patch that leaves a label that's ruled out at one of its nodes can't take it back.
