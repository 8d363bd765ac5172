# Notes

## Open questions about the spec
None.

## Rules that must always hold
They hold for plain and fine sweeps alike, and the first two also for the labels that I get with a smallest patch size.

1. A pinned node never changes.
2. No node receives a label that it forbids, not even at the start of a chain.
3. The running count of agreeing links always equals a fresh count.
4. A run is unsettled exactly when two chains differ by more than the threshold in a label's frequency at a node, in a node's agreement or in their average agreement.
5. In the long run, each labeling comes up as often as the links and the evidence say it should.
6. The frequencies and patch sizes that I'm given are those of the labelings that were drawn, unless I ask for a smallest patch size.
7. The same model, settings and seed give the same answer.
8. However a run was split into rounds or taken up again, its verdict, labelings, frequencies and gaps are exactly those of a single round with the same model, seed, starts and other settings, and its last round's burn-in and draws.
9. Clearing small patches never gives a node a new label that's ruled out for it, and leaves a small patch only if it can't take any neighbor's label.
10. A node whose patch in the likeliest labels isn't small keeps its label.
11. The patches and agreeing links that I'm given with a smallest patch size are those of the labels that I'm given.

## Other rules that a user would notice
- A link from a node to itself, a repeated link and a link of strength 0 are all accepted. Each counts as a link, and joins a patch if its ends agree. Repeated links add their strengths.
- A strength has to be finite. A log weight has to be minus infinity or within 1e100 of 0, so that a cluster's sum can't overflow.
- Chances are floats. From a strength of about 37.4 up, a link whose ends agree always bonds, so in a plain sweep all such links act alike: evidence of any size can't part their ends, and they don't pull together ends that disagree. A fine sweep bonds them alike too, but weighs their full strengths when it redraws a node by itself. With either kind of sweep, a `:joined` start takes such links, like any others of equal strength, in a random order.
- A fine sweep is a plain one, after which each node is redrawn by itself, given its neighbors' labels. Those with no evidence or bans go first, and then the rest, each in order. A link from a node to itself has no pull on it.
- A limit on sweeps counts all of a chain's sweeps since its start, also when I go on from a report. A round that ends just at the limit fits.
- Every round keeps the same number of labelings, spaced over its own draws.
- If I go on with no new threshold, the one in that report applies, even if an earlier going on set it. Only the last round is judged again, so an earlier one that would meet a new threshold doesn't settle the run.
- Evidence that's added to a node twice is multiplied. Any evidence adds `:favorites` to the default starts, even if its weights are all equal.
- For the default starts, a weight of 0 counts as a ban, and a node whose bans leave it just one label counts as pinned.
- The default `:all` starts are in the order of their labels. If there's room for just some of the pinned labels, those are evenly spaced among the pinned ones, however many nodes each has. Any room that's left goes to labels that are evenly spaced among the rest.
- A pin can be repeated, but not moved or removed. Copy the model before pinning to try another.
- A graph may have no nodes. Nodes, labels and draws each number fewer than 2^32.
- With the start `:all(label)`, a node that forbids the label begins with a random one that it allows. A `:given` start that breaks a pin or a ban is refused.
- `sample` needs at least two starts.
- With no links, a chain's agreement is 0.
- A tie for the likeliest label goes to the lowest. Patches of the same size are in the order of their lowest nodes.
- A small patch that can't change is looked at again when a neighbor's label changes, and then has its turn by its size like any other. Until then it can still grow, as other small patches take its label.
- Evidence has no say in which label a small patch takes, unless it rules a label out. A patch that leaves a label that's ruled out at one of its nodes can't take it back.
