# Notes

## Open questions about the spec
- **What does it mean for chains to disagree?** The spec names a threshold but no measure. Here it's the widest gap between two chains, either in how often a node has a label or in the average share of links that agree. Both run from 0 to 1, and one threshold covers them. The second is there because, with no evidence, an ordered chain and a disordered one give the same label frequencies.
- **May a link favor disagreement?** Here it may not. The spec only speaks of agreement, and Swendsen-Wang bonds have no meaning for a negative strength.

## Rules that must always hold
1. A pinned node never changes.
2. No node receives a label that it forbids, not even at the start of a chain.
3. The running count of agreeing links always equals a fresh count.
4. Chains that disagree beyond the chosen threshold are reported as unsettled.
5. In the long run, each labeling comes up as often as the links and the evidence say it should.
6. The frequencies and patch sizes that I'm given are those of the labelings that were drawn.
7. The same model, settings and seed give the same answer.

## Other rules that a user would notice
- A link from a node to itself, a repeated link and a link of strength 0 are all accepted. Each counts as a link, and joins a patch if its ends agree. Repeated links add their strengths.
- A strength has to be finite. A log weight has to be minus infinity or within 1e100 of 0, so that a cluster's sum can't overflow.
- Chances are floats. From a strength of about 37.4 up, a link whose ends agree always bonds, so all such links act alike: evidence of any size can't part their ends, and they don't pull together ends that disagree. Log weights are added as floats too, so one that's 1e16 times another at the same label, in a node or a cluster, rounds it away.
- Evidence that's added to a node twice is multiplied.
- A pin can be repeated, but not moved or removed. Copy the model before pinning to try another.
- A graph may have no nodes. Nodes, labels and draws each number fewer than 2^32.
- With the start `:all(label)`, a node that forbids the label begins with a random one that it allows. A `:given` start that breaks a pin or a ban is refused.
- `sample` needs at least two starts. A gap that equals the threshold is settled.
- With no links, a chain's agreement is 0.
- A tie for the likeliest label goes to the lowest. Patches of the same size are in the order of their lowest nodes.
