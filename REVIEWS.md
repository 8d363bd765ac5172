# Reviews

## 2027-01-09, after the smallest patch size
**No bug was found.** Some gaps that README.md or NOTES.md name could hurt a user, and are listed below for the owner. The first reaches further than README.md said.

### What was tried
All of it went through a caller that isn't committed.
- **The sieve against a model written afresh from its rules:** 12,000 calls on grids, trees, hubs and random graphs of up to 144 nodes and 40 labels, with pins, bans, loops and repeated links. The labels, agreeing links and patches all matched.
- **The sieve's time at a million nodes,** at sizes from 2 to the largest Int. Grids of noise, rings, stripes and combs, with up to 128 labels and many pins or bans, took about 1 s at most. Eight neighbors a cell took 2 s, and a random graph of two million links 3.8 s.
- **Frequencies against exact chances,** with both kinds of sweep. On 400 small models with strengths up to 2, all were within 0.008. On 600 noisy maps of 10 by 12 with strengths from 0.8 to 3, no settled run was off by 0.25. On 10,000 small models with strengths up to 60, no plain run settled wrongly, and ten fine ones did.
- **Edges:** no nodes, one label, ten million labels, the largest and smallest floats, seeds and limits, and going on twice against a single round. README.md's three samples run in a new project, and the first prints what it shows.

### Gaps for the owner to decide, worst first
1. **Fine sweeps can settle on a wrong answer with links of just 1 and everyday evidence.** You decided that they get no more default starts, and that README.md's warning is enough. But that warning spoke only of very strong links, and of 12 models in 6,000. Does the decision stand?
   - *Input:* two towns with two labels, where nodes 0 to 29 are all linked, and so are 30 to 59. Node a is linked to 30 + a, for a from 0 to 19. Every strength is 1. The evidence is `[0.8, 0.2]` at nodes 0 to 29, `[0.55, 0.45]` at 30 to 47 and `[0.05, 0.95]` at 48 to 59. Sample with `Settings { sweep_kind: :fine }`.
   - *Right answer:* the second town has label 1 with a chance of 0.99999, by an exact sum. Its evidence is worth e^31.7, and the links between the towns only e^20. `:unsettled` would also do.
   - *What it did:* `:settled`, with every gap 0 and `frequencies(59)` of `[1, 0]`. Of seeds 0 to 99, 73 settled, all wrongly, and so did 53 to 91 on four similar models. Plain sweeps are unsettled on every seed, with a gap that won't shrink, which is just when README.md says to try fine ones. Adding the right labeling as a `:given` start makes the run unsettled.
2. **A published map can have a label that was marked impossible with -1e30.** README.md mentions that way of saying so, but the sieve only honors bans. On a 5 by 1 grid with two labels and a strength of 0.5, give node 2 log evidence of `[-1e30, 0]`, and the others evidence of `[0.99, 0.01]`. Node 2's frequencies are `[0, 1]`, and a size of 2 gives it label 0. With minus infinity it keeps label 1.
3. **Beyond 32 labels, plain sweeps can settle wrongly too.** Take three nodes and 40 labels. Node 1 allows just 5 and 10, node 2 is pinned to 1, and node 0 has links of 100 and 50 to them and log evidence of 30 for label 1. Node 0 should side with node 1, by e^20. For 22 of seeds 0 to 39, such as seed 1, it's `:settled` on label 1.
4. **One pinned cell can spread over a published map.** This bears on the open question in NOTES.md. An 8 by 1 grid has the likeliest labels 0 0 0 0 1 0 0 0, with the 1 pinned. A size of 2 keeps the speck, 4 gives 0 0 0 0 1 1 1 1, and 5 gives all 1. It only happens where the patches beside the pin are small too.
5. **Billions of labels are only cheap in a `Chain`, and not in `sample`.** Two linked nodes with ten million labels and no evidence took 3 GB, where README.md's four bytes a label at each node come to 0.64 GB.

Huge evidence rounds just as README.md says, which is unlikely to hurt anyone.
