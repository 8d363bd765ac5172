# Reviews

## 2027-01-09, a second look
**No bug was found.** This looked where the review below didn't. Its gaps still stand, and there are four more. The first needs a decision: plain sweeps can settle on a wrong answer with the default settings.

### What was tried
All of it went through a project that imports the package and isn't committed.
- **Whole labelings against exact chances,** not just each node's frequencies. There were 300 models of up to five nodes, with pins, bans, loops and repeated evidence in shuffled order, and weights scaled by up to 1e250. Each had 10,000 chains of each kind of sweep, from seeds in a row. The counts were as close as chance allows, and a recount matched every gap and verdict of 600 reports.
- **The verdict on larger models, against exact sums.** There were 801 two-label maps of 16 by 24 to 16 by 60, with strengths from 1 to 3 and sparse or faint evidence. Plain sweeps settled 189 and fine ones 353, and none of those was off by 0.3. Of 1,000 pairs of towns with polls drawn from a known answer, plain sweeps settled 251, and none on the wrong side.
- **The same seed elsewhere.** One, two and four cores, `stet run`, `stet build` and `stet release` all gave the same output. A JavaScript build matched `stet eval` on another model.
- **Time and memory.** At a million nodes, links in seven awkward shapes and orders took at most 0.3 s for a `:joined` start or a fine sweep. Three rounds took 5% more memory than one, also through `go_on` as README.md shows it.

### Gaps for the owner to decide, worst first
1. **Plain sweeps can settle on a wrong answer with the default settings, two labels, links of 1 and everyday evidence.** It isn't counted as a bug, since README.md says that settled chains can all miss the same labelings. But you called two cases like it faults, in the ticket "Mend the two ways to be wrongly settled", and your ruling that a warning is enough was about fine sweeps. README.md gives no such case for plain sweeps up to 32 labels, and its advice on twenty links of strength 1 reads as if the default starts took care of them. Is this a fault too? The model was built for the purpose, and none of the drawn ones above did this.
   - *Input:* 120 nodes and two labels, with every strength 1. Nodes 0 to 29 are all linked, and so are 30 to 59. Node a is linked to 30 + a, for a from 0 to 19. Then node 60 + i is linked to 30 + i mod 30, for i from 0 to 59, so the second town has 60 followers. The evidence is `[0.9, 0.1]` at nodes 0 to 29, `[0.6, 0.4]` at 30 to 59 and `[0.1, 0.9]` at 60 to 119. Call `sample(model)`.
   - *Right answer:* the second town has label 1 with a chance of 0.9999994, by an exact sum. Its followers are worth e^46.6, against e^12.2 for its own evidence and e^20 for the links between the towns. `:unsettled` would also do.
   - *What it did:* `:settled`, with `frequencies(59)` of `[1, 0]` and a widest gap of 0.0645. Of seeds 0 to 99, 89 settled, all wrongly, and so did 96 with fine sweeps. With 100,000 draws, 9 of 10 seeds still did. Adding the right labeling as a `:given` start makes all 100 unsettled.
2. **With thousands of labels, chains can be settled while their patches disagree.** Take just the two towns above and the 20 links between them, with no evidence and 100,000 labels. Start at `:all(0)`, and at a `:given` labeling with 0 in the first town and 1 in the second. One chain keeps a patch of 60, and the other two of 30, which is about 5,000 times less likely. It's `:settled` on all of seeds 0 to 9, with a widest gap of 1/30, and on six of them in the same way with 5,000 labels. That follows the rule, which doesn't compare patches. But it means that a start of your own doesn't always show up a stuck chain.
3. **With hundreds of labels and layered bans, the sieve takes more than the ticket's few seconds.** On a 1000 by 1000 grid of strength 0, give the cells with odd x and y below 999 the labels 1, 2, 3 and so on in turn, beginning again at 1 after the last. Give the other cells 0. Each cell has log evidence of 50 for its label, and forbids all lower ones. A size of 1,000,000 took 4 s with 128 labels, 8 s with 256 and 17 s with 512. A size of 10 took under 2 s. Few real maps are like this.
4. **Leaving each node a few of many labels by `forbid` takes time for the square of the labels.** Leaving 10,000 nodes 5 of 1,000 labels each took 4.3 s, against 0.2 s by weights of 0. README.md doesn't say which to prefer.

## 2027-01-09, after the smallest patch size
**No bug was found.** Some gaps that README.md or NOTES.md name could hurt a user, and are listed below for the owner. The first reaches further than README.md said.

### What was tried
All of it went through a caller that isn't committed.
- **The sieve against a model written afresh from its rules:** 12,000 calls on grids, trees, hubs and random graphs of up to 144 nodes and 40 labels, with pins, bans, loops and repeated links. The labels, agreeing links and patches all matched.
- **The sieve's time at a million nodes,** at sizes from 2 to the largest Int. Grids of noise, rings, stripes and combs, with up to 128 labels and many pins or bans, took about 1 s at most. Eight neighbors a cell took 2 s, and a random graph of two million links 3.8 s.
- **Frequencies against exact chances,** with both kinds of sweep. On 400 small models with strengths up to 2, all were within 0.008. On 600 noisy maps of 10 by 12 with strengths from 0.8 to 3, no settled run was off by 0.25. On 10,000 small models with strengths up to 60, no plain run settled wrongly, and ten fine ones did.
- **Edges:** no nodes, one label, ten million labels, the largest and smallest floats, seeds and limits, and going on twice against a single round. README.md's three samples run in a new project, and the first prints what it shows.

### Gaps for the owner to decide, worst first
1. **Fine sweeps can settle on a wrong answer with links of just 1 and everyday evidence.** You decided that they get no more default starts, and that README.md's warning is enough. But that warning spoke only of very strong links, and of 12 models in 6,000. Does the decision stand?
   - *Input:* two towns with two labels, where nodes 0 to 29 are all linked, and so are 30 to 59. Node a is linked to 30 + a, for a from 0 to 19. Every strength is 1. The evidence is `[0.8, 0.2]` at nodes 0 to 29, `[0.55, 0.45]` at 30 to 47 and `[0.05, 0.95]` at 48 to 59. Sample with `Settings { sweep_kind: :fine }`.
   - *Right answer:* the second town has label 1 with a chance of 0.99999, by an exact sum. Its evidence is worth e^31.7, and the links between the towns only e^20. `:unsettled` would also do.
   - *What it did:* `:settled`, with every gap 0 and `frequencies(59)` of `[1, 0]`. Of seeds 0 to 99, 73 settled, all wrongly, and so did 53 to 91 on four similar models. Plain sweeps are unsettled on every seed, with a gap that won't shrink, which is just when README.md says to try fine ones. Adding the right labeling as a `:given` start makes the run unsettled.
2. **A published map can have a label that was marked impossible with -1e30.** README.md mentions that way of saying so, but the sieve only honors bans. On a 5 by 1 grid with two labels and a strength of 0.5, give node 2 log evidence of `[-1e30, 0]`, and the others evidence of `[0.99, 0.01]`. Node 2's frequencies are `[0, 1]`, and a size of 2 gives it label 0. With minus infinity it keeps label 1.
3. **Beyond 32 labels, plain sweeps can settle wrongly too.** Take three nodes and 40 labels. Node 1 allows just 5 and 10, node 2 is pinned to 1, and node 0 has links of 100 and 50 to them and log evidence of 30 for label 1. Node 0 should side with node 1, by e^20. For 22 of seeds 0 to 39, such as seed 1, it's `:settled` on label 1.
4. **One pinned cell can spread over a published map.** This bears on the open question in NOTES.md. An 8 by 1 grid has the likeliest labels 0 0 0 0 1 0 0 0, with the 1 pinned. A size of 2 keeps the speck, 4 gives 0 0 0 0 1 1 1 1, and 5 gives all 1. It only happens where the patches beside the pin are small too.
5. **Billions of labels are only cheap in a `Chain`, and not in `sample`.** Two linked nodes with ten million labels and no evidence took 3 GB, where README.md's four bytes a label at each node come to 0.64 GB.

Huge evidence rounds just as README.md says, which is unlikely to hurt anyone.
