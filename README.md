# clumps
A Stet package that draws labelings of any graph in which neighbors tend to agree, such as land cover maps, image regions and opinions in a network. It uses Swendsen-Wang sampling: each *sweep* randomly bonds agreeing neighbors, and then gives each bonded cluster a new label together.

Add it with `stet add PATH/TO/THIS/FOLDER local/clumps`, and then:

```stet
import local/clumps { Model, Settings }

fn main() {
  // Five people in a row, who each hold opinion 0, 1 or 2.
  var model = Model.new(node_count: 5, label_count: 3)
  for node in 1..5 { model.link(node - 1, node, strength: 1.0) }
  model.pin(0, label: 2)
  model.forbid(2, label: 1)
  model.add_evidence(4, [0.7, 0.2, 0.1])

  match clumps.sample(model, Settings { seed: 1, threshold: 0.1 }) {
    :settled(report) => {
      Console.print("Likeliest: {report.likeliest_labels()}")
      Console.print("Node 2: {report.frequencies(2).map(share => share.round_to(2))}")
      drawn = report.labelings()[0]
      Console.print("One draw: {drawn.labels}, in patches of {drawn.patches.map(patch => patch.size)}")
    }
    :unsettled(report) => {
      Console.print("Try more draws. Labels in doubt at: {report.comparison.unsettled_nodes()}")
      Console.print("Agreement in doubt at: {report.comparison.unsettled_agreement_nodes()}")
    }
  }
}
```
```text
Likeliest: [2, 2, 2, 0, 0]
Node 2: [0.48, 0, 0.52]
One draw: [2, 0, 0, 1, 1], in patches of [2, 2, 1]
```

demo/main.stet is a longer program, which cleans up a noisy land cover map with fine sweeps and a limit, and prints it.

## The model
Nodes and labels are numbered from 0. A labeling's chance is proportional to e^strength for each link whose ends agree, times each node's weight for its label.

| Call | What it does |
|-|-|
| `Model.new(node_count, label_count)` | Makes a graph with no links. |
| `Model.grid(width, height, label_count, strength)` | Makes a grid, where node `y * width + x` is linked to the cells beside, above and below it. |
| `link(a, b, strength)` | Links two nodes. A strength of 0 has no pull, and on a grid, large patches appear at about 1. A negative strength is refused. |
| `pin(node, label)` | Fixes a node's label. |
| `forbid(node, label)` | Keeps a label from a node. |
| `add_evidence(node, weights)` | Gives a weight for each label. Only the ratios matter, and 0 forbids. |
| `add_log_evidence(node, log_weights)` | The same with logarithms, for weights that are too small for a float. |

A call that makes no sense, or would leave a node with no label, fails with a `ModelError` and changes nothing.

**To leave a node a few of many labels, forbid the rest before you add its evidence.** At a node with no evidence, the time grows in step with the labels, in any order, and 1,000 nodes with 4,000 labels take well under a second. Once a node has evidence, each `forbid` there takes time for every label. If the evidence has to come first, make all of the node's bans in one call of `add_evidence`, with weights of 0 for them and 1 for the rest.

**Evidence beyond about e^1e15 rounds away small differences** between the labels that it's against. Log weights are floats, which are kept relative to the node's largest and added up over a cluster. So one that's 1e12 below the largest is rounded to about 0.0001, at 1e15 to 0.125, and at 1e17 to 16. That only matters if the favored label is then overruled, as by a ban or by other evidence. Log weights of `[1e17, 0, ln 3]` and then a ban on label 0 leave even chances, where the ban first leaves 1 to 3. Using -1e30 for "impossible" doesn't round the labels that are possible. It isn't a ban, so a strong enough link can overrule it in a draw, but [clearing small patches](#a-smallest-patch-size) respects it.

## Sampling
`sample(model, settings)` runs several chains side by side, and returns `:settled(report)` or `:unsettled(report)`. **Settled only means that the chains agree with each other,** within a threshold, on how often each node had each label and how often links agreed. It doesn't mean that they're right.

**The default starts can all miss the right labeling,** with either kind of sweep and any number of labels. Here's an example with two labels, in which every link has a strength of 1:
- There are two towns of 30 people. Each town is all linked, and 20 links run between the two.
- The evidence is `[0.9, 0.1]` in the first town, and `[0.6, 0.4]` in the second.
- Each person in the second town is also linked to two followers, whose evidence is `[0.1, 0.9]`.

The followers give the second town label 1, with a chance of 0.9999994. But the default starts lead both towns to label 0, where they hold each other. So with the default settings, the run is settled with a frequency of 0 for label 1 there, on 89 of 100 seeds with plain sweeps and 96 with fine ones. More draws don't help.

No choice of starts finds every labeling, so **if you suspect one, add it to the default starts.** Here that's 0 in the first town and 1 everywhere else. Its chain stays apart from the others, and the run is unsettled with either kind of sweep.

```stet
suspected = List.filled_by(120, node => if node < 30 { u32(0) } else { u32(1) })
starts = clumps.contrasting_starts(model) + [clumps.Start.given(suspected)]
outcome = clumps.sample(model, Settings { starts })
```

**Patches aren't compared, so with thousands of labels, settled chains can still differ in their patch sizes,** even with a start of your own. Each label is then so rare that no frequency differs by much. With 10,000 labels and just the two towns, with no evidence, one chain can keep a patch of 60 and another two of 30, and the run is settled. If patch sizes matter to you, compare those in each of the report's `runs`.

| Setting | Default | Meaning |
|-|-|-|
| `seed` | 0 | The same seed gives the same answer, on any number of cores. |
| `burn_in` | 500 | The sweeps that each chain discards first. |
| `draws` | 2000 | The sweeps that each chain then counts. |
| `labelings_per_chain` | 1 | How many of those are returned in full. They're evenly spaced, and end with the last. |
| `threshold` | 0.1 | How far apart two chains may be, from 0 to 1. |
| `starts` | `contrasting_starts(model)` | There's a chain for each. |
| `sweep_kind` | `:plain` | `:fine` also lets each node change its label by itself. See [Fine sweeps](#fine-sweeps). |
| `sweep_limit` | none | The most sweeps that each chain may make, counting the burn-in. See [Rounds](#rounds-and-going-on). |

| Start | Where the chain begins | Used by default |
|-|-|-|
| `:random` | Each node has any label that it allows. | Always |
| `:all(label)` | Every node that allows the label has it. | For each label, up to 32 of them if there are pins or bans, and otherwise up to seven |
| `:favorites` | Each node has the label that its own evidence favors, and ties fall at random. | If there's evidence |
| `:joined` | Linked nodes agree as far as pins and bans let them, strongest link first. | If there are pins or bans, and more than 32 labels |
| `:given(labels)` | The labeling that you give. | No |

If there are more labels than `:all` starts, those that nodes are pinned to are chosen first. `contrasting_starts(model, most_labels)` gives the same starts with a limit of your own, and has `:joined` if that leaves out any label of a model with pins or bans.

**Beyond 32 labels, there's one more way to be wrongly settled** on a model with pins or bans. The label that should win may have no start, if bans alone single it out or more than 32 labels are pinned, and `:joined` tries just one side where they compete. So set `starts` to `contrasting_starts(model, most_labels: model.label_count)`. If that's too many chains, add `:all(label)` to the default starts for each label that your pins and bans favor.

| In a report | What it is |
|-|-|
| `labelings()` | The kept draws, each with its `labels`, `agreeing_links` and `patches`. A patch has a `label`, a `size` and a `first_node`, and the largest comes first. |
| `frequencies(node)` | The share of all draws in which the node had each label. |
| `likeliest_labels()` | Each node's most frequent label. |
| `sieved_labeling(smallest_patch)` | The likeliest labels with their small patches merged away. See [A smallest patch size](#a-smallest-patch-size). |
| `comparison` | The `threshold`, and the gaps between chains that are listed below. |
| `runs` | Each chain's own `labelings`, `frequencies(node)` and `agreement()`, in the order of the starts. |
| `rounds` | Each round in order, with its `burn_in`, `draws`, `frequency_gap`, `agreement_gap` and `widest_node_agreement_gap`. All of the above are of the last round alone. |

Chains are **unsettled** if two of them differ by more than the threshold in any of three things. A gap that equals the threshold is settled.

| What's compared | The widest gap | Each node's gap | The nodes beyond the threshold, in order |
|-|-|-|-|
| How often a node had a label | `frequency_gap` | `node_gaps` | `unsettled_nodes()` |
| A node's agreement | `widest_node_agreement_gap` | `node_agreement_gaps` | `unsettled_agreement_nodes()` |
| The average share of all links that agreed | `agreement_gap` | | |

A node's *agreement* is the share of its own links that agreed, averaged over a chain's draws. Each repeated link counts, a link from the node to itself counts once, and a node with no links has 0. It shows up a region that's one patch in one chain and in pieces in another, however large the rest of the graph is.

Chance alone makes gaps, and the more nodes there are the wider the widest is, so first try more draws, or set a `sweep_limit`: four times as many about halves them. A gap that won't shrink means that chains are stuck, as happens when very strong links meet conflicting pins or evidence, and then try fine sweeps.

Links whose strengths add up to s all let go together once in e^s sweeps, so twenty links of strength 1 can hold two groups together for good, against any evidence. Only a chain that begins with them apart shows that up, and the default starts may have none, as with the two towns above.

To see every sweep, make a chain with `Chain.new(model, seed, start, sweep_kind)`, call `sweep()`, and read its `labels`, `agreeing_links` and `patches()`.

A plain sweep of a 1000 by 1000 grid with four labels takes about 40 ms on one core, or 75 ms with evidence at every cell. Each chain in `sample` keeps four bytes for each label at each node, however few nodes there are. So 32 labels and a pin make 33 chains, and about 4 kB a node, and two nodes with ten million labels take 0.64 GB for their eight chains. **Billions of labels are cheap only in a `Chain` that you sweep yourself,** on a model with no evidence or bans.

A node with evidence adds eight bytes a label to the model, and one with a pin or bans adds one. If there's any such node, each core that's sweeping also needs about 20 bytes a label, or 30 for fine sweeps, which only matters with few nodes.

Comparing each node's agreement takes one more pass over the links for each draw, and none in the burn-in. That adds about 4 ms a draw on that grid, or an eighth, and about a third where every node is linked to every other. It keeps eight bytes a node for each chain, and eight for the gaps, with eight more while they're worked out.

## Fine sweeps
A plain sweep only moves a node by itself if all of its agreeing links happen to let go. A cell with four links of strength 2 waits about 3,000 sweeps for that. A *fine* sweep relabels the bonded clusters in the same way, and then redraws each node by its exact chances given its neighbors' labels, however strong its links are. It counts as one sweep, and in the long run both kinds draw the same labelings equally often.

**Choose fine sweeps when links meet evidence or pins that disagree with them,** as on a noisy map, or when plain sweeps leave gaps that shrink slowly or not at all. A 42 by 42 map of strength 2 is unsettled after 30,500 plain sweeps, and settles in 6,500 fine ones. A 100 by 100 map with 30% of its cells guessed wrongly settled in 2,500 fine sweeps at strength 0.8, and in 14,500 at strength 2. At strength 3 it was still unsettled after 30,500. If plain sweeps settle in their first round, they're the cheaper choice.

**A fine sweep takes two to three times as long.** On the 1000 by 1000 grid that's about 100 ms, or 155 ms with evidence at every cell. The time grows in step with the nodes and links, also at a hub. Only a node that has evidence or bans takes time for each label, so billions of labels are cheap where there are none, though only in a chain that you sweep yourself. Fine sweeps also keep a list of each node's neighbors, which all of a run's chains share. It takes 24 bytes a node and 32 to 64 a link, or about 100 MB for that grid.

**A group of nodes can still stay stuck,** if they hold each other more strongly than anything pulls on one of them. No node leaves by itself, and the group only moves as a cluster when its links to the rest let go. In a row of four with its ends pinned to different labels and links of 60, 100 and 60, the middle pair never changes sides. A patch on a very strong grid is much the same, and so are the phases of a graph whose nodes are all linked. If the chains are stuck in different places, the rounds show a gap that doesn't shrink.

**With very strong links, or many links at each node, fine sweeps are wrongly settled more often than plain ones,** since moving single nodes can lead all of the chains into the same stuck place. That happened to 12 of 6,000 small random models with strengths up to 60, and to none with plain sweeps, which settled half as many. With either kind, add any labeling that you suspect to the default starts, as [Sampling](#sampling) shows.

**Strengths beyond about 1e15 round away small differences.** In a plain sweep, all links beyond 37.4 act alike. A fine sweep tells them apart, by adding up the strengths of a node's links toward each label as floats, which can't overflow here. A sum near 1e12 is rounded to about 0.0001, at 1e15 to 0.125, and at 1e17 to 16. That only matters where huge sums nearly cancel, against each other or against huge evidence. With links of 1e17 toward two labels, a further link of 1 is lost, and the same huge strengths in another order may not tie. Ordinary evidence still decides between two sums that are equal, however large they are.

## Rounds, and going on
With a `sweep_limit`, sampling goes on until it's settled or has no room left. The first round has your `burn_in` and `draws`. After an unsettled round, every chain goes on from where it is, all of its sweeps so far become burn-in, and the next round has twice the draws. So with the defaults, rounds end after 2,500, 6,500, 14,500 and 30,500 sweeps. Sampling stops unsettled if the next round would pass the limit, or have 2^32 draws or more. No round is cut short, and a limit below `burn_in` plus `draws` is refused.

```stet
var outcome = clumps.sample(model, Settings { sweep_kind: :fine, sweep_limit: 30_500 })
if outcome is :unsettled(report) {
  for round in report.rounds { Console.print("{round.draws} draws: {round.frequency_gap}") }
  outcome = clumps.go_on(report, sweep_limit: 126_500)
}
```

`go_on(report, sweep_limit, threshold)` takes up any report, settled or not, and makes no sweep again. It first judges the last round by the threshold, which is the report's own if you leave it out. If that's unsettled, rounds follow as above and are added to the list. The limit counts the sweeps that were already made, and one below them is refused. The earlier report stays as it was.

However a run was split or taken up again, its answer is exactly that of a single round with the last round's `burn_in` and `draws`.

A round's counts are freed before the next begins, so many rounds take about the memory of one. So that it can go on, a report holds its model and four more bytes a node for each chain. A report that you still use after `go_on` keeps its own counts as well.

## A smallest patch size
The likeliest labels of a noisy map are full of specks. `sieved_labeling` clears them from any report, settled or not, and gives the `labels` with their `agreeing_links` and `patches`, in the form of a kept labeling.

```stet
(:settled(report) | :unsettled(report)) = clumps.sample(model, Settings { sweep_kind: :fine })
published = report.sieved_labeling(smallest_patch: 10)
Console.print("{published.patches.size} patches: {published.labels}")
```

**The result isn't a draw.** No chain need ever have had those labels, so its patches and agreeing links say nothing of how likely such patches are, and a patch that's real but small goes with the specks. For those questions, use `labelings()` and `frequencies(node)`. No sweep is made, and the report stays as it was.

It begins with the likeliest labels, where a patch is *small* if it has fewer nodes than the size:
1. The smallest of the small patches that can take a neighbor's label does so, as a whole. Of equal ones, the one with the lowest node goes first.
2. Of the labels that it can take, it takes the one that the most of its links to other patches lead to. Each link counts once, whatever its strength, and a repeated link counts each time. A tie goes to the lowest label.
3. It's then one patch with all the neighboring patches of that label, which may still be small. That repeats until no small patch can change.

**A patch can't take a label that's ruled out at any of its nodes.** A label is *ruled out* at a node if the node forbids it, or if its log evidence there, all added up, is a million or more below that of the best label that the node allows. So -1e30 for "impossible" holds here. The evidence is [rounded](#the-model) as it is for sampling. Very strong links can make such a label a node's likeliest, and then the node may keep it, and other patches may join it. Everywhere else, such evidence is still evidence, and not a ban.

**So small patches can remain.** One with a pinned node never changes, so a speck can remain around a pinned cell, and small neighbors can take its label. With the 1 pinned in 0 0 0 0 1 0 0 0, a size of 2 keeps the speck, 4 gives 0 0 0 0 1 1 1 1, and 5 gives all 1. An island with no links to the rest stays small too. Any that remain are at the end of `patches`.

A size of 1 changes no label, and a size below 1 fails with a `PatchSizeError`. A 1000 by 1000 grid of pure noise takes under a second at any size. With two chains and four labels, that raised a program's peak memory by about 100 MB. With many labels the time grows in step with them, as the report's counts do. A million cells with 512 labels and layered bans take about 1.5 s, and the hardest such maps that we could build took 3 to 4 s.

## What's proved, and what's tested
**Proved,** for plain and fine sweeps and for calls that return, and taking Stet's libraries to work as documented:
- **Sound input is accepted, and nothing else is.** That covers making a model or a grid, links, pins, bans, evidence, `Chain.new`, `sample`, `go_on` and `sieved_labeling`. A call that's refused changes nothing.
- **The model holds the links and bans that it was given.** `link` adds one link between its two nodes, with its strength and a bond chance of 1 - e^-strength, and a grid links each pair of neighbors once, and nothing else. A pin leaves its node just that label. `forbid`, a weight of 0 and a log weight of minus infinity remove just that label, and no later call brings one back. What other weights do is only tested.
- **Pinned nodes never change, and no node has a label that it forbids.** That covers a chain at its start and after every sweep, and a report's labelings and its likeliest labels, with or without a smallest patch size. A forbidden label's frequency is 0.
- **The running count of agreeing links equals a fresh count,** in a chain and in each labeling.
- **`sample` follows its settings.** Each start has a chain, which begins there and is set to the kind of sweep that you asked for. It discards the last round's `burn_in` sweeps and counts the next `draws`. It keeps `labelings_per_chain` of those, evenly spaced and ending with the last. A `:favorites` start gives each node an allowed label of the greatest weight. That random starts and ties are random, and which nodes `:joined` joins, are only tested.
- **Rounds follow their rules.** The first has the `burn_in` and `draws` of the settings, and with no limit it's the only one. Each later one has all earlier sweeps as its burn-in, and twice the draws. `sample` and `go_on` stop at the first settled round that they judge, or else when the next wouldn't fit, and never pass the limit. The last round's listed gaps are the comparison's, and neither a later round nor `go_on` changes a round that's listed.
- **Splitting a run or taking it up again changes nothing.** Each chain's draws, the labels of the kept labelings, every gap and the verdict are those that `sample` gives in a single round with the last round's burn-in and draws. The frequencies and patches are those of the same draws.
- **With any pin or ban and up to 32 labels, the default starts have an `:all` start for every label.** With more labels they have 32 of those, and `:joined`. If you give `most_labels`, it replaces the 32. Pinned labels are chosen first, and no two starts are the same.
- **A report describes those draws.** Frequencies, likeliest labels, each run's agreement, every gap and both lists of unsettled nodes are what a recount of the draws gives, with shares divided as floats. `labelings()` has the ones that the chains kept, and no others.
- **`sample` and `go_on` return `:unsettled` exactly when some two chains' draws differ by more than the threshold,** in a label's frequency at a node, in a node's agreement or in their average agreement. That doesn't make a settled answer right.
- **Patches are the largest groups that agreeing links connect.** Each is listed once, largest first, with its label, size and first node, and their sizes add up to the number of nodes.
- **Clearing small patches gives no node a new label that's ruled out for it, and leaves a small patch only if it can't take any neighbor's label.** Either it has no neighbor, or each neighbor's label is ruled out at one of its nodes. That goes by the log weights that the model holds, and it's only tested that those are your evidence, added up and measured from the best allowed label. A node whose patch in the likeliest labels isn't small keeps its label, and a size of 1 changes none. The patches and agreeing links are those of the labels that you get. Which of the other labels the small patches end up with is only tested.
- **No index is out of range and no integer overflows unnoticed,** and each chain's run comes to an end, as does the merging of small patches. The panics that remain are listed below. Nothing checks that a model or a run fits in memory.

The proofs add no memory to a run. The compiler also checks that sampling reads no clock, file or outside randomness.

**Only tested:**
- **Labelings come up as often as they should.** The proofs only say that a sweep gives allowed labels. When a link bonds, which label a cluster draws, and that a fine sweep then redraws each node are all only tested. Chains of both kinds are compared with exact chances on small graphs, with Onsager's solution on a critical grid, and with a million-node path and hub. Single plain sweeps are checked with up to 2^32 - 1 labels, with links from 0.002 to 50, and with strong evidence that nearly cancels.
- A fine sweep redraws a node by its exact chances, with strengths from 0 to the largest float and log evidence up to 1e100. None of those makes it fail, and huge strengths round as described above. Its time is only measured, at a hub of a million nodes with 2^32 - 1 labels.
- The memory that sampling takes is only measured, over two rounds, from one node with 20 million labels to 100,000 nodes with 200. So is the time that `forbid` takes, in five orders of 100,000 labels.
- The default starts show up stuck chains in the cases that follow, but [not in every model](#sampling), and less often with [fine sweeps](#fine-sweeps). With plain sweeps, two linked nodes with drawn evidence and bans and up to 40 labels either settle on their exact chances or don't settle. So does a node that two sides compete for, with bans among up to 32 labels or pins among 70. With fine sweeps, the two linked nodes are tested with up to 8 labels.
- Evidence of ordinary size multiplies, in any order with pins and bans, and weights from 1e-320 to 1e300 keep their ratios. Huge evidence rounds as described above.
- A model with no pin or ban has at most seven `:all` starts. The `:all` starts of any model are in order and evenly spaced, as NOTES.md says, and `labelings()` is in the order of the chains.
- A small patch changes as a whole, in its turn, to the neighbor's label that's described above, and one that can't change, such as an island, stays as it is. That's compared with a slow model on graphs of up to 20 nodes with up to 130 labels, and with pins, bans and evidence that rules labels out. The time is only measured, on a million nodes in grids, a path and hubs, and on maps with 512 labels and layered bans.
- A seed repeats its answer, other seeds and other chains get other numbers, and chains that run side by side match those that are swept one at a time.

**Checked at run time,** with a panic:
- The node whose frequencies you ask for exists, and a `most_labels` that you give `contrasting_starts` is from 0 to 2^32 - 1.
- Each cluster, and each node that a fine sweep redraws, has a label to draw and a finite total weight. Only a bug here could break those.
- A total of draws or of links stays below 2^63, and in `sample` the nodes times the labels are at most 2^56, which is far more than fits in memory.
