# clumps
This Stet package draws labelings of any graph in which neighbors tend to agree, such as land cover maps, image regions and opinions in a network. You give it the graph, the possible labels and whatever you know about each node. It tells you how likely each label is at each node, and can turn that into a clean map with no specks.

It uses Swendsen-Wang sampling. A *chain* is a labeling that changes one *sweep* at a time, and each sweep randomly bonds agreeing neighbors and then gives each bonded cluster a new label together. A *patch* is a largest connected group of nodes that share a label.

## Cleaning up a noisy map
This program samples a noisy map, sees whether the sampling settled, and clears the map's small patches. To run it, make a project with `stet new mapper tool empty`. In that folder, run `stet add PATH/TO/THIS/FOLDER local/clumps`, save the program as src/main.stet, and run `stet run`.

```stet
import local/clumps { Label, Model, Settings }

// A classifier guessed water (~), forest (#) or field (.) for each cell, and is sometimes wrong.
const symbols = "~#."
const guesses: List<Text> = [
  "~~~~~~##.#######",
  "~~..~~~######~##",
  "~~..~~~#########",
  "~~~~~~...##~~###",
  "~#~~~......~~.##",
  "~~~~...#........",
  "~~~.........#...",
]

fn print_map(labels: [Label]) {
  for row in labels.chunks(16) {
    Console.print(row.map(label => "{Char(symbols[label])}").join(""))
  }
}

fn main() {
  // Each cell is a node, which is linked to those around it and has its guess as evidence.
  var model = Model.grid(width: 16, height: 7, label_count: 3, strength: 0.7)
  for node, guess in guesses.join("").bytes {
    model.add_evidence(node, symbols.bytes.map(symbol => if symbol == guess { 0.8 } else { 0.1 }))
  }

  // A surveyor found water in the first cell.
  model.pin(0, label: 0)

  match clumps.sample(model, Settings { seed: 1, sweep_kind: :fine, sweep_limit: 30_500 }) {
    :unsettled(report) => {
      Console.print("Unsettled, with labels in doubt at {report.comparison.unsettled_nodes()}.")
    }
    :settled(report) => {
      chances = report.frequencies(18).map(share => share.round_to(2))
      Console.print("Settled. Cell 18 is water, forest or field with chances of {chances}.")
      print_map(report.likeliest_labels())

      cleared = report.sieved_labeling(smallest_patch: 5)
      Console.print("Cleared, it has patches of {cleared.patches.map(patch => patch.size)}.")
      print_map(cleared.labels)
    }
  }
}
```
```text
Settled. Cell 18 is water, forest or field with chances of [0.19, 0.04, 0.78].
~~~~~~##.#######
~~..~~~#########
~~..~~~#########
~~~~~~...##~~###
~~~~~......~~.##
~~~~............
~~~.........#...
Cleared, it has patches of [39, 38, 35].
~~~~~~##########
~~~~~~~#########
~~~~~~~#########
~~~~~~...#######
~~~~~......##.##
~~~~............
~~~.............
```

demo/main.stet is a longer program of the same kind.

## What settled means
`sample` runs several chains from very different starts, and compares how often each node had each label and how often links agreed. **Settled only means that the chains agree with each other,** within a threshold. It doesn't mean that they're right.

**The default starts can all miss the right labeling,** with either kind of sweep and any number of labels. Links whose strengths add up to s all let go together only once in e^s sweeps, so twenty links of strength 1 can hold two groups together for good, against any evidence. Here's an example with two labels, in which every link has a strength of 1:
- There are two towns of 30 people. Each town is all linked, and 20 links run between the two.
- The evidence is `[0.9, 0.1]` in the first town, and `[0.6, 0.4]` in the second.
- Each person in the second town is also linked to two followers, whose evidence is `[0.1, 0.9]`.

The followers give the second town label 1, with a chance of 0.9999994. But the default starts lead both towns to label 0, where they hold each other. With the default settings, the run is settled with a frequency of 0 for label 1 there, on 89 of 100 seeds with plain sweeps and 96 with fine ones. More draws don't help.

No choice of starts finds every labeling, so **if you suspect one, add it to the default starts.** Here that's 0 in the first town and 1 everywhere else. Its chain stays apart from the others, and the run is unsettled with either kind of sweep.

```stet
suspected = List.filled_by(120, node => if node < 30 { u32(0) } else { u32(1) })
starts = clumps.contrasting_starts(model) + [clumps.Start.given(suspected)]
outcome = clumps.sample(model, Settings { starts })
```

There are three more ways to be wrongly settled:
- **Patches aren't compared, so with thousands of labels, settled chains can differ in their patch sizes,** even with a start of your own. Each label is then so rare that no frequency differs by much. With 10,000 labels and just the two towns, with no evidence, one chain can keep a patch of 60 and another two of 30. If patch sizes matter to you, compare those in each of the report's `runs`.
- **With pins or bans and more than 32 labels, the label that should win may have no start.** That happens if bans alone single it out or more than 32 labels are pinned, and the `:joined` start tries just one side where they compete. So set `starts` to `contrasting_starts(model, most_labels: model.label_count)`. If that's too many chains, add `:all(label)` to the default starts for each label that your pins and bans favor.
- **With very strong links, or many links at each node, [fine sweeps](#fine-sweeps) are wrongly settled more often than plain ones,** since moving single nodes can lead every chain to the same stuck place. That happened to 12 of 6,000 small random models with strengths up to 60, and to none with plain sweeps, which settled half as many.

**If a run is unsettled,** first try more draws or a `sweep_limit`. Chance alone makes gaps between chains, and the more nodes there are the wider the widest is, but four times the draws about halves them. A gap that won't shrink means that chains are stuck, as when very strong links meet conflicting pins or evidence, and then try fine sweeps.

## The model
Nodes and labels are numbered from 0. A labeling's chance is proportional to e^strength for each link whose ends agree, times each node's weight for its label. A *ban* is a label that a node can never have.

| Call | What it does |
|-|-|
| `Model.new(node_count, label_count)` | Makes a graph with no links. |
| `Model.grid(width, height, label_count, strength)` | Makes a grid, where node `y * width + x` is linked to the cells beside, above and below it. |
| `link(a, b, strength)` | Links two nodes. A strength of 0 has no pull, and on a grid, large patches appear at about 1. A negative strength is refused. |
| `forbid(node, label)` | Bans a label at a node. |
| `pin(node, label)` | Fixes a node's label, by banning all the others. |
| `add_evidence(node, weights)` | Gives a weight for each label, which multiplies any earlier evidence. Only the ratios matter, and 0 is a ban. |
| `add_log_evidence(node, log_weights)` | Does the same with logarithms, for weights that are too small for a float. Minus infinity is a ban. A finite one such as -1e30 isn't, so a strong enough link can overrule it in a draw. |

A call that makes no sense, or would leave a node with no label, fails with a `ModelError` and changes nothing.

## Sampling
`sample(model, settings)` runs its chains side by side, and returns `:settled(report)` or `:unsettled(report)`.

| Setting | Default | Meaning |
|-|-|-|
| `seed` | 0 | The same seed gives the same answer, on any number of cores. |
| `burn_in` | 500 | Each chain first discards this many sweeps. |
| `draws` | 2000 | Each chain then counts this many. |
| `labelings_per_chain` | 1 | This many of a round's draws are returned in full. They're evenly spaced, and end with the last. |
| `threshold` | 0.1 | Two chains may be this far apart, from 0 to 1. |
| `starts` | `contrasting_starts(model)` | There's a chain for each. |
| `sweep_kind` | `:plain` | `:fine` also lets each node change its label by itself. |
| `sweep_limit` | none | Sampling goes on in rounds, within this many sweeps for each chain. |

To see every sweep instead, make a chain with `Chain.new(model, seed, start, sweep_kind)`, call `sweep()`, and read its `labels`, `agreeing_links` and `patches()`.

### The report
| In a report | What it is |
|-|-|
| `labelings()` | The kept draws, each with its `labels`, `agreeing_links` and `patches`. A patch has a `label`, a `size` and a `first_node`, and the largest comes first. |
| `frequencies(node)` | The share of all draws in which the node had each label. |
| `likeliest_labels()` | Each node's most frequent label. |
| `sieved_labeling(smallest_patch)` | The likeliest labels with their [small patches cleared](#clearing-small-patches). |
| `comparison` | The `threshold`, and the gaps between chains that are listed below. |
| `runs` | Each chain's own `labelings`, `frequencies(node)` and `agreement()`, in the order of the starts. |
| `rounds` | Each round in order, with its `burn_in`, `draws`, `frequency_gap`, `agreement_gap` and `widest_node_agreement_gap`. All of the above are of the last round alone. |

A run is unsettled if two chains differ by more than the threshold in any of these three things. A gap that equals the threshold is settled.

| What's compared | The widest gap | Each node's gap | The nodes beyond the threshold, in order |
|-|-|-|-|
| How often a node had a label | `frequency_gap` | `node_gaps` | `unsettled_nodes()` |
| A node's agreement | `widest_node_agreement_gap` | `node_agreement_gaps` | `unsettled_agreement_nodes()` |
| The average share of all links that agreed | `agreement_gap` | | |

A node's *agreement* is the share of its own links that agreed, averaged over a chain's draws. Each repeated link counts, a link from the node to itself counts once, and a node with no links has 0. It shows up an area that's one patch in one chain and in pieces in another, however large the rest of the graph is.

### Starts
| Start | Where the chain begins | Used by default |
|-|-|-|
| `:random` | Each node has any label that it allows. | Always |
| `:all(label)` | Every node that allows the label has it. | For each label, up to 32 of them if there are pins or bans, and otherwise up to seven |
| `:favorites` | Each node has the label that its own evidence favors, and ties fall at random. | If there's evidence |
| `:joined` | Linked nodes agree as far as pins and bans let them, strongest link first. | If there are pins or bans, and some label has no `:all` start |
| `:given(labels)` | It begins with the labeling that you give. | No |

If there are more labels than `:all` starts, those that nodes are pinned to are chosen first. `contrasting_starts(model, most_labels)` replaces the 32 or the seven with a limit of your own.

### Fine sweeps
A plain sweep only moves a node by itself if all of its agreeing links happen to let go, and a cell with four links of strength 2 waits about 3,000 sweeps for that. A *fine* sweep is a plain one that then redraws each node by its exact chances given its neighbors' labels, however strong its links are. It counts as one sweep, and in the long run both kinds draw the same labelings equally often.

**Choose fine sweeps when links meet evidence or pins that disagree with them,** as on a noisy map, or when plain sweeps leave gaps that shrink slowly. They take two to three times as long, so plain ones are cheaper if they settle in their first round. A 42 by 42 map of strength 2 is unsettled after 30,500 plain sweeps, and settles in 6,500 fine ones. A 100 by 100 map with 30% of its cells guessed wrongly settled in 2,500 fine sweeps at strength 0.8 and in 14,500 at strength 2, and at strength 3 was unsettled after 30,500.

**A group of nodes can still stay stuck,** if they hold each other more strongly than anything pulls on one of them. It then only moves as a cluster, when its links to the rest let go. In a row of four with its ends pinned to different labels and links of 60, 100 and 60, the middle pair never changes sides. A patch on a very strong grid is much the same, and so are the phases of a graph whose nodes are all linked.

### Rounds, and going on
With a `sweep_limit`, sampling goes on until it's settled or has no room left. The first round has your `burn_in` and `draws`. After an unsettled round, all of each chain's sweeps so far become burn-in, and it goes on with twice the draws. So with the defaults, rounds end after 2,500, 6,500, 14,500 and 30,500 sweeps. Sampling stops unsettled if the next round would pass the limit, or have 2^32 draws or more. A round may end just at the limit, but none is cut short, and a limit below `burn_in` plus `draws` is refused.

`go_on(report, sweep_limit, threshold)` takes up any report, settled or not, and makes no sweep again. It first judges the last round by the threshold, which is the report's own if you leave it out. If that's unsettled, it adds rounds as above. The limit counts every sweep since the chains began, and one below those is refused. The earlier report stays as it was.

However a run was split or taken up again, its answer is exactly that of a single round with the last round's `burn_in` and `draws`.

## Clearing small patches
`sieved_labeling(smallest_patch)` clears the specks from the likeliest labels of any report, settled or not. It gives `labels` with their `agreeing_links` and `patches`, makes no sweep, and leaves the report as it was. A size of 1 changes no label, and a size below 1 fails with a `PatchSizeError`.

**The result isn't a draw.** No chain need ever have had those labels, so they say nothing of how likely such patches are, and a patch that's real but small goes with the specks. For those questions, use `labelings()` and `frequencies(node)`.

A patch is *small* if it has fewer nodes than the size. These steps repeat until no small patch can change:
1. The smallest of the small patches that can take a neighbor's label does so, as a whole. Of equal ones, the one with the lowest node goes first.
2. Of the labels that it can take, it takes the one that the most of its links to other patches lead to. Each link counts once, whatever its strength, and a repeated link counts each time. A tie goes to the lowest label.
3. It's then one patch with all the neighboring patches of that label, which may still be small.

**A patch can't take a label that's ruled out at any of its nodes.** A label is *ruled out* at a node if it's banned there, or if its log evidence there, all added up and [rounded](#rounding), is a million or more below that of the best label that the node allows. So -1e30 for "impossible" holds here. If very strong links made such a label a node's likeliest, the node may keep it, and other patches may join it.

**So small patches can remain,** at the end of `patches`. An island with no links to the rest stays small. A patch with a pinned node never changes, though small neighbors can take its label. With the 1 pinned in 0 0 0 0 1 0 0 0, a size of 2 keeps the speck, 4 gives 0 0 0 0 1 1 1 1, and 5 gives all 1.

## What's proved, and what's only tested
### Proved
These hold for plain and fine sweeps and for calls that return, if Stet's libraries work as documented.
- **Sound input is accepted, and nothing else is.** That covers making a model or a grid, links, pins, bans, evidence, `Chain.new`, `sample`, `go_on` and `sieved_labeling`. A call that's refused changes nothing.
- **The model holds the links and bans that it was given.** `link` adds one link, with its strength and a bond chance of 1 - e^-strength, and a grid links each pair of neighbors once, and nothing else. A pin or a ban removes just the labels that it should, and no later call brings one back.
- **Pinned nodes never change, and no node has a label that it forbids.** That covers a chain at its start and after every sweep, and a report's labelings and likeliest labels, with or without their small patches. A forbidden label's frequency is 0.
- **Agreeing links and patches are those of the labels,** in a chain and in each labeling. The running count equals a fresh count. Each patch is as large as agreeing links make it, and is listed once, largest first, with its label, size and first node, and their sizes add up to the number of nodes.
- **With any pin or ban and up to 32 labels, the default starts have an `:all` start for every label.** With more labels they have 32 of those, and `:joined`. If you give `most_labels`, it replaces the 32. Pinned labels are chosen first, and no two starts are the same.
- **`sample` follows its settings.** Each start has a chain, which begins there and is set to the kind of sweep that you asked for. It discards, counts and keeps the sweeps that the settings and the last round say. A `:favorites` start gives each node an allowed label of the greatest weight.
- **Rounds have the burn-in and draws [that they should](#rounds-and-going-on), and never pass the limit.** With no limit there's just one. `sample` and `go_on` stop at the first settled round that they judge, or else when the next wouldn't fit. The last round's listed gaps are the comparison's, and no round that's listed ever changes.
- **Splitting a run or taking it up again changes nothing** in any chain's draws, the labels of the kept labelings, the gaps or the verdict.
- **A report describes those draws.** Frequencies, likeliest labels, each run's agreement, every gap and both lists of unsettled nodes are what a recount gives, with shares divided as floats. `labelings()` has the ones that the chains kept, and no others.
- **A run is unsettled exactly when two chains' draws differ by more than the threshold,** in one of the three things that are compared.
- **Clearing small patches gives no node a new label that's ruled out for it, and leaves a small patch only if it can't take any neighbor's label.** That goes by the log weights that the model holds. A node whose patch in the likeliest labels isn't small keeps its label, and a size of 1 changes none.
- **No index is out of range and no integer overflows unnoticed,** and each chain's run comes to an end, as does the clearing of small patches. Nothing checks that a model or a run fits in memory.

The proofs add no memory to a run. The compiler also checks that sampling reads no clock, file or outside randomness.

### Only tested
Tests check each of these, and no proof does.
- **Labelings come up as often as they should.** The proofs don't say when a link bonds, which allowed label a cluster draws, or that a fine sweep then redraws each node. Chains of both kinds are compared with exact chances on small graphs, with Onsager's solution on a critical grid, and with a million-node path and hub. Single plain sweeps are checked with up to 2^32 - 1 labels, links from 0.002 to 50, and strong evidence that nearly cancels. Fine ones are checked with strengths from 0 to the largest float and log evidence up to 1e100, none of which makes them fail.
- The model's log weights are your evidence, added up in any order with pins and bans, and measured from the best allowed label. Weights from 1e-320 to 1e300 keep their ratios, and huge evidence and strengths round as [Rounding](#rounding) says.
- Random starts and ties are random, and `:joined` joins the nodes that it should. A model with no pin or ban has at most seven `:all` starts. Any model's are in order and evenly spaced, as NOTES.md says, and `labelings()` is in the order of the chains.
- The default starts show up stuck chains in some models, but [not in all](#what-settled-means). Two linked nodes with drawn evidence and bans either settle on their exact chances or don't settle, with up to 40 labels for plain sweeps and 8 for fine ones. With plain sweeps, so does a node that two sides compete for, with bans among up to 32 labels or pins among 70.
- A small patch changes as a whole, in its turn, to the label that the steps above give, and one that can't change stays as it is. That's compared with a slow model on graphs of up to 20 nodes and 130 labels, with pins, bans and evidence that rules labels out.
- A seed repeats its answer, other seeds and other chains get other numbers, and chains that run side by side match those that are swept one at a time.
- Time and memory are only measured. That covers sampling's memory over two rounds, from one node with 20 million labels to 100,000 nodes with 200, and `forbid` in five orders of 100,000 labels. It also covers fine sweeps at a hub of a million nodes with 2^32 - 1 labels, and clearing small patches on a million nodes in grids, a path and hubs, and on maps with 512 labels and layered bans.

### Checked at run time, with a panic
- The node whose frequencies you ask for exists, and a `most_labels` that you give `contrasting_starts` is from 0 to 2^32 - 1.
- Each cluster, and each node that a fine sweep redraws, has a label to draw and a finite total weight. Only a bug here could break those.
- A total of draws or of links stays below 2^63, and in `sample` the nodes times the labels are at most 2^56, which is far more than fits in memory.

## Fine print
### Rounding
Log weights and strengths are floats, so huge ones round away small differences. One near 1e12 is rounded to about 0.0001, at 1e15 to 0.125, and at 1e17 to 16.

**Huge evidence rounds the labels that it's against,** since log weights are kept relative to the node's largest and added up over a cluster. That only matters if the favored label is then overruled, as by a ban or by other evidence. Log weights of `[1e17, 0, ln 3]` and then a ban on label 0 leave even chances, where the ban first leaves 1 to 3. Using -1e30 for "impossible" doesn't round the labels that are possible.

**Huge strengths round the weak links beside them.** In a plain sweep, all links beyond 37.4 act alike. A fine sweep tells them apart, by adding up a node's strengths toward each label, which can't overflow. Its rounding only matters where huge sums nearly cancel, against each other or against huge evidence. With links of 1e17 toward two labels, a further link of 1 is lost, and the same huge strengths in another order may not tie. Ordinary evidence still decides between two equal sums, however large they are.

### Time
The times for a grid are for 1000 by 1000 cells with four labels, on one core.
- **To leave a node a few of many labels, forbid the rest before you add its evidence.** The time then grows in step with the labels, in any order, and 1,000 nodes with 4,000 labels take well under a second. Once a node has evidence, each `forbid` there takes time for every label. If the evidence has to come first, make all the bans in one call of `add_evidence`, with weights of 0 for them and 1 for the rest.
- A plain sweep of the grid takes about 40 ms, or 75 ms with evidence at every cell, and a fine one 100 or 155 ms. The time grows in step with the nodes and links, also at a hub. Only a node that has evidence or bans takes time for each label.
- Comparing each node's agreement takes one more pass over the links for each draw, and none in the burn-in. That adds about 4 ms on the grid, or about a third where every node is linked to every other.
- Clearing small patches takes under a second at any size on a grid of pure noise, and grows in step with the labels. A million cells with 512 labels and layered bans take about 1.5 s, and the hardest such maps that we could build took 3 to 4 s.

### Memory
- Each chain in `sample` keeps four bytes for each label at each node, however few nodes there are. So 32 labels and a pin make 33 chains and about 4 kB a node, and two nodes with ten million labels take 0.64 GB for their eight chains. **Billions of labels are cheap only in a `Chain` that you sweep yourself,** on a model with no evidence or bans.
- A node with evidence adds eight bytes a label to the model, and one with a pin or bans adds one. If there's any such node, each core that's sweeping also needs about 20 bytes a label, or 30 for fine sweeps, which only matters with few nodes.
- The nodes' agreement takes eight bytes a node for each chain, and eight for the gaps, with eight more while they're worked out.
- Fine sweeps keep a list of each node's neighbors, which all of a run's chains share. It takes 24 bytes a node and 32 to 64 a link, or about 100 MB for the grid.
- A round's counts are freed before the next begins, so many rounds take about the memory of one. So that it can go on, a report holds its model and four more bytes a node for each chain. One that you still use after `go_on` keeps its own counts as well.
- Clearing the grid's small patches, with two chains, raised a program's peak by about 100 MB.
