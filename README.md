# clumps
A Stet package that draws labelings of any graph in which neighbors tend to agree, such as land cover maps, image regions and opinions in a network. It uses Swendsen-Wang sampling: each *sweep* randomly bonds agreeing neighbors, and then gives each bonded cluster a new label together.

Add it with `stet add PATH/TO/THIS/FOLDER local/clumps`, and then:

```stet
import local/clumps { Model, Settings }

fn main() {
  // Five people in a row, who each hold opinion 0, 1 or 2.
  var model = Model.new(node_count: 5, label_count: 3)
  for node in 1..5 { model.link(node - 1, node, strength: 1.0) }
  model.pin(0, label: 2)
  model.forbid(2, label: 1)
  model.add_evidence(4, [0.7, 0.2, 0.1])

  match clumps.sample(model, Settings { seed: 1, threshold: 0.1 }) {
    :settled(report) => {
      Console.print("Likeliest: {report.likeliest_labels()}")
      Console.print("Node 2: {report.frequencies(2).map(share => share.round_to(2))}")
      drawn = report.labelings()[0]
      Console.print("One draw: {drawn.labels}, in patches of {drawn.patches.map(patch => patch.size)}")
    }
    :unsettled(report) => {
      Console.print("Try more draws. Labels in doubt at: {report.comparison.unsettled_nodes()}")
      Console.print("Agreement in doubt at: {report.comparison.unsettled_agreement_nodes()}")
    }
  }
}
```
```text
Likeliest: [2, 2, 2, 0, 0]
Node 2: [0.48, 0, 0.52]
One draw: [2, 0, 0, 1, 1], in patches of [2, 2, 1]
```

demo/main.stet is a longer program, which cleans up a noisy land cover map and prints it.

## The model
Nodes and labels are numbered from 0. A labeling's chance is proportional to e^strength for each link whose ends agree, times each node's weight for its label.

| Call | What it does |
|-|-|
| `Model.new(node_count, label_count)` | Makes a graph with no links. |
| `Model.grid(width, height, label_count, strength)` | Makes a grid, where node `y * width + x` is linked to the cells beside, above and below it. |
| `link(a, b, strength)` | Links two nodes. A strength of 0 has no pull, and on a grid, large patches appear at about 1. A negative strength is refused. |
| `pin(node, label)` | Fixes a node's label. |
| `forbid(node, label)` | Keeps a label from a node. |
| `add_evidence(node, weights)` | Gives a weight for each label. Only the ratios matter, and 0 forbids. |
| `add_log_evidence(node, log_weights)` | The same with logarithms, for weights that are too small for a float. |

A call that makes no sense, or would leave a node with no label, fails with a `ModelError` and changes nothing.

**Evidence beyond about e^1e15 rounds away small differences** between the labels that it's against. Log weights are floats, which are kept relative to the node's largest and added up over a cluster. So one that's 1e12 below the largest is rounded to about 0.0001, at 1e15 to 0.125, and at 1e17 to 16. That only matters if the favored label is then overruled, as by a ban or by other evidence. Log weights of `[1e17, 0, ln 3]` and then a ban on label 0 leave even chances, where the ban first leaves 1 to 3. Using -1e30 for "impossible" doesn't round the labels that are possible.

## Sampling
`sample(model, settings)` runs several chains side by side, and returns `:settled(report)` or `:unsettled(report)`.

| Setting | Default | Meaning |
|-|-|-|
| `seed` | 0 | The same seed gives the same answer, on any number of cores. |
| `burn_in` | 500 | The sweeps that each chain discards first. |
| `draws` | 2000 | The sweeps that each chain then counts. |
| `labelings_per_chain` | 1 | How many of those are returned in full. They're evenly spaced, and end with the last. |
| `threshold` | 0.1 | How far apart two chains may be, from 0 to 1. |
| `starts` | `contrasting_starts(model)` | There's a chain for each. |

| Start | Where the chain begins | Used by default |
|-|-|-|
| `:random` | Each node has any label that it allows. | Always |
| `:all(label)` | Every node that allows the label has it. | For each label, up to 32 of them if there are pins or bans, and otherwise up to seven |
| `:favorites` | Each node has the label that its own evidence favors, and ties fall at random. | If there's evidence |
| `:joined` | Linked nodes agree as far as pins and bans let them, strongest link first. | If there are pins or bans, and more than 32 labels |
| `:given(labels)` | The labeling that you give. | No |

If there are more labels than `:all` starts, those that nodes are pinned to are chosen first. `contrasting_starts(model, most_labels)` gives the same starts with a limit of your own, and has `:joined` if that leaves out any label of a model with pins or bans.

**Beyond 32 labels, a run can still be wrongly settled** on a model with pins or bans. The label that should win may have no start, if bans alone single it out or more than 32 labels are pinned, and `:joined` tries just one side where they compete. So set `starts` to `contrasting_starts(model, most_labels: model.label_count)`. If that's too many chains, add `:all(label)` to the default starts for each label that your pins and bans favor.

| In a report | What it is |
|-|-|
| `labelings()` | The kept draws, each with its `labels`, `agreeing_links` and `patches`. A patch has a `label`, a `size` and a `first_node`, and the largest comes first. |
| `frequencies(node)` | The share of all draws in which the node had each label. |
| `likeliest_labels()` | Each node's most frequent label. |
| `comparison` | The `threshold`, and the gaps between chains that are listed below. |
| `runs` | Each chain's own `labelings`, `frequencies(node)` and `agreement()`, in the order of the starts. |

Chains are **unsettled** if two of them differ by more than the threshold in any of three things. A gap that equals the threshold is settled.

| What's compared | The widest gap | Each node's gap | The nodes beyond the threshold, in order |
|-|-|-|-|
| How often a node had a label | `frequency_gap` | `node_gaps` | `unsettled_nodes()` |
| A node's agreement | `widest_node_agreement_gap` | `node_agreement_gaps` | `unsettled_agreement_nodes()` |
| The average share of all links that agreed | `agreement_gap` | | |

A node's *agreement* is the share of its own links that agreed, averaged over a chain's draws. Each repeated link counts, a link from the node to itself counts once, and a node with no links has 0. It shows up a region that's one patch in one chain and in pieces in another, however large the rest of the graph is.

Chance alone makes gaps, and the more nodes there are the wider the widest is, so first try more draws: four times as many about halves them. A gap that won't shrink means that chains are stuck, as happens when very strong links meet conflicting pins or evidence. Settled chains are good evidence and not a guarantee, since they could all have missed the same labelings.

Links whose strengths add up to s all let go together once in e^s sweeps, so twenty links of strength 1 can hold two groups together for good, against any evidence. Only a chain that begins with them apart shows that up, so if you choose your own starts, add them to `contrasting_starts(model)`.

To see every sweep, make a chain with `Chain.new(model, seed, start)`, call `sweep()`, and read its `labels`, `agreeing_links` and `patches()`.

A sweep of a 1000 by 1000 grid with four labels takes about 40 ms on one core, or 75 ms with evidence at every cell. Each chain in `sample` keeps four bytes for each label at each node, so 32 labels and a pin make 33 chains, and about 4 kB a node.

Comparing each node's agreement takes one more pass over the links for each draw, and none in the burn-in. That adds about 4 ms a draw on that grid, or an eighth, and about a third where every node is linked to every other. It keeps eight bytes a node for each chain, and eight for the gaps, with eight more while they're worked out.

## What's proved, and what's tested
**Proved,** for calls that return, and taking Stet's libraries to work as documented:
- **Sound input is accepted, and nothing else is.** That covers making a model or a grid, links, pins, bans, evidence, `Chain.new` and `sample`. A call that's refused changes nothing.
- **The model holds the links and bans that it was given.** `link` adds one link between its two nodes, with a bond chance of 1 - e^-strength, and a grid links each pair of neighbors once, and nothing else. A pin leaves its node just that label. `forbid`, a weight of 0 and a log weight of minus infinity remove just that label, and no later call brings one back. What other weights do is only tested.
- **Pinned nodes never change, and no node has a label that it forbids.** That covers a chain at its start and after every sweep, a report's labelings and its likeliest labels. A forbidden label's frequency is 0.
- **The running count of agreeing links equals a fresh count,** in a chain and in each labeling.
- **`sample` follows its settings.** There's a chain for each start, which begins there, discards `burn_in` sweeps and counts the next `draws`. It keeps `labelings_per_chain` of those, evenly spaced and ending with the last. A `:favorites` start gives each node an allowed label of the greatest weight that the model holds. That random starts and ties are random, and which nodes `:joined` joins, are only tested.
- **With any pin or ban and up to 32 labels, the default starts have an `:all` start for every label.** With more labels they have 32, and `:joined`. A `most_labels` that you give takes the place of that 32. No two starts are the same, and a pinned label is only left out if every `:all` start is for a pinned label.
- **A report describes those draws.** Frequencies, likeliest labels, each run's agreement, every gap and both lists of unsettled nodes are what a recount of the draws gives, with shares divided as floats. `labelings()` has the ones that the chains kept, and no others.
- **`sample` returns `:unsettled` exactly when some two chains' draws differ by more than the threshold,** in a label's frequency at a node, in a node's agreement or in their average agreement. That doesn't make a settled answer right.
- **Patches are the largest groups that agreeing links connect.** Each is listed once, largest first, with its label, size and first node, and their sizes add up to the number of nodes.
- **No index is out of range and no integer overflows unnoticed,** and each chain's run comes to an end. The panics that remain are listed below.

The claims speak of a chain's history of labelings, which only proofs can see, so it takes no memory. The compiler also checks that sampling reads no clock, file or outside randomness.

**Only tested:**
- **Labelings come up as often as they should.** No proof says which of its allowed labels a cluster draws, or when a link bonds. Chains are compared with exact chances on small graphs, with Onsager's solution on a critical grid, and with a million-node path and hub. Single sweeps are checked with up to 2^32 - 1 labels, with links from 0.002 to 50, and with strong evidence that nearly cancels.
- The default starts show up stuck chains. Two linked nodes, with drawn evidence and bans and up to 40 labels, either settle on their exact chances or don't settle. So does a node that two sides compete for, with bans among up to 32 labels or pins among 70.
- Evidence of ordinary size multiplies, in any order with pins and bans, and weights from 1e-320 to 1e300 keep their ratios. Huge evidence rounds as described above.
- A model with no pin or ban has at most seven `:all` starts. The `:all` starts of any model are in order and evenly spaced, as NOTES.md says, and `labelings()` is in the order of the chains.
- A seed repeats its answer, other seeds and other chains get other numbers, and chains that run side by side match those that are swept one at a time.

**Checked at run time,** with a panic:
- The node whose frequencies you ask for exists, and a `most_labels` that you give `contrasting_starts` is from 0 to 2^32 - 1.
- Each cluster has a label to draw and a finite total weight, and each node has a likeliest label. Only a bug here could break those.
- A total of draws or of agreeing links stays below 2^63.
