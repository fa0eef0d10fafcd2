# subgraph

This Stet package finds the biggest piece that two labeled graphs have in common, such as the core of two molecules, diagrams or floor plans. That's known as a maximum common induced subgraph.

The answer is a *mapping*, which pairs nodes of the left graph with nodes of the right. Partners are alike, and two mapped nodes are linked in one graph exactly as their partners are in the other. A mapping's size is its number of pairs.

## Compare two graphs
Add the package to your project with `stet add DIR local/subgraph`, where DIR is this folder. Each example is a whole program. Put it in src/main.stet, and run it with `stet run src/main.stet`.

A graph has a key for each node, and edges that are written as (node, node, key). Nodes and edges are numbered from 0, and they're alike if their keys are equal.

```stet
import local/subgraph { Graph, Search }

fn main() {
  flat = Graph.undirected(["hall", "bath", "kitchen"], [(0, 1, "door"), (0, 2, "arch")])
  house = Graph.undirected(["porch", "kitchen", "hall"], [(2, 0, "door"), (2, 1, "arch")])

  var search = Search(flat, house)
  answer = search.run()
  Console.print("{answer.pairs}")  // [(0, 2), (2, 1)]
  Console.print("{answer.left_only.nodes} {answer.right_only.nodes}")  // [1] [0]
}
```

Both have a hall with an arch to a kitchen. The flat's bath and the house's porch are left over. For a longer example, which compares two steroids, run `stet run demo/main.stet` in this folder.

## Stop early, and resume
A search can take a very long time, so give it a deadline or a number of steps unless your graphs are small. You then get the best mapping so far, and an upper bound on how large any mapping can be.

```stet
import local/subgraph { Graph, Search }

fn main() {
  ring = Graph.undirected(["C", "C", "C", "C"], [(0, 1, 1), (1, 2, 1), (2, 3, 1), (3, 0, 1)])
  chain = Graph.undirected(["C", "C", "C", "C"], [(0, 1, 1), (1, 2, 1), (2, 3, 1)])

  var search = Search(ring, chain)
  early = search.run_steps(2)
  Console.print("{early.pairs.size} of at most {early.upper_bound}")  // 2 of at most 4

  // To resume, just run `search` again. To resume in a later process, keep these bytes.
  saved = search.save()
  var later = Search(ring, chain)
  later.restore(saved)

  deadline = Clock.monotonic() + 2s
  answer = later.run_until(() => Clock.monotonic() >= deadline)
  Console.print("{answer.pairs.size} {answer.is_largest()}")  // 3 true
}
```

## Give known pairs, or limit the pieces
A mapping may lie in several *pieces*. A piece is a group of mapped nodes that are joined through mapped nodes, whichever way any arrows point, and to no other mapped node. You can ask for just one piece, or limit how many there are and how small they may be. You can also give known pairs, which every answer has to keep.

```stet
import local/subgraph { Graph, Pair, Search }

fn main() {
  // These chains differ in two places, which leaves pieces of three nodes, two and one.
  links = [(0, 1, 1), (1, 2, 1), (2, 3, 1), (3, 4, 1), (4, 5, 1), (5, 6, 1), (6, 7, 1)]
  left = Graph.undirected(["a", "b", "c", "X", "d", "e", "X", "f"], links)
  right = Graph.undirected(["a", "b", "c", "Y", "d", "e", "Y", "f"], links)

  var around_d = Search(left, right, known: [Pair(4, 4)], connected: true)
  Console.print("{around_d.run().pairs}")  // [(4, 4), (5, 5)]

  // Give either limit, or both. Here each would leave out the lone "f".
  var limited = Search.with_limits(left, right, max_pieces: 2, min_piece_size: 2)
  Console.print("{limited.run().pieces}")  // [[(0, 0), (1, 1), (2, 2)], [(4, 4), (5, 5)]]
}
```

The empty mapping has no pieces, so it meets any limits. A run can therefore fail only if your known pairs lie in too many pieces, or in one that's too small. It then fails with `Unjoined.not_yet` until it has joined or grown them, or taken an offer, or with `Unjoined.impossible` once it knows that it can't. You can still read `search.upper_bound`.

## Offer a mapping that you already have
After an offer, the search looks only for a larger mapping, which needn't keep any of the offered pairs. If there's none, you get yours back.

```stet
import local/subgraph { Graph, Pair, Search }

fn main() {
  star = Graph.undirected(["hub", "a", "b", "c"], [(0, 1, 1), (0, 2, 1), (0, 3, 1)])
  stick = Graph.undirected(["hub", "a", "b", "c"], [(0, 1, 1)])

  var search = Search(star, stick)
  search.offer([Pair(0, 0), Pair(1, 1)])
  Console.print("{search.run_steps(0).pairs}")  // [(0, 0), (1, 1)]
  Console.print("{search.run().pairs}")  // [(1, 1), (2, 2), (3, 3)]
}
```

You can make an offer before the first run or between runs, as often as you like, with its pairs in any order. One that's as large as the best mapping replaces it, even in a finished search. A good one that's smaller succeeds, and changes nothing.

Offers have no bearing on which saves fit, and a save has the best mapping in it even if that was offered. After a restore, a search has the larger of its own mapping and the save's, or its own if they're of one size.

## Calls
| Call | What it does |
|-|-|
| `Graph.undirected(nodes, edges)`, `Graph.directed(nodes, edges)` | Builds a graph, or fails with `DanglingEdge`. Loops and parallel edges are allowed. To mix arrows and lines, pass `Edge` values to `Graph(nodes, edges)`. |
| `graph.keyed_by(node_key, edge_key)` | Returns the same graph with other keys, to loosen what counts as alike. |
| `Search(left, right, known: [], connected: false)` | Prepares a search. If the known pairs are inconsistent, it fails with a `Conflict` that names them. |
| `Search.with_limits(left, right, known: [], connected: false, max_pieces: none, min_piece_size: 1)` | Prepares a search for a mapping of at most `max_pieces` pieces, each of at least `min_piece_size` pairs. `connected` means one piece at most, whatever `max_pieces` is. If a limit is below 1, it fails with `BadLimit.max_pieces` or `BadLimit.min_piece_size`, before it looks at the known pairs. |
| `search.run()`, `run_steps(n)`, `run_until(should_stop)` | Carries on from where the last run stopped, and returns an `Answer`. |
| `search.offer(pairs)` | Takes a mapping as the best so far, unless the search already has a larger one. It fails for the first of these that applies: a `Conflict`, as for known pairs; `BadOffer.lacks_known_pair`, which names the missing one with the lowest left node; and `BadOffer.outside_limits`. Only after a forged save can it fail with `BadOffer.above_bound`. |
| `search.save()`, `search.restore(bytes)` | Writes and reads the progress and the best mapping, without the graphs. Restoring fails with `Unusable` if the bytes are damaged, or come from a search with other graphs, known pairs or limits. Restore only bytes that you trust, since forged ones can give a false bound. |

An `Answer` has the mapping as `pairs`, the nodes and edges that are `left_only` and `right_only`, and an `upper_bound` on the size of any mapping that meets your options. `is_largest()` says whether the mapping has reached that bound.

It also lists the mapping's `pieces`, with or without limits. Each is given as its pairs, in order of their left nodes. The largest comes first, and pieces of one size go by their lowest left node.

## Speed
The problem is NP-hard, and times vary widely among graphs of one size. Finding a good mapping is usually much quicker than ruling out a better one, and the bound may stay loose until near the end. These times are for one core, and `bench/run.sh main` times samples of most of them.

| Graphs | Usual time |
|-|-|
| Related drug molecules of 20 to 120 atoms | Under 10 ms |
| A protein of 600 atoms and one of its stretches, with or without limits | Under 10 ms |
| A polymer and a renumbered copy, with or without limits | Under 10 ms |
| Diagrams of 100 nodes, each with its own key, that differ in 15 links | Under 0.1 s |
| Floor plans of 200 rooms that differ in 5 doors | Under 1 s |
| A plan of 100,000 rooms and a renumbered copy, which may lack one door | Under 1 s |
| A plan of 500,000 rooms and a copy that lacks one door | 5 s |
| A plan of 100,000 rooms and a wing of 60, connected | 0.2 s |
| That plan and a wing with one changed door, connected | Up to 2 s |
| A chain of 100,000 nodes and a copy in which one has a new key, connected | 0.3 s |
| Unrelated dense graphs of 20 nodes with one key | 0.2 s |

Limits on pieces often make a search quicker:

| Graphs | No limits | At most 2 pieces of at least 3 | At most 3 pieces | Pieces of at least 3 |
|-|-|-|-|-|
| Nine in ten of 276 pairs of drugs, of 20 to 40 atoms | Under 70 ms | Under 3 ms | Under 30 ms | Under 6 ms |
| The slowest of those pairs | 2.5 s | 0.2 s | 0.6 s | 0.2 s |
| Simvastatin and erythromycin | Over 10 s | 20 ms | 0.2 s | 0.1 s |
| A plan of 100,000 rooms, and a renumbered copy | Under 1 s | The same | The same | The same |

Taking an offer costs a little less than preparing the search: 0.13 s for the plan of 100,000 rooms. A grid of 100 by 100 and a renumbered copy take about 40 ms in all, if you offer the renumbering.

### Inputs that are slow
Some molecules are slow to compare, though they look easy:
- Large related drugs take seconds or more if they differ in many places.
- A stretch that isn't quite in its protein, such as one with a changed residue, takes over a second about one time in ten. Until then, the answer may miss much of what's shared. With no limits, a stretch that has a spare atom may take seconds if it has only a few residues, and far longer if it has dozens of rings.
- A protein and an unrelated small molecule are slow with no limits. Ubiquitin and glucose take 10 to 30 s.
- Limits can slow the search of large related molecules that have many symmetric groups, such as hydrogens, if they rule out the small pieces. Two taxanes of about 110 atoms take under 5 ms connected or with no limits, but up to 3 s with the limits in the table above. Two insulin chains of about 470 atoms take 1.5 s connected.

So are some diagrams and plans:
- If each node of a diagram has its own key, each link that differs about doubles the time. With 20 it takes seconds, and the bound stays loose until near the end.
- For plans of 200 rooms that differ in 5 doors, up to a quarter of connected searches take over 4 s.
- Plans of 100,000 rooms that differ in 5 doors aren't finished after 4 s. By then the search has 99,950 to 99,995 pairs, under a bound of 100,000.
- If you allow two or more pieces, and a large graph has more separate parts than that, the search may not finish. That's because a later piece can start in a smaller part.

So are some graphs that have few different keys:
- Unrelated dense graphs with one key take seconds once they have 25 nodes.
- Very many nodes that have one key and no links among them, as in a star, take quadratic time. That's about 5 s for 100,000 nodes. Restoring a save from partway through takes about as long as the run did, and can't be stopped.
- A long repeating chain takes quadratic time against a copy in which a node has taken a key that others have. That's minutes for 100,000 nodes. It may also be slow if two nodes have new keys, or if one has and the mapping needn't be connected.
- Separate rings with one key are slow if their sizes differ and there are no limits. Rings of 40 and 60 nodes take from 10 s to minutes against two of 50.
- A large grid or balanced tree with one key may not finish against a renumbered copy, since its nodes look the same for as far as the search looks.

### How it searches
The search is McSplit's branch and bound (engine/). It starts from a node that has only one possible partner, or else from the two nodes that look the same furthest out. That's a guess, so not every graph that lies in another is found quickly. It can go wrong if the graphs are repetitive, and one end of the smaller looks like an end of the larger. The search also skips interchangeable nodes, tries the most similar partner first, and doesn't try leaving out a node's only pair if that can't rule out any other. With limits, it finishes each piece before it starts the next, drops the nodes that no piece can use any more, and counts only as many separate groups of nodes toward the bound as it has pieces to spare.

## What's proved
In short, the upper bound is proved to be true until you restore a save, and every mapping is checked before you get it. That a search ends, and how long it takes, are only tested.

The proofs are checked for graphs with Int keys, and for `run` and `run_steps`. Other keys, and `run_until` with your own `should_stop`, use the same code but aren't proved separately. The proofs are about calls that return, so they don't say that a search ends, or that it never panics.

**These are proved until you restore a save,** since `restore` takes its word for what has been searched already:
- **No mapping that meets your options is larger than the upper bound,** however the search is paused and whatever it's offered. So if `is_largest()` is true, the mapping is a largest one. If you stop early, nothing is proved about how close the bound is.
- `run()` gives a largest mapping, or fails with `impossible`. So an offer never changes the size that it finds.
- Known pairs are called impossible only if no mapping within your limits has them all.
- A good offer is never refused.

**These are proved with or without saves:**
- `Search` refuses known pairs exactly when they aren't a valid mapping. In a valid mapping, no node has two partners, partners have equal keys, and any two mapped nodes have as many edges of each key and direction between them as their partners do.
- A refusal's `Conflict` names only pairs that you gave, and they have the fault that it says.
- `Search.with_limits` fails with `BadLimit` exactly when a limit is below 1, and names such a limit. Otherwise it treats known pairs as `Search` does.
- An offer is refused if it's inconsistent, lacks a known pair or breaks your limits. The failure is for the first of those that applies, and names the pairs that the table of calls says. A refused offer changes nothing.
- An offer that isn't refused becomes the best mapping. But if the search already has a larger one, it changes nothing.
- A run never fails unless your known pairs lie in too many pieces, or in one that's too small.
- The pieces that an answer lists are exactly those of its mapping, in both graphs, each once and in the order above.
- No run, offer or restore shrinks a search's best mapping, or raises its upper bound. A run or a restore replaces the mapping only with a larger one. A restore that fails changes nothing.
- What's left over is exactly the nodes that aren't mapped, and the edges that touch them, each once and in order.
- `Graph`, `Graph.undirected` and `Graph.directed` keep just the nodes and edges that you gave, and fail exactly when an edge names a missing node. The failure names such an edge.
- `keyed_by` keeps the number of nodes, and each edge's position, ends and direction.

**These are checked as the search runs,** where a failure would panic:
- Every mapping that you get is valid, has all your known pairs, and meets your limits on pieces in both graphs, so it's connected if you asked for that. The check is proved to pass exactly the good mappings.
- No mapping is larger than the bound that comes with it, even after a restore.

**These are only tested:**
- A search ends, and those checks never fail. The tests compare it with two plain models on graphs of up to 16 nodes, and with a search of the same graphs swapped and renumbered, up to 80 (30 with limits).
- After a restore, the bound is still true, a finished search has a largest mapping, `impossible` is right, and no good offer is refused.
- Searches with different offers take each other's saves, and keep the larger mapping.
- After any number of steps, a search that had offers has as large a mapping and as low a bound as one that had none.
- A search that's paused, or saved and restored into a new one, gives the same answers as an unbroken run.
- A save is refused if it's damaged, or comes from other graphs or options. Both rest on 64-bit hashes.
- A save still fits if the keys are renamed, or the known pairs are in another order.
- Existing saves still carry on, and the order of the search is the one that they rely on.
- Preparing, running and restoring take time in proportion to the graphs, for the easy searches in bench/growth.stet. An offer takes about as long as preparing, for those in bench/offers.stet.
- Stretches, polymers, diagrams, wings and chains like those in the first table of times take few steps. bench/wings.stet times a wing that has a door changed.
- The limits that the search works to are the `max_pieces` and `min_piece_size` that you gave. The proofs and the search read them through the same small function.
- `run_steps` and `run_until` stop when you ask.
- The keys that `keyed_by` gives, and the wording of failures.

### How the bound is proved
These files in engine/ each prove one step. The longer ones keep their lemmas in engine/proofs/.

| Files | What they prove |
|-|-|
| links, numbering, sides | Numbering the keys and grouping the nodes rules out no valid mapping. |
| colorings | If each piece of a mapping gets one color, the colors are as few and as large as the limits say that pieces are. |
| twins, candidates | Every mapping that meets the options is a *candidate*, and swapping two twins in a candidate gives another. |
| classes, matching | Two nodes share a class exactly when they could still pair up, the counts are exact, and undoing restores them. |
| stages | No candidate under a node of the tree has more than that node's pairs plus its classes' capacity, and counting the pieces as they're started rules out none. |
| islands, reach | No candidate has a node that's dropped as unreachable, or more pairs than fit on the islands that it has pieces for. |
| harmless | A candidate that lacks a pair which rules out no other is still a candidate with it, if there are no limits or the pair joins a piece. |
| choices | A choice's branches skip a candidate only if they've covered one as large. |
| walks | After every step, no candidate is larger than the upper bound. |
