# Reviews

## 2027-01-08, at 7d04f25
I found no wrong answer, lost mapping or panic. There are two bugs, both of speed, on inputs that README.md doesn't list as slow. In both, all edges are alike and undirected.

### Bugs
**1. Two versions of a small diagram don't finish, if every node has its own name and 10 to 15 links differ.**
- Input: the left graph is a chain of 100 nodes, in which node i has the key i. The right is the same, with 15 more edges: (6i, 6i + 2) for i from 0 to 14. Run `Search(left, right)` to the end.
- Right answer: 85 pairs as largest, within seconds. Each node has only one possible partner. Each new edge rules out one of its two ends, and no two of them share a node.
- What it did: it had 85 pairs under a bound of 100 when I stopped it, after 200 s and 2.3 billion steps. A chain of 200 with the 10 more edges (20i, 20i + 2) had 190 under 200 after 240 s. With only the 5 edges (40i, 40i + 2), it finishes in 0.4 s.

**2. A connected search of a large plan against one of its wings takes minutes, and seconds with the graphs swapped.**
- Input: the left graph is `floor_plan(edit rng, 100_000)` from bench/plans.stet, with `rng = random.new(1)`. The right has its first 60 rooms and the doors among them, then room 60 with the key 9, room 61 with the key 0, and the doors (59, 60) and (60, 61). Each graph is in one piece. Run it to the end with `connected: true`.
- Right answer: 60 pairs as largest, within seconds. Room 60 has no partner, and room 61 lies behind it. The same search gives that in 0.1 s if `min_piece_size: 2` is added, and in 2 s if the graphs are swapped.
- What it did: it gave that answer after 149 s.
- Another input: a chain of 100,000 nodes with the keys i modulo 4, against a copy in which node 99,998 has the key 9. Connected, it takes 68 s to finish with 99,998 pairs, and 63 s if it's offered them first. With `min_piece_size: 2` added, it takes 0.25 s.

### For the owner to decide
- **May `connected` be this slow on peptides?** README.md warns that limits can slow symmetric molecules, but its example is quick when connected. Oxytocin against vasopressin, as open chains with their hydrogens (136 and 141 atoms), takes 9 ms with no limits and 26 s connected. The B chains of human and pig insulin (474 and 470 atoms) take 0.14 s and 15 s.
- **Should a smaller offer succeed and do nothing?** It does, as the open question in NOTES.md says. A user who trims a mapping by hand and offers it back gets the untrimmed one, with no sign that the offer was passed over.
- **A forged save still gives a false answer,** such as the empty mapping as largest for two equal chains (tests/saving.tests). That's settled as long as saves come only from someone trusted.

### What I tried, with nothing wrong
- About 24,000 random problems of up to 8 nodes, from an importing project, against a brute-force model written for this review. They had text and tuple keys, empty graphs, arrows, loops, parallel edges, repeated known pairs, and limits up to the largest Int. In each, three searches took 40 runs, offers (good, bad, tied and repeated), restarts and each other's saves in random order. I checked every mapping, bound, piece and leftover, and why each offer was refused.
- Saving and restoring partway through 40 searches of 1,500 rooms, against unbroken runs.
- A plan of a million rooms and a renumbered copy: 3 to 4 s to prepare, 2 s to take an offer, 4 s to run without one, and 3 to 6 s to restore.
- Inputs built from a known answer, or with many ties: renumbered chains, rings against chains, fats, polymers, stars with an offer, known pairs far apart, and a least size as large as the graph.

## 2027-01-08, second review, at d370656
I looked where the review above didn't, and found no wrong answer, lost mapping or panic. There are two more bugs of speed. In both, one molecule lies whole in the other, yet a run of minutes gives a mapping that's far too small. README.md lists neither as slow. The code hasn't changed since that review, so its bugs are still open.

The molecules here have no hydrogens, and are read by `parse` in demo/molecules.stet.

### Bugs
**1. A protein isn't found to contain its own fragment, if the protein is the left graph.**
- Input: the left graph is ubiquitin (602 atoms), whose residues are `MQIFVKTLTGKTITLEVEPSDTIENVKAKIQDKEGIPPDQQRLIFAGKQLEDGRTLSDYNIQKESTLHLVLRLRGG`. The right is its stretch `PSDTIENVKAKIQDKEGIPP` (152 atoms). Run `Search(left, right)` to the end.
  - For their SMILES, join the residues, and add a last `O` to the left one only. G is `NCC(=O)`, P is `N1CCCC1C(=O)`, and any other is `NC(x)C(=O)`.
  - The side chain x is: A `C`, D `CC(=O)O`, E `CCC(=O)O`, F `Cc1ccccc1`, H `Cc1cncn1`, I `C(C)CC`, K `CCCCN`, L `CC(C)C`, M `CCSC`, N `CC(=O)N`, Q `CCC(=O)N`, R `CCCNC(=N)N`, S `CO`, T `C(C)O`, V `C(C)C`, Y `Cc1ccc(O)cc1`.
- Right answer: 152 pairs as largest, within seconds. The pairs (142 + i, i) map the whole fragment, and are taken as an offer. With the graphs swapped, it finds 152 in 1 ms, connected or not.
- What it did: it had 132 pairs under a bound of 152 when I stopped it, after 240 s and 1.6 billion steps. With `connected: true`, it had 125 after 240 s.
- Of 28 stretches of 20 residues, 3 were unfinished after a second, and none was with the graphs swapped. The other two are `DTIENVKAKIQDKEGIPPDQ` and `PPDQQRLIFAGKQLEDGRTL`.

**2. A connected search of a polymer and a renumbered copy stalls at about half of it.**
- Input: the right graph is a chain of 50 alanines (251 atoms), which is `"NC(C)C(=O)".repeat(50) + "O"`. The left is a copy in which atom i has the number 7i modulo 251, as `renumbered` in bench/plans.stet makes it. Run it to the end with `connected: true`.
- Right answer: 251 pairs as largest, within seconds, since they're the same molecule and it's in one piece. It finds those in 60 ms without `connected`, and in under 1 ms with the graphs swapped.
- What it did: it had 136 pairs under a bound of 251 when I stopped it, after 240 s.
- Of 20 random renumberings, 17 were unfinished after 2 s, with as few as 120 pairs. README.md's warnings are about limits that rule out scraps, and grids or balanced trees with one key. This has three keys, and leaves no scraps.

### For the owner to decide
- **May one missing door cost this much?** Take `floor_plan(edit rng, 500_000)` with `rng = random.new(1)`, and a copy without edge 700. The search has the largest mapping, of 499,999 pairs, within 5 s, but takes 99 s to finish. That's quadratic: 100,000 rooms take 3.5 s, and 200,000 take 13 s. README.md only gives a time for five changed doors.
- **Should README.md warn that small graphs can take seconds too?** Ubiquitin against glucose (`OCC1OC(O)C(O)C(O)C1O`, 12 atoms) takes 37 s with no limits. Two rings of 40 and 60 nodes with one key, against the same rings in the other order, take 9 s.

### What I tried, with nothing wrong
- 4,000 random problems large enough for the search to rank its classes, which takes over 1,000 nodes. Each was a small graph that hung from a chain of 1,010 known pairs, so that a brute-force model could check it. Three searches mixed runs, offers, restarts and each other's saves, with and without limits.
- 600 plans of up to 1,200 rooms, with limits and offers, saved and restored eight times each, against unbroken runs.
- 800 saves written by builds of four earlier versions (8044899, 2bd9b8d, df3a3ef and 4ba9bec). Each restores today and carries on to the same answer, and today's version writes the same bytes.
- Keys that are records, variants, optionals, decimals, durations, Bools and odd text. The least and greatest Int as keys, nodes and step counts. A copied search, and `stet release` of an importing project.
- One graph inside another, both ways round: exact wings of plans, half of a plan, a drug in a mixture of 24, and a protein in its dimer. Also renumbered copies of random trees, of 30,000 waters and of 10,000 separate flats, and up to three right known pairs added to a search.
- README.md's times for 100,000 rooms, on ten other plans. Restoring such a search after 20 s of running takes 0.4 s.
