# Reviews

## 2027-01-08, at 7d04f25
I found no wrong answer, lost mapping or panic. There are two bugs, both of speed, on inputs that README.md doesn't list as slow. In both, all edges are alike and undirected.

### Bugs
**1. Two versions of a small diagram don't finish, if every node has its own name and 10 to 15 links differ.**
- Input: the left graph is a chain of 100 nodes, in which node i has the key i. The right is the same, with 15 more edges: (6i, 6i + 2) for i from 0 to 14. Run `Search(left, right)` to the end.
- Right answer: 85 pairs as largest, within seconds. Each node has only one possible partner. Each new edge rules out one of its two ends, and no two of them share a node.
- What it did: it had 85 pairs under a bound of 100 when I stopped it, after 200 s and 2.3 billion steps. A chain of 200 with the 10 more edges (20i, 20i + 2) had 190 under 200 after 240 s. With only the 5 edges (40i, 40i + 2), it finishes in 0.4 s.

**2. A connected search of a large plan against one of its wings takes minutes, and seconds with the graphs swapped.**
- Input: the left graph is `floor_plan(edit rng, 100_000)` from bench/plans.stet, with `rng = random.new(1)`. The right has its first 60 rooms and the doors among them, then room 60 with the key 9, room 61 with the key 0, and the doors (59, 60) and (60, 61). Each graph is in one piece. Run it to the end with `connected: true`.
- Right answer: 60 pairs as largest, within seconds. Room 60 has no partner, and room 61 lies behind it. The same search gives that in 0.1 s if `min_piece_size: 2` is added, and in 2 s if the graphs are swapped.
- What it did: it gave that answer after 149 s.
- Another input: a chain of 100,000 nodes with the keys i modulo 4, against a copy in which node 99,998 has the key 9. Connected, it takes 68 s to finish with 99,998 pairs, and 63 s if it's offered them first. With `min_piece_size: 2` added, it takes 0.25 s.

### For the owner to decide
- **May `connected` be this slow on peptides?** README.md warns that limits can slow symmetric molecules, but its example is quick when connected. Oxytocin against vasopressin, as open chains with their hydrogens (136 and 141 atoms), takes 9 ms with no limits and 26 s connected. The B chains of human and pig insulin (474 and 470 atoms) take 0.14 s and 15 s.
- **Should a smaller offer succeed and do nothing?** It does, as the open question in NOTES.md says. A user who trims a mapping by hand and offers it back gets the untrimmed one, with no sign that the offer was passed over.
- **A forged save still gives a false answer,** such as the empty mapping as largest for two equal chains (tests/saving.tests). That's settled as long as saves come only from someone trusted.

### What I tried, with nothing wrong
- About 24,000 random problems of up to 8 nodes, from an importing project, against a brute-force model written for this review. They had text and tuple keys, empty graphs, arrows, loops, parallel edges, repeated known pairs, and limits up to the largest Int. In each, three searches took 40 runs, offers (good, bad, tied and repeated), restarts and each other's saves in random order. I checked every mapping, bound, piece and leftover, and why each offer was refused.
- Saving and restoring partway through 40 searches of 1,500 rooms, against unbroken runs.
- A plan of a million rooms and a renumbered copy: 3 to 4 s to prepare, 2 s to take an offer, 4 s to run without one, and 3 to 6 s to restore.
- Inputs built from a known answer, or with many ties: renumbered chains, rings against chains, fats, polymers, stars with an offer, known pairs far apart, and a least size as large as the graph.
