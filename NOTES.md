# Notes

## Open questions about the spec
- **May a long repeating chain stay slow if the key that differs is one that other nodes have?** The ticket asks for a chain in which "one key differs", and its case uses a new key, which is quick wherever it is. With a key that's in use, no node is plainly cut off, so every shift of the chain has to be ruled out. We assume that this may stay slow, like the other near misses that README.md lists.

## Rules that must always hold
1. No node has two partners.
2. Partners are alike, and two mapped nodes are linked in one graph exactly when their partners are linked alike in the other.
3. My known pairs are all in the mapping, or else they're refused, and they're refused only if they're inconsistent. A refusal names only pairs that I gave.
4. No answer has too many pieces or a piece that's too small, however early I stop. If I ask for a connected mapping, I never get several pieces.
5. No mapping within my limits is larger than the upper bound, and a search that finishes has found a largest one. That still holds after I restore a save that isn't forged.
6. Resuming never shrinks the best mapping or raises the upper bound.
7. What's left over is exactly what the mapping doesn't cover.
8. The pieces that an answer lists are exactly those of its mapping, in both graphs.
9. Whatever I offer, every answer is a valid mapping that has my known pairs and meets my limits.
10. An offer never changes the size that a finished search finds.
11. A refused offer changes nothing.

## Other rules
- A mapping's size is its number of nodes. Edges don't break ties.
- Graphs may have arrows, loops and parallel edges. Two nodes are "linked alike" if they have as many edges of each key and direction.
- A piece is a group of mapped nodes that are joined through mapped nodes, and to no other mapped node. Direction is ignored.
- Pieces are listed largest first, and then by their lowest left node. Each has its pairs in order of their left nodes.
- A limit below 1 is refused before the known pairs are looked at, even in a connected search. If both limits are wrong, the failure names the number of pieces.
- Known pairs may lie in too many pieces, or in one that's too small. A run fails with `not_yet` until the search has joined or grown them, and with `impossible` if it can't.
- If several mappings are largest, and none of them was offered, the choice among them is arbitrary, but the same input always gives the same one, however the search is paused.
- A good offer that's smaller than the best mapping succeeds, and changes nothing.
- An offer that's as large as the best mapping replaces it, even in a finished search. Runs and restores replace the best mapping only with a larger one.
- An offer is refused for the first of these: a conflict among its pairs, a missing known pair (the one with the lowest left node is named), and the limits.
- A known or offered pair that's given twice counts once.
- A node's loops have to be like its partner's. An undirected edge is never like an arrow, or two opposite arrows.
- The empty mapping has no pieces, so it meets any limits.
- A limit of zero steps or fewer takes no step, and returns the answer so far.
- Once known pairs are found impossible, the upper bound is 0.
- Saved progress fits a search with the same known pairs and limits, and the same nodes and edges in the same order. "Connected" is the same limit as one piece at most, and a least size of 1 is the same as none. Keys may be renamed, if the same ones are alike. Offers have no bearing on it. A version that searches in another order refuses it.
- A save has the best mapping in it, even if that was offered. Restoring progress that a search has already passed changes nothing, except that the search takes the save's mapping if that's larger than its own.
- Saves come only from someone trusted. They're protected against damage, and not against forgery, which could give a false bound but not an invalid mapping, or a bound that's below its own mapping. A save that's further on but has less than the search's own runs have found is refused as damaged. So is one that would leave a mapping above either's bound. An offer that's larger than a forged save's false bound is refused, since the bound can't rise.
- The slow inputs that README.md lists may stay slow.
