# Notes

## Open questions about the spec
- **What is "biggest"?** We count nodes. Edges don't break ties.
- **May known pairs lie apart when the piece has to be connected?** We say yes, and the search has to join them up. Until it has, a run fails with `not_yet` and can be resumed. If no connected mapping holds them all, it fails with `impossible`. The other readings were to refuse such pairs at once, or to return several pieces.
- **Are the graphs directed, and may they have loops or parallel edges?** We allow all three. Two nodes are "linked alike" if they have as many edges of each key and direction. Connectedness ignores direction.
- **May a save come from someone who isn't trusted?** We assume not. Its checksum has no secret, so a forged save can make a search call the empty mapping largest. The alternatives are to sign saves with a key that the caller gives, or to restore only the mapping and search again for the bound.
- **Do the slow inputs in README.md's second table of times matter?** We assume not, since a run still stops on time with a true answer. Speeding them up would take more indexes or another order of search, and a new order makes every existing save unusable.

## Rules that must always hold
1. No node has two partners.
2. Partners are alike, and two mapped nodes are linked in one graph exactly when their partners are linked alike in the other.
3. My known pairs are all in the mapping, or else they're refused, and they're refused only if they're inconsistent. A refusal names only pairs that I gave.
4. If I ask for a connected piece, I never get several.
5. No mapping is larger than the upper bound, and a search that finishes has found a largest one. That still holds after I restore a save that isn't forged.
6. Resuming never shrinks the best mapping or raises the upper bound.
7. What's left over is exactly what the mapping doesn't cover.

## Other rules
- If several mappings are largest, the choice among them is arbitrary, but the same input always gives the same one, however the search is paused.
- A known pair that's given twice counts once.
- A node's loops have to be like its partner's. An undirected edge is never like an arrow, or two opposite arrows.
- The empty mapping counts as connected.
- A limit of zero steps or fewer takes no step, and returns the answer so far.
- Once known pairs are found impossible to join, the upper bound is 0.
- Saved progress fits a search with the same options, and the same nodes and edges in the same order. Keys may be renamed, if the same ones are alike. A version that searches in another order refuses it.
- Restoring progress that a search has already passed changes nothing.
- Saved bytes are protected against damage, and not against forgery, which could give a false bound but not an invalid mapping, or a bound that's below its own mapping. A save that's further on but contradicts what a search already knows is refused as damaged.
