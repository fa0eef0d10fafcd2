# Notes

## Rules that must always hold
They hold however early I stop a search, and whatever I offer it.

1. Every answer is a valid mapping. No node has two partners, partners are alike, and two mapped nodes are linked in one graph exactly when their partners are linked alike in the other.
2. My known pairs are all in the mapping, or else they're refused, and they're refused only if they're inconsistent. A refusal names only pairs that I gave.
3. No answer has too many pieces or a piece that's too small. If I ask for a connected mapping, I never get several pieces.
4. No mapping within my limits is larger than the upper bound, and a search that finishes has found a largest one, so no offer changes the size that it finds. That still holds after I restore a save that isn't forged.
5. Resuming never shrinks the best mapping or raises the upper bound.
6. What's left over is exactly what the mapping doesn't cover.
7. The pieces that an answer lists are exactly those of its mapping, in both graphs.
8. A refused offer changes nothing.

## Other rules
- A node's loops have to be like its partner's. An undirected edge is never like an arrow, or two opposite arrows.
- If several mappings are largest, and none of them was offered, the choice among them is arbitrary, and edges don't break the tie. But the same input always gives the same one, however the search is paused.
- A known or offered pair that's given twice counts once.
- A limit below 1 is refused even in a connected search. If both limits are wrong, the failure names the number of pieces.
- A run of zero steps or fewer takes no step, and returns the answer so far.
- Once known pairs are found impossible, the upper bound is 0.
- A save fits a search with the same known pairs and limits, and the same nodes and edges in the same order. The known pairs may be in any order, and keys may be renamed if the same ones are alike. "Connected" is the same limit as one piece at most, and a least size of 1 is the same as none. A version that searches in another order refuses the save.
- Restoring progress that a search has already passed changes nothing, except that the search takes the save's mapping if that's larger than its own.
- A forged save can't give an invalid mapping, or a bound that's below the mapping. A save that's further on but has less than the search's own runs have found is refused as damaged. So is one that would leave a mapping above its own bound or the search's. An offer that's larger than a forged save's false bound is refused, since the bound can't rise.
- The slow inputs that README.md lists may stay slow. That includes a long repeating chain in which a node has taken a key that others have.
