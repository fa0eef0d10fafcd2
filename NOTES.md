# Notes

## Open questions about the spec
- **What is "biggest"?** We count nodes. Edges don't break ties.
- **May known pairs lie apart when the piece has to be connected?** We say yes, and the search has to join them up. Until it has, a run fails with `not_yet` and can be resumed. If no connected mapping holds them all, it fails with `impossible`. The other readings were to refuse such pairs at once, or to return several pieces.
- **Are the graphs directed, and may they have loops or parallel edges?** We allow all three. Two nodes are "linked alike" if they have as many edges of each key and direction. Connectedness ignores direction.

## Rules that must always hold
1. No node has two partners.
2. Partners are alike, and two mapped nodes are linked in one graph exactly when their partners are linked alike in the other.
3. My known pairs are all in the mapping, or else they're refused, and they're refused only if they're inconsistent.
4. If I ask for a connected piece, I never get several.
5. No mapping is larger than the upper bound, and a search that finishes has found a largest one.
6. Resuming never shrinks the best mapping or raises the upper bound.
7. What's left over is exactly what the mapping doesn't cover.
