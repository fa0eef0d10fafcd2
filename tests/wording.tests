// rules/mappings.tests has the wording of each Conflict.

import subgraph { BadLimit, BadOffer, DanglingEdge, Pair, Unjoined, Unusable }

expect "{DanglingEdge { edge: 3 }}" == "edge 3 names a node that isn't in the graph"
expect "{BadLimit.max_pieces}" == "max_pieces has to be at least 1"
expect "{BadLimit.min_piece_size}" == "min_piece_size has to be at least 1"

expect "{Unjoined.not_yet}"
  == "the search stopped before it found a mapping within the limits that has all of the known pairs"

expect "{Unjoined.impossible}" == "no mapping within the limits has all of the known pairs"
expect "{Unusable.damaged}" == "the saved search is damaged"

expect "{Unusable.other_search}"
  == "the search was saved with other graphs or options, or by another version"

expect "{BadOffer.lacks_known_pair(Pair(4, 5))}" == "the offer lacks the known pair (4, 5)"
expect "{BadOffer.outside_limits}" == "the offer has too many pieces, or a piece that's too small"

expect "{BadOffer.above_bound}"
  == "the offer is larger than the upper bound, so a restored save was false"
