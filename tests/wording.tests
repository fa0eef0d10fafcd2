// rules/mappings.tests has the wording of each Conflict.

import subgraph { DanglingEdge, Unjoined, Unusable }

expect "{DanglingEdge { edge: 3 }}" == "edge 3 names a node that isn't in the graph"
expect "{Unjoined.not_yet}" == "the search stopped before it had joined up the known pairs"
expect "{Unjoined.impossible}" == "no connected mapping has all of the known pairs"
expect "{Unusable.damaged}" == "the saved search is damaged"

expect "{Unusable.other_search}"
  == "the search was saved with other graphs or options, or by another version"
