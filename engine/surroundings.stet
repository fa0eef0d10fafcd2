// Summarizes what lies around each node, so that the search can try the likeliest partner first. A
// depth-first search that starts badly may never get back to its first choices. This only affects
// the order of the search, so a collision of hashes can't make an answer wrong.

import splitmix { mix }
import ./numbering { Node }

pub const max_likeness = 8

// Item r is a hash of all that's within r + 1 links of a node, as in the Weisfeiler-Leman test.
pub type Surroundings = [u32; max_likeness]

pub fn survey(nodes: [Node]) -> List<Surroundings> {
  claim result.size == nodes.size

  var found = List.filled(nodes.size, [u32(0); max_likeness])
  var hashes = nodes.map(node => mix(u64(node.kind) + 1))
  for radius in 0..max_likeness {
    hashes = List.filled_by(nodes.size, at => widened(hashes[at], nodes[at], hashes))
    for at, hash in hashes { found[at][radius] = u32.wrap(hash) }
  }

  found
}

// A node's hash for one link further out. A sum is the same in any order of the neighbors.
pub fn widened(hash: u64, node: Node, hashes: [u64]) -> u64 {
  var sum = hash
  for link in node.links { sum = sum +% mix(hashes[link.to] +% u64(link.label)) }
  mix(sum)
}

// For how many links around them two nodes look the same.
pub fn likeness(a: Surroundings, b: Surroundings) -> Int {
  claim 0 <= result <= max_likeness

  var count = 0
  for radius in 0..max_likeness { count += Int(a[radius] == b[radius]) }
  count
}

// Two nodes seldom look the same for three links around by chance.
pub fn telling_hash(around: Surroundings) -> u32 { around[2] }

// Whether each node has one in the other graph that looks the same for that far.
pub fn recurring(own: [Surroundings], other: [Surroundings]) -> List<Bool> {
  seen = Set.of(other.map(telling_hash))
  own.map(around => seen.has(telling_hash(around)))
}
