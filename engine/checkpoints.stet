// A walk's position, as bytes that can outlive the program.

import bytes { Bytes }
import xxh { Xxh64, xxh64 }
import ../rules/limits { Limits, no_limits, one_piece }
import ../rules/mappings { Pair }
import ./sides { Group, Side, Sides }

// Raise this with any change to which branches a walk takes, or their order. An older path would
// lead somewhere else, and the resumed search would skip part of the tree.
const tree_version = 5

pub data Checkpoint is Bytes {
  fingerprint: u64,
  // How many branches each choice has taken, from the root down.
  path: List<Int>,
  record: List<Pair>,
  is_finished: Bool,
}

// Why saved progress can't be restored.
pub type Unusable = damaged | other_search

Unusable is Shown {
  fn text(self) -> Text {
    match self {
      :damaged => "the saved search is damaged"
      :other_search => "the search was saved with other graphs or options, or by another version"
    }
  }
}

// A hash of all that decides the shape of the tree.
pub fn fingerprint(graphs: Sides, limits: Limits) -> u64 {
  var numbers = [tree_version] + numbers_for(limits)
  for graph in graphs {
    numbers.push(graph.node_count)
    add_groups(edit numbers, graph, graph.by_kind)
    for node, groups in graph.by_link {
      numbers.push(Int(graph.is_pinned[node]))
      add_groups(edit numbers, graph, groups)
    }
  }

  var hash = Xxh64()
  for number in numbers { hash.add(u64(number).le_bytes()) }
  hash.digest()
}

// These numbers go into each save's fingerprint, so if they changed, every save would be refused.
fn numbers_for(limits: Limits) -> List<Int> {
  if limits == no_limits { return [0] }
  if limits == one_piece { return [1] }
  [2, limits.max_pieces, limits.min_piece_size]
}

fn add_groups(edit numbers: List<Int>, graph: Side, groups: [Group]) {
  numbers.push(groups.size)
  for group in groups {
    numbers.extend([group.label, group.end - group.start])
    numbers.extend(graph.nodes_in(group))
  }
}

// A damaged path could still be a possible one, and give a false bound, so it has a checksum.
pub fn Checkpoint.encode(self) -> List<u8> {
  body = bytes.encode(self)
  concat([xxh64(body).le_bytes(), body])
}

pub fn decode(saved: [u8]) -> Checkpoint fails Unusable {
  checksum = saved.le64(0) else fail :damaged
  body = saved[8..]
  if xxh64(body) != checksum { fail :damaged }
  bytes.try_decode<Checkpoint>(body) else fail :damaged
}
