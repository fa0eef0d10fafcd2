// Generates large graphs that share a core.

import random { Rng }
import subgraph { Graph, Pair }

// Rooms of a few kinds, each with a door or two to rooms nearby.
pub fn floor_plan(edit rng: Rng, size: Size, kinds: Int = 4) -> Graph<Int, Int> {
  var doors = Set<(Int, Int, Int)>()
  for room in 1..size {
    for _ in 0..=rng.below(2) { doors.add((room, room - 1 - rng.below(min(room, 12)), 0)) }
  }

  Graph.undirected(List.filled_by(size, _ => Int(rng.below(kinds))), doors.keys())
}

// Renumbers the rooms, and makes some of the doors lead somewhere else.
pub fn remodeled(edit rng: Rng, plan: Graph<Int, Int>, changes: Int) -> Graph<Int, Int> {
  var places = List.filled_by(plan.nodes.size, room => Int(room)), rooms = copy plan.nodes
  rng.shuffle(edit places)
  for room, kind in plan.nodes { rooms[places[room]] = kind }

  var doors = plan.edges.map(door => (places[door.from], places[door.to], door.key))
  rng.shuffle(edit doors)
  for edit door in doors[..changes] { door.1 = rng.below(rooms.size) }

  Graph.undirected(rooms, doors)
}

// The rooms at `start..end`, and the doors among them.
pub fn wing(plan: Graph<Int, Int>, start: Int, end: Int) -> Graph<Int, Int> {
  doors = plan.edges.filter(door => start <= door.from < end and start <= door.to < end)
  Graph.undirected(
    plan.nodes[start..end],
    doors.map(door => (door.from - start, door.to - start, door.key)),
  )
}

// Returns a copy in which each room's number is multiplied, modulo the size, and its mapping to the
// plan.
pub fn renumbered(plan: Graph<Int, Int>, factor: Size = 7) -> (Graph<Int, Int>, List<Pair>) {
  require factor.gcd(plan.nodes.size) == 1

  pairs = List.filled_by(plan.nodes.size, room => Pair(factor * room % plan.nodes.size, room))
  rooms = pairs.sorted_by(pair => pair.left).map(pair => plan.nodes[pair.right])
  doors = plan.edges.map(door => (pairs[door.from].left, pairs[door.to].left, door.key))
  (Graph.undirected(rooms, doors), pairs)
}
