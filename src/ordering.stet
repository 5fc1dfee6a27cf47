// Puts records after those that they depend on, and finds the circles that prevent that.
import graph

pub data Ordering {
  order: List<Size>,          // the records, each after all it depends on outside its own circle
  positions: List<Size>,      // where each record is in `order`
  circles: List<List<Size>>,  // each group of records that all depend on each other
}

pub fn of(dependencies: [List<Size>]) -> Ordering {
  network =
    graph.Graph.of(dependencies, (edges, others) => for other in others { edges.add(other) })
  groups = network.strongly_connected_components()
  order = groups.order.map(record => Size(record))

  var positions = List.filled(order.size, Size(0))
  for position, record in order { positions[record] = position }

  var circles = List<List<Size>>()
  for group in 0..groups.count {
    members = groups.members(group).map(record => Size(record))
    if network.is_on_cycle(groups, members[0]) { circles.push(members.sorted()) }
  }

  Ordering { order, positions, circles }
}

expect of([[1], [2], []]) == Ordering { order: [2, 1, 0], positions: [2, 1, 0], circles: [] }
expect of([[1], [0], [0], [3]]).circles == [[0, 1], [3]]
