// Puts records after those that they depend on, and finds the circles that prevent that.
import graph

pub data Ordering {
  order: List<Size>,          // the records, each after all it depends on outside its own circle
  positions: List<Size>,      // where each record is in `order`
  circles: List<List<Size>>,  // each group of records that all depend on each other
}

// Whether the ordering has each record once, and has each after all that it depends on unless it
// reports a circle.
pub spec fn Ordering.suits(self, dependencies: [List<Size>]) -> Bool {
  @order.size == dependencies.size
    and @positions.size == dependencies.size
    and (every position, record in @order { @positions.get(record) == position })
    and (every record, position in @positions { @order.get(position) == record })
    and if @circles.size == 0 {
      every record, others in dependencies {
        every other in others {
          other < @positions.size and @positions[other] < @positions[record]
        }
      }
    }
}

// The search for an order isn't proved, and a wrong one could lose a defect, or the link from a
// part to its assembly. So its answer is checked.
pub fn of(dependencies: [List<Size>]) -> Ordering {
  claim result.suits(dependencies)

  found = search(dependencies)
  if not found.is_valid_for(dependencies) { panic("the records were put in a wrong order") }
  found
}

fn Ordering.is_valid_for(self, dependencies: [List<Size>]) -> Bool {
  claim result == @suits(dependencies)

  if @order.size != dependencies.size or @positions.size != dependencies.size { return false }
  for position, record in @order {
    if @positions.get(record) != position { return false }
  }

  for record, position in @positions {
    if @order.get(position) != record { return false }
    is_after_all =
      dependencies[record].all(other => other < @positions.size and @positions[other] < position)
    if @circles.is_empty() and not is_after_all { return false }
  }

  true
}

fn search(dependencies: [List<Size>]) -> Ordering {
  network =
    graph.Graph.of(dependencies, (edges, others) => for other in others { edges.add(other) })
  groups = network.strongly_connected_components()
  order = groups.order.map(record => Size(record))

  var positions = List.filled(order.size, Size(0))
  for position, record in order { positions[record] = position }

  var circles = List<List<Size>>()
  for group in 0..groups.count {
    members = groups.members(group).map(record => Size(record))
    if network.is_on_cycle(groups, members[0]) { circles.push(members.sorted()) }
  }

  Ordering { order, positions, circles }
}

expect of([[1], [2], []]) == Ordering { order: [2, 1, 0], positions: [2, 1, 0], circles: [] }
expect of([[1], [0], [0], [3]]).circles == [[0, 1], [3]]

test "the check refuses an order that loses a record, or that hides a circle" {
  expect not Ordering { order: [0], positions: [0], circles: [] }.is_valid_for([[], []])
  expect not Ordering { order: [0, 0], positions: [0, 1], circles: [] }.is_valid_for([[], []])
  expect not Ordering { order: [0, 1], positions: [0, 1], circles: [] }.is_valid_for([[1], []])
  expect not Ordering { order: [0], positions: [0], circles: [] }.is_valid_for([[0]])
}

test "every graph of three records is put in order, and has a circle just if it has no order" {
  links = each(0..512)
  dependencies = List.filled_by(3, from => {
    [Size(0), 1, 2].filter(to => ((links >> (3 * from + to)) & 1) == 1)
  })

  // Three rounds place every record that doesn't depend on a circle.
  var is_placed = [false; 3]
  for _ in 0..3 {
    for record, others in dependencies { is_placed[record] = others.all(other => is_placed[other]) }
  }

  expect of(dependencies).circles.is_empty() == is_placed.all(each => each)
}
