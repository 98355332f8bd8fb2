// People who each want one of some rooms. Returns the network, its last node, and each person's
// node and links.
fn rooms_for(sizes: [Int], wishes: [List<Int>]) -> (Network, Int, List<(Int, List<Int>)>) {
  var network = Network()
  end = network.add_node()
  rooms = sizes.map(_ => network.add_node())
  for i, size in sizes { network.add_link(rooms[i], end, size) }
  people = wishes.map(wished => {
    node = network.add_node()
    (node, wished.map(room => network.add_link(node, rooms[room])))
  })

  (network, end, people)
}

test "a unit is moved to make way for a later one, and never dropped for it" {
  (start, end, people) = rooms_for([1, 1, 1], [[0, 1], [1, 2], [0], [0, 1, 2]])
  var network = start
  expect people.map(it => network.send(it.0, end)) == [true, true, true, false]
  expect people[..3].map(it => network.pin_first(it.1)) == [1, 1, 0]
}

test "a link carries as many units as it has room for" {
  (start, end, people) = rooms_for([2], [[0], [], [0], [0]])
  var network = start
  expect people.map(it => network.send(it.0, end)) == [true, false, true, false]
}

test "whoever is pinned first gets their first link, and isn't moved again" {
  (start, end, people) = rooms_for([1, 1, 1], [[0, 1], [0, 1, 2]])
  var network = start
  for (node, _) in people { expect network.send(node, end) }
  (first, second) = each((0, 1), (1, 0))
  expect network.pin_first(people[first].1) == 0
  expect network.pin_first(people[second].1) == 1
}
