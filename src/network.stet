// A flow network, in which units travel along links that have room for them. A unit that has been
// sent can be moved to another route to make way for a later one, until its links are pinned.

// Each link is two arcs in a row. The second runs backward, and has room for the units that the
// first carries, since going that way moves one of them off the link.
data Arc { to: Int, room: Int }

// Nodes and links are known by the numbers that adding them returns.
pub type Network { arcs: List<Arc> = [], exits: List<List<Int>> = [] }

pub fn Network.new() -> Network { Network {} }

pub fn Network.add_node(edit self) -> Int {
  @exits.push([])
  @exits.size - 1
}

pub fn Network.add_link(edit self, from: Int, to: Int, room: Int = 1) -> ignorable Int {
  link = @arcs.size
  @arcs.extend([Arc { to, room }, Arc { to: from, room: 0 }])
  @exits[from].push(link)
  @exits[to].push(opposite(link))
  link
}

fn opposite(arc: Int) -> Int { arc ^ 1 }

// Sends one more unit. Returns false, and changes nothing, if it can't get through with the rest.
pub fn Network.send(edit self, from: Int, to: Int) -> Bool {
  var is_reached = List.filled(@exits.size, false)
  @push(from, to, edit is_reached)
}

// These links leave one node, which a unit is already leaving by one of them. This moves that unit
// to the first that it can take with all the others still getting through, keeps it there for good,
// and returns that link's position.
pub fn Network.pin_first(edit self, links: [Int]) -> Int {
  // A node that led nowhere for one link would lead nowhere for the next.
  var is_reached = List.filled(@exits.size, false)
  for position, link in links {
    back = opposite(link)

    // A route from a link's end to its start makes a circle with it, so nothing is gained or lost.
    if @arcs[back].room > 0 or @push(@arcs[link].to, @arcs[back].to, edit is_reached) {
      @arcs[link].room = 0
      @arcs[back].room = 0
      return position
    }
  }

  panic("one of the links carries the unit")
}

// A node that a search has reached, with the arc that it came by and the position of the stop
// before.
data Stop { node: Int, came_by: (Int, Int)? }

// Moves a unit along the shortest route that has room, if there's one that avoids the nodes that
// have been reached already.
fn Network.push(edit self, from: Int, to: Int, edit is_reached: List<Bool>) -> Bool {
  if is_reached[from] { return false }
  is_reached[from] = true
  var stops: List<Stop> = [Stop { node: from, came_by: none }], at = 0
  while at < stops.size and stops[at].node != to {
    for arc in @exits[stops[at].node] {
      Arc { to: node, room } = @arcs[arc]
      if room > 0 and not is_reached[node] {
        is_reached[node] = true
        stops.push(Stop { node, came_by: (arc, at) })
      }
    }

    at += 1
  }

  if at == stops.size { return false }
  while stops[at].came_by is some((arc, before)) {
    @arcs[arc].room -= 1
    @arcs[opposite(arc)].room += 1
    at = before
  }

  true
}
