// Finding the conveyors that lead from one machine to the next. Only these add capacity.
import ./floor { Floor }
import ./piece { Piece }
import ./pose { Pose }

pub data Route { from: Piece, conveyors: List<Piece>, to: Piece }

pub fn Route.lane_length(self) -> Int {
  // Each conveyor counts once, and the machines at the two ends don't count.
  claim result == @conveyors.sum(piece => center_line(piece))

  @conveyors.sum(piece => piece.lane_length())
}

// The length down the middle of a lane, in whole millimeters.
spec fn center_line(piece: Piece) -> Int {
  match piece.shape {
    :machine(machine) => machine.length
    :belt(belt) => belt.length
    :holding(holding) => holding.length
    :bend(bend) => 2 * 3_141_592 * bend.radius / 4_000_000
  }
}

// Where a bottle is once it has left `machine` and passed the first `count` conveyors.
spec fn place_after(machine: Piece, conveyors: [Piece], count: Int) -> Pose {
  if 0 < count <= conveyors.size { conveyors[count - 1].outlet() } else { machine.outlet() }
}

spec fn lead_away_from(machine: Piece, conveyors: [Piece], floor: Floor) -> Bool {
  every i, piece in conveyors {
    floor.pieces.has(piece)
      and not piece.is_machine()
      and piece.inlet == place_after(machine, conveyors, i)
  }
}

// The rule of the brief: conveyors on the floor, end to end in the direction of flow, all the way
// from one machine's outlet to a machine's inlet.
pub spec fn Route.is_connected(self, floor: Floor) -> Bool {
  floor.pieces.has(@from)
    and @from.is_machine()
    and floor.pieces.has(@to)
    and @to.is_machine()
    and lead_away_from(@from, @conveyors, floor)
    and @to.inlet == place_after(@from, @conveyors, @conveyors.size)
}

// Follows the flow out of a machine, for as long as one conveyor leads into another.
fn conveyors_after(floor: Floor, machine: Piece) -> List<Piece> {
  proved require floor.pieces.has(machine) and machine.is_machine()
  claim lead_away_from(machine, result, floor)

  claim every piece in floor.pieces {
    piece.is_machine() or piece.inlet != place_after(machine, result, result.size)
  }

  var conveyors = List<Piece>(), end = machine.outlet()
  var unvisited = floor.pieces.filter(piece => not piece.is_machine())
  while unvisited.find_where(piece => piece.inlet == end) is some(position) {
    invariant end == place_after(machine, conveyors, conveyors.size)
    invariant lead_away_from(machine, conveyors, floor)
    invariant every piece in unvisited { floor.pieces.has(piece) and not piece.is_machine() }
    invariant every piece in floor.pieces {
      piece.is_machine() or unvisited.has(piece) or conveyors.has(piece)
    }

    invariant every i, a in conveyors {
      every j, b in conveyors { i == j or a.id != b.id }
    }

    decreases unvisited.size

    next = unvisited.remove(position)
    end = next.outlet()
    conveyors.push(next)
  }

  conveyors
}

// Returns none if the conveyors stop short of a machine.
fn route_from(floor: Floor, machine: Piece) -> Route? {
  proved require floor.pieces.has(machine) and machine.is_machine()

  conveyors = conveyors_after(floor, machine)
  to = try floor.starting_at((conveyors.last() else machine).outlet())
  Route { from: machine, conveyors, to }
}

pub fn routes_on(floor: Floor) -> List<Route> {
  claim every route in result { route.is_connected(floor) }
  claim every piece in floor.pieces {
    if piece.is_machine() and route_from(floor, piece) is some(route) { result.has(route) }
  }

  // A route that was listed twice would have its conveyors ordered twice.
  claim every i, a in result {
    every j, b in result { i == j or a.from.id != b.from.id }
  }

  var routes = List<Route>()
  for at, piece in floor.pieces {
    invariant every route in routes { floor.pieces[..at].has(route.from) }

    if piece.is_machine() and route_from(floor, piece) is some(route) { routes.push(route) }
  }

  routes
}

// The conveyors that add capacity, and so get ordered.
pub fn conveyors_on(routes: [Route]) -> List<Piece> {
  claim every piece in result {
    any route in routes { route.conveyors.has(piece) }
  }

  claim every route in routes {
    every piece in route.conveyors { result.has(piece) }
  }

  // The harm would be to order one conveyor twice.
  claim if share_no_conveyor(routes) { result.all_distinct(piece => piece.id) }

  var conveyors = List<Piece>()
  for at, route in routes {
    invariant every piece in conveyors {
      any earlier in 0..at { routes[earlier].conveyors.has(piece) }
    }

    conveyors += route.conveyors
  }

  conveyors
}

spec fn share_no_conveyor(routes: [Route]) -> Bool {
  every m, first in routes {
    every n, second in routes {
      every i, a in first.conveyors {
        every j, b in second.conveyors { a.id != b.id or (m == n and i == j) }
      }
    }
  }
}

pub proof fn found_routes_share_no_conveyor(floor: Floor) {
  claim share_no_conveyor(routes_on(floor))

  prove every first in routes_on(floor) {
    every second in routes_on(floor) {
      every i, a in first.conveyors {
        every j, b in second.conveyors {
          if a.id == b.id { first.from == second.from and i == j }
        }
      }
    }
  } by {
    no_conveyor_is_shared(floor, first, i, second, j)
  }
}

// Each machine has at most one route out, and at most one route in.
pub spec fn never_fork(routes: [Route]) -> Bool {
  every i, a in routes {
    every j, b in routes { i == j or (a.from.id != b.from.id and a.to.id != b.to.id) }
  }
}

pub proof fn found_routes_never_fork(floor: Floor) {
  claim never_fork(routes_on(floor))

  prove every a in routes_on(floor) {
    every b in routes_on(floor) {
      if a.to.id == b.to.id { a.from == b.from }
    }
  } by {
    only_one_way_back(floor, a, a.conveyors.size, b, b.conveyors.size)
  }
}

proof fn only_one_way_back(floor: Floor, a: Route, i: Size, b: Route, j: Size) {
  require a.is_connected(floor) and b.is_connected(floor)
  require i <= a.conveyors.size and j <= b.conveyors.size
  require place_after(a.from, a.conveyors, i) == place_after(b.from, b.conveyors, j)
  claim a.from == b.from

  if i > 0 and j > 0 { only_one_way_back(floor, a, i - 1, b, j - 1) }
}

// No route is overlooked.
pub proof fn every_connected_route_is_found(floor: Floor, route: Route) {
  require route.is_connected(floor)
  claim routes_on(floor).has(route)

  found = conveyors_after(floor, route.from)
  shared = min(found.size, route.conveyors.size)
  only_one_way_on(floor, route.from, route.conveyors, found, shared)

  // If either list went further, a conveyor and a machine would share an inlet, or the walk would
  // have stopped with a conveyor still ahead of it.
  end = place_after(route.from, found, shared)
  prove if shared < found.size { found[shared].inlet == route.to.inlet }
  prove if shared < route.conveyors.size { route.conveyors[shared].inlet == end }
}

proof fn only_one_way_on(floor: Floor, machine: Piece, a: [Piece], b: [Piece], count: Size) {
  require lead_away_from(machine, a, floor) and lead_away_from(machine, b, floor)
  require count <= a.size and count <= b.size
  claim every i in 0..count { a[i] == b[i] }

  if count > 0 { only_one_way_on(floor, machine, a, b, count - 1) }
}

// A conveyor's room is never counted twice: it has one place, on the route of one machine.
pub proof fn no_conveyor_is_shared(floor: Floor, a: Route, i: Size, b: Route, j: Size) {
  require a.is_connected(floor) and b.is_connected(floor)
  require i < a.conveyors.size and j < b.conveyors.size and a.conveyors[i].id == b.conveyors[j].id
  claim a.from == b.from and i == j

  if i > 0 and j > 0 { no_conveyor_is_shared(floor, a, i - 1, b, j - 1) }
}

// The harm would be to count a length that isn't on the floor. A route with no bends is exactly as
// long as the gap between its machines.
pub proof fn a_straight_route_spans_its_gap(floor: Floor, route: Route) {
  require route.is_connected(floor)
  require every piece in route.conveyors { piece.shape is not :bend(_) }

  spec start = route.from.outlet()
  claim (route.to.inlet.x - start.x).abs() + (route.to.inlet.y - start.y).abs()
    == route.lane_length()

  straight_on(floor, route.from, route.conveyors, route.conveyors.size)
}

proof fn straight_on(floor: Floor, machine: Piece, conveyors: [Piece], count: Size) {
  require lead_away_from(machine, conveyors, floor) and count <= conveyors.size
  require every piece in conveyors { piece.shape is not :bend(_) }

  spec start = machine.outlet()
  spec end = place_after(machine, conveyors, count)
  spec length = conveyors[..count].sum(piece => piece.lane_length())
  claim end.heading == start.heading
  claim end.x == start.x + start.heading.dx * length
    and end.y == start.y + start.heading.dy * length

  if count > 0 { straight_on(floor, machine, conveyors, count - 1) }
}
