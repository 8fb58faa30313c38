// Sorting the routes into lines. A line is a chain of machines joined by routes.
import ./piece { Piece }
import ./route { Route, never_fork }

// Each route starts at the machine where the one before it ends.
pub type Line { pub readonly routes: List<Route> }
  claim @routes.size > 0 and are_joined(@routes)

spec fn are_joined(routes: [Route]) -> Bool {
  every i in 1..routes.size { routes[i - 1].to.id == routes[i].from.id }
}

pub fn Line.is_ring(self) -> Bool { @routes[@routes.size - 1].to.id == @routes[0].from.id }

// The line is made of these routes, has none twice, and stops only where they do.
pub spec fn Line.is_whole(self, all: [Route]) -> Bool {
  (first, last) = (@routes[0].from.id, @routes[@routes.size - 1].to.id)
  (every route in @routes { all.has(route) })
    and never_fork(@routes)
    and (first == last or every route in all { route.to.id != first and route.from.id != last })
}

// No machine is on both.
spec fn are_apart(some_routes: [Route], others: [Route]) -> Bool {
  every a in some_routes {
    every b in others {
      a.from.id != b.from.id
        and a.from.id != b.to.id
        and a.to.id != b.from.id
        and a.to.id != b.to.id
    }
  }
}

// The first and last machines. A ring ends at the one that it starts from.
pub fn Line.ends(self) -> (Piece, Piece) { (@routes[0].from, @routes[@routes.size - 1].to) }

// Positions count from 0 in the direction of flow, and there's one more than there are routes.
pub fn Line.machine_at(self, position: Size) -> read Piece {
  require position <= @routes.size

  if position == 0 { @routes[0].from } else { @routes[position - 1].to }
}

pub fn Line.has(self, machine_id: Int) -> Bool {
  @routes.any(route => route.from.id == machine_id or route.to.id == machine_id)
}

pub fn lines_of(routes: [Route]) -> List<Line> {
  claim every route in routes {
    any line in result { line.routes.has(route) }
  }

  // The harm would be to figure part of a line by itself, and so leave out the others' stops.
  claim if never_fork(routes) {
    every line in result { line.is_whole(routes) }
  }

  claim if never_fork(routes) {
    every later, line in result {
      every earlier in 0..later { are_apart(result[earlier].routes, line.routes) }
    }
  }

  var lines = List<Line>(), unplaced: List<Route> = routes
  while not unplaced.is_empty() {
    invariant every route in unplaced { routes.has(route) }
    invariant every route in routes {
      unplaced.has(route) or any line in lines { line.routes.has(route) }
    }

    invariant if never_fork(routes) {
      never_fork(unplaced)
        and every line in lines { line.is_whole(routes) and are_apart(line.routes, unplaced) }
    }

    invariant if never_fork(routes) {
      every later, line in lines {
        every earlier in 0..later { are_apart(lines[earlier].routes, line.routes) }
      }
    }

    lines.push(take_line(edit unplaced))
  }

  lines
}

// Each of `all` is in one part or the other, and they have nothing else.
spec fn are_split(all: [Route], taken: [Route], left: [Route]) -> Bool {
  (every route in all { taken.has(route) or left.has(route) })
    and (every route in taken { all.has(route) })
    and (every route in left { all.has(route) })
    and if never_fork(all) {
      never_fork(taken) and never_fork(left) and every a in taken {
        every b in left { a.from.id != b.from.id and a.to.id != b.to.id }
      }
    }
}

// Takes out the first route, and all that are joined to it either way.
fn take_line(edit unplaced: List<Route>) -> Line {
  proved require not unplaced.is_empty()
  claim are_split(old unplaced, result.routes, unplaced)
  claim if never_fork(old unplaced) {
    result.is_whole(old unplaced) and are_apart(result.routes, unplaced)
  }

  var routes: List<Route> = [unplaced.remove(0)]
  while unplaced.find_where(it => it.from.id == routes[routes.size - 1].to.id) is some(position) {
    invariant routes.size > 0 and are_joined(routes) and are_split(old unplaced, routes, unplaced)

    routes.push(unplaced.remove(position))
  }

  while unplaced.find_where(it => it.to.id == routes[0].from.id) is some(position) {
    invariant routes.size > 0 and are_joined(routes) and are_split(old unplaced, routes, unplaced)
    invariant every route in unplaced { route.from.id != routes[routes.size - 1].to.id }

    routes.insert(0, unplaced.remove(position))
  }

  Line { routes }
}
