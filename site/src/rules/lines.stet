// Sorting the routes into lines. A line is a chain of machines joined by routes.
import ./piece { Piece }
import ./route { Route }

// Each route starts at the machine where the one before it ends.
pub type Line { pub readonly routes: List<Route> }
  claim @routes.size > 0 and are_joined(@routes)

spec fn are_joined(routes: [Route]) -> Bool {
  every i in 1..routes.size { routes[i - 1].to.id == routes[i].from.id }
}

pub fn Line.is_ring(self) -> Bool { @routes[@routes.size - 1].to.id == @routes[0].from.id }

// The first and last machines. A ring ends at the one that it starts from.
pub fn Line.ends(self) -> (Piece, Piece) { (@routes[0].from, @routes[@routes.size - 1].to) }

pub fn Line.has(self, machine_id: Int) -> Bool {
  @routes.any(route => route.from.id == machine_id or route.to.id == machine_id)
}

pub fn lines_of(routes: [Route]) -> List<Line> {
  var lines = List<Line>(), unplaced: List<Route> = routes
  while not unplaced.is_empty() { lines.push(take_line(edit unplaced)) }
  lines
}

// Takes out the first route, and all that are joined to it either way.
fn take_line(edit unplaced: List<Route>) -> Line {
  proved require not unplaced.is_empty()

  var routes: List<Route> = [unplaced.remove(0)]
  while unplaced.find_where(it => it.from.id == routes[routes.size - 1].to.id) is some(position) {
    routes.push(unplaced.remove(position))
  }

  while unplaced.find_where(it => it.to.id == routes[0].from.id) is some(position) {
    routes.insert(0, unplaced.remove(position))
  }

  Line { routes }
}
