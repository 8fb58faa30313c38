// How one machine's stop spreads along the line.
//
// Upstream, each machine runs until the spare room ahead of it has filled, so it never feels a stop
// that's shorter than that. Downstream, even the shortest stop leaves a gap in the flow. The
// bottles that are traveling only put off its arrival, and nothing but a table's reserve can fill
// it.
import ./bottle { Bottle }
import ./piece { Piece, StopSeconds }
import ./room { Room, capacity, is_kept_stocked }
import ./route { Route, never_fork }

pub type Direction = upstream | downstream

// A stop enters a route at its near end, and comes out at its far end.
fn Direction.near_end(self, route: Route) -> Piece {
  if self == :upstream { route.to } else { route.from }
}

pub fn Direction.far_end(self, route: Route) -> Piece {
  if self == :upstream { route.from } else { route.to }
}

// The route between this machine and its neighbor.
pub fn Direction.route_beside(self, machine_id: Int, routes: [Route]) -> Route? {
  routes.first_where(route => @near_end(route).id == machine_id)
}

// How many more bottles the far machine handles before a long stop reaches it.
fn Direction.delay(self, room: Room) -> Int {
  if self == :upstream { room.spare } else { room.supply }
}

// How many bottles' worth of a stop the far machine never feels.
pub fn Direction.cushion(self, room: Room) -> Int {
  if self == :upstream { room.spare } else { room.reserve }
}

// A machine that a stop can reach, by way of `route`. The `delay` and the `cushion` are in bottles,
// and are the totals of all the routes from the machine that stopped.
pub data Arrival { machine: Piece, route: Route, delay: Int, cushion: Int }

// Nothing is known about the machines beyond a `flagged` route.
pub data Spread { direction: Direction, arrivals: List<Arrival>, flagged: Route? = none }

// The claims spell out each direction for themselves. If they used Direction's methods, a slip in
// one of those would change the code and its claims alike.
spec fn leaves(route: Route, machine_id: Int, direction: Direction) -> Bool {
  match direction {
    :upstream => route.to.id == machine_id
    :downstream => route.from.id == machine_id
  }
}

spec fn neighbor_on(route: Route, direction: Direction) -> Piece {
  match direction {
    :upstream => route.from
    :downstream => route.to
  }
}

// Each arrival is one route on from the one before, and adds just what that route has.
spec fn Arrival.follows(
  self,
  previous: Arrival?,
  stopped_id: Int,
  direction: Direction,
  bottle: Bottle,
) -> Bool {
  :counted(room) = capacity(@route, bottle) else return false
  (delay, cushion) = (@delay - (previous?.delay else 0), @cushion - (previous?.cushion else 0))
  leaves(@route, previous?.machine.id else stopped_id, direction)
    and neighbor_on(@route, direction) == @machine
    and match direction {
      :upstream => delay == room.spare and cushion == room.spare
      :downstream => delay == room.supply and cushion == room.reserve
    }
}

pub fn spread_of(stopped_id: Int, direction: Direction, routes: [Route], bottle: Bottle) -> Spread {
  claim every i, arrival in result.arrivals {
    routes.has(arrival.route)
      and arrival.follows(result.arrivals.get(i - 1), stopped_id, direction, bottle)
  }

  claim result.direction == direction

  // No machine is reached twice, even on a ring.
  claim every arrival in result.arrivals { arrival.machine.id != stopped_id }
  claim if never_fork(routes) { result.arrivals.all_distinct(arrival => arrival.machine.id) }

  // No machine is left out. The list ends only at a route that has no count, at the end of the
  // line, or where a ring closes.
  spec last_id = result.arrivals.last()?.machine.id else stopped_id
  claim if result.flagged is some(route) {
    routes.has(route)
      and leaves(route, last_id, direction)
      and capacity(route, bottle) is not :counted(_)
  }

  claim if result.flagged is none and never_fork(routes) {
    every route in routes {
      if leaves(route, last_id, direction) { neighbor_on(route, direction).id == stopped_id }
    }
  }

  var arrivals = List<Arrival>()
  for _ in routes {
    invariant every i, arrival in arrivals {
      routes.has(arrival.route)
        and arrival.machine.id != stopped_id
        and arrival.follows(arrivals.get(i - 1), stopped_id, direction, bottle)
    }

    invariant if never_fork(routes) { arrivals.all_distinct(arrival => arrival.machine.id) }

    previous: read Arrival? = arrivals.last()
    route = direction.route_beside(previous?.machine.id else stopped_id, routes) else break
    machine = direction.far_end(route)

    // A line that's laid out as a ring leads back to the machine that stopped.
    if machine.id == stopped_id { break }
    :counted(room) = capacity(route, bottle)
      else return Spread { direction, arrivals, flagged: route }
    delay = (previous?.delay else 0) + direction.delay(room)
    cushion = (previous?.cushion else 0) + direction.cushion(room)
    arrivals.push(Arrival { machine, route, delay, cushion })
  }

  // If the loop ran out, it has taken every route, so there's none left to take.
  prove if never_fork(routes) and arrivals.size == routes.size {
    every route in routes {
      any arrival in arrivals { arrival.route == route }
    }
  } by {
    pigeonhole(arrivals, arrival => arrival.route, routes)
  }

  Spread { direction, arrivals }
}

// A time for which a machine stands still, in seconds from the start of the stop.
pub data Halt { start: Int, length: Int }

pub fn Halt.end(self) -> Int { @start + @length }

// Returns none if the machine keeps running right through the stop.
pub fn Arrival.halt(self, stop_seconds: Int, bottle: Bottle) -> Halt? {
  // The harm would be to promise too much: that a machine keeps running when it can't, that it
  // stops later than it does, or that it stands for less time.
  claim (result is none) == (stop_seconds * bottle.per_minute <= @cushion * 60)
  claim if result is some(halt) {
    halt.start * bottle.per_minute <= @delay * 60
      and (stop_seconds - halt.length) * bottle.per_minute <= @cushion * 60
  }

  // Nor is either figure out by a whole second the other way.
  claim if result is some(halt) {
    @delay * 60 < (halt.start + 1) * bottle.per_minute
      and @cushion * 60 < (stop_seconds - halt.length + 1) * bottle.per_minute
  }

  length = stop_seconds - bottle.seconds_for(@cushion)
  if length <= 0 { return none }
  Halt { start: bottle.seconds_for(@delay), length }
}

// What a stop means for the nearest machine in one direction. On a ring, a machine that has enough
// room on this side may still be halted from its other side, which only a Stoppage can tell.
pub type Outcome =
  | no_neighbor
  | flagged(neighbor: Text)
  | keeps_running(neighbor: Text, margin: Int)
  | stops(neighbor: Text, halt: Halt)
  | stops_the_other_way(neighbor: Text, halt: Halt)

// The verdict on a machine that has this `delay` and this `cushion`, in bottles.
spec fn Outcome.is_true_of(
  self,
  machine: Piece,
  delay: Int,
  cushion: Int,
  stop_seconds: Int,
  bottle: Bottle,
) -> Bool {
  match self {
    :no_neighbor | :flagged(_) | :stops_the_other_way(_, _) => false
    :keeps_running(neighbor, margin) =>
      neighbor == machine.name() and margin >= 0 and lasts(cushion, stop_seconds + margin, bottle)
    :stops(neighbor, halt) => neighbor == machine.name()
      and halt.length > 0
      and lasts(cushion, stop_seconds - halt.length, bottle)
      and lasts(delay, halt.start, bottle)
  }
}

// This many bottles last for this many seconds, and not for a whole second more.
spec fn lasts(bottles: Int, seconds: Int, bottle: Bottle) -> Bool {
  seconds * bottle.per_minute <= bottles * 60 < (seconds + 1) * bottle.per_minute
}

pub fn Spread.outcome(self, stop_seconds: Int, bottle: Bottle) -> Outcome {
  claim (result is :no_neighbor) == (@arrivals.is_empty() and @flagged is none)
  claim if @arrivals.is_empty() and @flagged is some(route) {
    result == :flagged(neighbor_on(route, @direction).name())
  }

  claim if @arrivals.first() is some(nearest) {
    result.is_true_of(nearest.machine, nearest.delay, nearest.cushion, stop_seconds, bottle)
  }

  nearest = @arrivals.first() else {
    route = @flagged else return :no_neighbor
    return :flagged(@direction.far_end(route).name())
  }

  neighbor = nearest.machine.name()
  if nearest.halt(stop_seconds, bottle) is some(halt) { return :stops(neighbor, halt) }
  :keeps_running(neighbor, bottle.seconds_for(nearest.cushion) - stop_seconds)
}

// From the routes to the verdict. If a route joins the machine that stops to another one, the
// verdict on that side is about that neighbor, and comes from that route's count.
pub proof fn a_verdict_comes_from_the_route_beside(
  routes: [Route],
  route: Route,
  stopped_id: Int,
  direction: Direction,
  seconds: StopSeconds,
  bottle: Bottle,
) {
  require never_fork(routes) and routes.has(route) and route.from.id != route.to.id
  require leaves(route, stopped_id, direction)
  claim if spread_of(stopped_id, direction, routes, bottle) returns spread
      and spread.outcome(seconds, bottle) returns verdict {
    match (capacity(route, bottle), direction) {
      (:counted(room), :upstream) =>
        verdict.is_true_of(route.from, room.spare, room.spare, seconds, bottle)
      (:counted(room), :downstream) =>
        verdict.is_true_of(route.to, room.supply, room.reserve, seconds, bottle)
      else => verdict == :flagged(neighbor_on(route, direction).name())
    }
  }
}

// The harm would be to count on traveling bottles downstream. However long the belts are, a
// neighbor that has no reserve stands for the whole length of the stop.
pub proof fn only_a_reserve_protects_downstream(
  routes: [Route],
  route: Route,
  seconds: StopSeconds,
  bottle: Bottle,
) {
  require never_fork(routes) and routes.has(route) and route.from.id != route.to.id
  require every piece in route.conveyors { not is_kept_stocked(piece) }
  claim if capacity(route, bottle) returns :counted(_)
      and spread_of(route.from.id, :downstream, routes, bottle) returns spread
      and spread.outcome(seconds, bottle) returns verdict {
    verdict is :stops(_, halt) and halt.length == seconds
  }

  // The verdict comes from this route's reserve, which is 0.
  a_verdict_comes_from_the_route_beside(routes, route, route.from.id, :downstream, seconds, bottle)
}
