// One stop of one machine, and what it does to the rest of the line.
import ./bottle { Bottle }
import ./floor { Floor }
import ./piece { Piece }
import ./room { capacity }
import ./route { Route, found_routes_never_fork, routes_on }
import ./scene { Scene, backing_up, running_dry, running_normally }
import ./spread { Arrival, Direction, Halt, Outcome, Spread, spread_of }

pub table Status | label: Str {
  running        | "Running"
  stopped        | "Stopped"
  blocked        | "Backed up"
  starved        | "No bottles"
}

pub data Stoppage {
  machine: Piece,
  seconds: Int,
  bottle: Bottle,
  upstream: Spread,
  downstream: Spread,
}

pub fn Stoppage.new(machine: Piece, seconds: Int, routes: [Route], bottle: Bottle) -> Stoppage {
  claim result.machine == machine and result.seconds == seconds and result.bottle == bottle
  claim result.upstream == spread_of(machine.id, :upstream, routes, bottle)
  claim result.downstream == spread_of(machine.id, :downstream, routes, bottle)

  upstream = spread_of(machine.id, :upstream, routes, bottle)
  downstream = spread_of(machine.id, :downstream, routes, bottle)
  Stoppage { machine, seconds, bottle, upstream, downstream }
}

pub fn Stoppage.spread(self, direction: Direction) -> read Spread {
  if direction == :upstream { @upstream } else { @downstream }
}

// Whether the stop halts this machine from either side. On a ring it comes from both.
spec fn Stoppage.halts(self, machine_id: Int) -> Bool {
  (any it in @upstream.arrivals {
    it.machine.id == machine_id and it.halt(@seconds, @bottle) is not none
  })
    or any it in @downstream.arrivals {
      it.machine.id == machine_id and it.halt(@seconds, @bottle) is not none
    }
}

pub fn Stoppage.outcome(self, direction: Direction) -> Outcome {
  // The harm would be to say that a machine keeps running, when the stop halts it.
  claim if result is :keeps_running(_, _) {
    @spread(direction).arrivals.first() is some(nearest) and not @halts(nearest.machine.id)
  }

  // Otherwise the verdict is the one from that side.
  spec side = if direction == :upstream { @upstream } else { @downstream }
  claim if result is :stops_the_other_way(neighbor, halt) {
    side.arrivals.first() is some(nearest)
      and side.outcome(@seconds, @bottle) is :keeps_running(_, _)
      and neighbor == nearest.machine.name()
      and @halt_of(nearest.machine.id) == halt
  } else {
    result == side.outcome(@seconds, @bottle)
  }

  outcome = @spread(direction).outcome(@seconds, @bottle)
  if outcome is :keeps_running(neighbor, _)
      and @spread(direction).arrivals.first() is some(nearest)
      and @halt_of(nearest.machine.id) is some(halt) {
    return :stops_the_other_way(neighbor, halt)
  }

  outcome
}

fn Stoppage.halt_of(self, machine_id: Int) -> Halt? {
  claim (result is not none) == @halts(machine_id)
  claim if result is some(halt) {
    any it in @upstream.arrivals + @downstream.arrivals {
      it.machine.id == machine_id and it.halt(@seconds, @bottle) == halt
    }
  }

  for arrival in @upstream.arrivals + @downstream.arrivals {
    if arrival.machine.id == machine_id and arrival.halt(@seconds, @bottle) is some(halt) {
      return halt
    }
  }

  none
}

// A machine has this `status` during its halt, and is running at all other times.
pub data Effect { machine_id: Int, name: Text, status: Status, halt: Halt? }

spec fn Effect.is_for(self, machine: Piece, status: Status, halt: Halt?) -> Bool {
  @machine_id == machine.id and @name == machine.name() and @status == status and @halt == halt
}

// The machines that are joined to the one that stops, in the direction of flow.
pub fn Stoppage.effects(self) -> List<Effect> {
  // The harm would be a row that says "Keeps running" of a machine that the stop halts.
  claim every effect in result { effect.halt is not none or not @halts(effect.machine_id) }

  // Those are the only rows that are left out, and a line that has none keeps its order.
  spec all = @effects_each_way()
  claim every effect in result { all.has(effect) }
  claim every effect in all {
    result.has(effect) or (effect.halt is none and @halts(effect.machine_id))
  }

  claim if every effect in all { effect.halt is not none or not @halts(effect.machine_id) } {
    result == all
  }

  @effects_each_way().filter(it => it.halt is not none or @halt_of(it.machine_id) is none)
}

// On a ring, this has each other machine twice.
fn Stoppage.effects_each_way(self) -> List<Effect> {
  spec middle = @upstream.arrivals.size
  claim result.size == middle + 1 + @downstream.arrivals.size
  claim result[middle].is_for(@machine, :stopped, Halt { start: 0, length: @seconds })
  claim every i, arrival in @upstream.arrivals {
    result[middle - 1 - i].is_for(arrival.machine, :blocked, arrival.halt(@seconds, @bottle))
  }

  claim every i, arrival in @downstream.arrivals {
    result[middle + 1 + i].is_for(arrival.machine, :starved, arrival.halt(@seconds, @bottle))
  }

  own = Effect {
    machine_id: @machine.id,
    name: @machine.name(),
    status: :stopped,
    halt: Halt { start: 0, length: @seconds },
  }

  before = @upstream.arrivals.reversed().map(arrival => @effect_of(arrival, :blocked))
  after = @downstream.arrivals.map(arrival => @effect_of(arrival, :starved))
  before + [own] + after
}

fn Stoppage.effect_of(self, arrival: Arrival, status: Status) -> Effect {
  halt = arrival.halt(@seconds, @bottle)
  Effect { machine_id: arrival.machine.id, name: arrival.machine.name(), status, halt }
}

// The second at which every machine is running again.
pub fn Stoppage.end(self) -> Int {
  @effects().filter_map(effect => effect.halt?.end()).max() else @seconds
}

// The machines that are standing still, by their ids. At 0 s the line is still running as usual.
pub fn Stoppage.halted_at(self, time: F64) -> Map<Int, Status> {
  halted = @effects()
    .filter(effect => effect.halt is some(halt) and F64(halt.start) < time <= F64(halt.end()))
  Map.of(halted, effect => (effect.machine_id, effect.status))
}

// Returns none for a flagged route, which has no bottles on it.
pub fn Stoppage.scene_on(self, route: Route, time: F64) -> Scene? {
  :counted(room) = capacity(route, @bottle) else return none
  if @halt_entering(route, :upstream) is some(halt) {
    return backing_up(route, @bottle, room, halt, time)
  }

  if @halt_entering(route, :downstream) is some(halt) {
    return running_dry(route, @bottle, halt, time)
  }

  running_normally(route, @bottle, time)
}

// The halt of the machine from which the stop spreads along this route.
fn Stoppage.halt_entering(self, route: Route, direction: Direction) -> Halt? {
  arrivals = @spread(direction).arrivals
  index = try arrivals.find_where(arrival => arrival.route.from.id == route.from.id)
  if index == 0 { return Halt { start: 0, length: @seconds } }
  arrivals[index - 1].halt(@seconds, @bottle)
}

// The harm would be to show one machine in two states at once.
pub proof fn the_timeline_lists_no_machine_twice(
  floor: Floor,
  machine: Piece,
  seconds: Int,
  bottle: Bottle,
) {
  claim if Stoppage(machine, seconds, routes_on(floor), bottle) returns stoppage
      and stoppage.effects() returns rows {
    rows.all_distinct(row => row.machine_id)
  }

  found_routes_never_fork(floor)
}
