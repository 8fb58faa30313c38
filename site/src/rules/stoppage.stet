// One stop of one machine, and what it does to the rest of the line.
import ./bottle { Bottle }
import ./piece { Piece }
import ./route { Route }
import ./spread { Arrival, Direction, Halt, Outcome, Spread, spread_of }

pub table Status | label: Str {
  running        | "Running"
  stopped        | "Stopped"
  blocked        | "Backed up"
  starved        | "No bottles"
}

pub data Stoppage {
  machine: Piece,
  seconds: Int,
  bottle: Bottle,
  upstream: Spread,
  downstream: Spread,
}

pub fn Stoppage.new(machine: Piece, seconds: Int, routes: [Route], bottle: Bottle) -> Stoppage {
  upstream = spread_of(machine.id, :upstream, routes, bottle)
  downstream = spread_of(machine.id, :downstream, routes, bottle)
  Stoppage { machine, seconds, bottle, upstream, downstream }
}

pub fn Stoppage.spread(self, direction: Direction) -> read Spread {
  if direction == :upstream { @upstream } else { @downstream }
}

pub fn Stoppage.outcome(self, direction: Direction) -> Outcome {
  @spread(direction).outcome(@seconds, @bottle)
}

// A machine has this `status` during its halt, and is running at all other times.
pub data Effect { machine_id: Int, name: Text, status: Status, halt: Halt? }

// The machines that are joined to the one that stops, in the direction of flow.
pub fn Stoppage.effects(self) -> List<Effect> {
  own = Effect {
    machine_id: @machine.id,
    name: @machine.name(),
    status: :stopped,
    halt: Halt { start: 0, length: @seconds },
  }

  before = @upstream.arrivals.reversed().map(arrival => @effect_of(arrival, :blocked))
  after = @downstream.arrivals.map(arrival => @effect_of(arrival, :starved))
  before + [own] + after
}

fn Stoppage.effect_of(self, arrival: Arrival, status: Status) -> Effect {
  halt = arrival.halt(@seconds, @bottle)
  Effect { machine_id: arrival.machine.id, name: arrival.machine.name(), status, halt }
}

// The second at which every machine is running again.
pub fn Stoppage.end(self) -> Int {
  @effects().filter_map(effect => effect.halt?.end()).max() else @seconds
}
