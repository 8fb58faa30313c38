// One stop of one machine, and what it does to the rest of the line.
import ./bottle { Bottle }
import ./piece { Piece }
import ./route { Route }
import ./spread { Arrival, Direction, Halt, Outcome, Spread, spread_of }

// This file has the verdict on the neighbor on each side.
part stoppage/animation, stoppage/timeline

pub data Stoppage {
  machine: Piece,
  seconds: Int,
  bottle: Bottle,
  upstream: Spread,
  downstream: Spread,
}

pub fn Stoppage.new(machine: Piece, seconds: Int, routes: [Route], bottle: Bottle) -> Stoppage {
  claim result.machine == machine and result.seconds == seconds and result.bottle == bottle
  claim result.upstream == spread_of(machine.id, :upstream, routes, bottle)
  claim result.downstream == spread_of(machine.id, :downstream, routes, bottle)

  upstream = spread_of(machine.id, :upstream, routes, bottle)
  downstream = spread_of(machine.id, :downstream, routes, bottle)
  Stoppage { machine, seconds, bottle, upstream, downstream }
}

pub fn Stoppage.spread(self, direction: Direction) -> read Spread {
  if direction == :upstream { @upstream } else { @downstream }
}

// Whether the stop halts this machine from either side. On a ring it comes from both.
spec fn Stoppage.halts(self, machine_id: Int) -> Bool {
  (any it in @upstream.arrivals {
    it.machine.id == machine_id and it.halt(@seconds, @bottle) is not none
  })
    or any it in @downstream.arrivals {
      it.machine.id == machine_id and it.halt(@seconds, @bottle) is not none
    }
}

pub fn Stoppage.outcome(self, direction: Direction) -> Outcome {
  // The harm would be to say that a machine keeps running, when the stop halts it.
  claim if result is :keeps_running(_, _) {
    @spread(direction).arrivals.first() is some(nearest) and not @halts(nearest.machine.id)
  }

  // Otherwise the verdict is the one from that side.
  spec side = if direction == :upstream { @upstream } else { @downstream }
  claim if result is :stops_the_other_way(neighbor, halt) {
    side.arrivals.first() is some(nearest)
      and side.outcome(@seconds, @bottle) is :keeps_running(_, _)
      and neighbor == nearest.machine.name()
      and @halt_of(nearest.machine.id) == halt
  } else {
    result == side.outcome(@seconds, @bottle)
  }

  outcome = @spread(direction).outcome(@seconds, @bottle)
  if outcome is :keeps_running(neighbor, _)
      and @spread(direction).arrivals.first() is some(nearest)
      and @halt_of(nearest.machine.id) is some(halt) {
    return :stops_the_other_way(neighbor, halt)
  }

  outcome
}

fn Stoppage.halt_of(self, machine_id: Int) -> Halt? {
  claim (result is not none) == @halts(machine_id)
  claim if result is some(halt) {
    any it in @upstream.arrivals + @downstream.arrivals {
      it.machine.id == machine_id and it.halt(@seconds, @bottle) == halt
    }
  }

  for arrival in @upstream.arrivals + @downstream.arrivals {
    if arrival.machine.id == machine_id and arrival.halt(@seconds, @bottle) is some(halt) {
      return halt
    }
  }

  none
}
