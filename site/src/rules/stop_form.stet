// What the form of a typical stop saves, and what it refuses. The plan may change while the form is
// open, as in another tab.
import ./floor { Floor }
import ./piece { Stop }
import ./plan { Plan }
import ./shown_stop { ShownStop }

pub type StopRefusal = machine_gone | stop_changed

pub type StopForm {
  // This is none for a new stop.
  pub readonly original: ShownStop? = none,

  // The machine that the form names.
  pub machine_id: Int,

  // Why the last Save changed nothing.
  pub readonly refusal: StopRefusal? = none,

  // Whether the original's machine has left the floor, and the stops that it was last seen with.
  has_lost_machine: Bool = false,
  last_stops: List<Stop> = [],
}

pub fn StopForm.adding(machine_id: Int) -> StopForm { StopForm { machine_id } }

pub fn StopForm.changing(shown: ShownStop) -> StopForm {
  StopForm { original: shown, machine_id: shown.place.machine_id, last_stops: shown.stops }
}

// The form has to hear of each new floor, since a new machine may take the number of one that has
// gone. That one is only back, as by Undo, if its stops are too.
pub fn StopForm.follow(edit self, floor: Floor) {
  own_id = @original?.place.machine_id else return
  stops = floor.stops_of(own_id) else {
    @has_lost_machine = true
    return
  }

  if not @has_lost_machine {
    @last_stops = stops
  } else if stops == @last_stops {
    (@has_lost_machine, @machine_id, @refusal) = (false, own_id, none)
  }
}

// A stop only moves to another machine once the form has said that its own has gone.
pub fn StopForm.can_choose_machine(self) -> Bool { @original is none or @refusal == :machine_gone }

// Returns the plan with the stop in it, or else none, and `refusal` then says why.
pub fn StopForm.save(edit self, stop: Stop, plan: Plan) -> Plan? {
  @saved(stop, plan) catch refusal {
    @refusal = refusal
    none
  }
}

fn StopForm.saved(self, stop: Stop, plan: Plan) -> Plan {
  if @original is some(shown) and not @has_lost_machine {
    var stops = plan.floor.stops_of(shown.place.machine_id) else []
    index = shown.sure_index(stops) else fail StopRefusal.stop_changed
    stops[index] = stop
    return plan.with_stops(shown.place.machine_id, stops)
  }

  if not @can_choose_machine() { fail StopRefusal.machine_gone }
  stops = plan.floor.stops_of(@machine_id) else fail StopRefusal.machine_gone
  plan.with_stops(@machine_id, stops + [stop])
}
