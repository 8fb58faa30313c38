// Changes to the machines' typical stops.
import ../rules/arranging { with_pieces }
import ../rules/piece { Stop }
import ../rules/shown_stop { ShownStop }
import ./document

// Returns false if the machine has gone.
pub fn add(machine_id: Int, stop: Stop) -> Bool {
  change_stops(machine_id, stops => stops.push(stop))
}

// Returns false if the stop is no longer as it was shown.
pub fn update(shown: ShownStop, stop: Stop) -> Bool {
  place = shown.place_among(of_machine(shown.machine_id) else []) else return false
  change_stops(shown.machine_id, stops => stops[place] = stop)
}

pub fn remove(shown: ShownStop) {
  place = shown.place_among(of_machine(shown.machine_id) else []) else return
  _ = change_stops(shown.machine_id, stops => _ = stops.remove(place))
}

// Returns none if there's no such machine.
pub fn of_machine(machine_id: Int) -> List<Stop>? {
  document.plan.floor.machines().first_where(it => it.id == machine_id)?.stops()
}

fn change_stops(machine_id: Int, change: fn(edit List<Stop>)) -> Bool {
  var piece = document.plan.floor.piece(machine_id) else return false
  if edit piece.shape is :machine(machine) { change(edit machine.stops) } else { return false }
  document.rearrange(floor => with_pieces(floor, [piece]))
}
