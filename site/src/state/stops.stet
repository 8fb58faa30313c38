// Changes to the machines' typical stops.
import ../rules/arranging { with_pieces }
import ../rules/piece { Stop }
import ../rules/shown_stop { ShownStop }
import ./document

// Returns false if the machine has gone.
pub fn add(machine_id: Int, stop: Stop) -> Bool {
  change_stops(machine_id, stops => stops.push(stop))
}

// Returns false if the stop is no longer as it was shown.
pub fn update(shown: ShownStop, stop: Stop) -> Bool {
  index =
    shown.sure_index(document.plan.floor.stops_of(shown.place.machine_id) else []) else return false
  change_stops(shown.place.machine_id, stops => stops[index] = stop)
}

pub fn remove(shown: ShownStop) {
  index = shown.sure_index(document.plan.floor.stops_of(shown.place.machine_id) else []) else return
  _ = change_stops(shown.place.machine_id, stops => _ = stops.remove(index))
}

fn change_stops(machine_id: Int, change: fn(edit List<Stop>)) -> Bool {
  var piece = document.plan.floor.piece(machine_id) else return false
  if edit piece.shape is :machine(machine) { change(edit machine.stops) } else { return false }
  document.rearrange(floor => with_pieces(floor, [piece]))
}
