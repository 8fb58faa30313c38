// Changes to the machines' typical stops.
import ../rules/arranging { with_pieces }
import ../rules/piece { Stop }
import ./document

// A stop that has gone meanwhile, as by an edit in another tab, is added again. Returns false if
// its machine has gone.
pub fn save(machine_id: Int, stop: Stop, replacing: Stop?) -> Bool {
  change_stops(machine_id, stops => {
    if stops.find_where(it => it == replacing) is some(index) {
      stops[index] = stop
    } else {
      stops.push(stop)
    }
  })
}

pub fn remove(machine_id: Int, stop: Stop) {
  _ = change_stops(machine_id, stops => if stops.find(stop) is some(index) { stops.remove(index) })
}

fn change_stops(machine_id: Int, change: fn(edit List<Stop>)) -> Bool {
  var piece = document.plan.floor.piece(machine_id) else return false
  if edit piece.shape is :machine(machine) { change(edit machine.stops) } else { return false }
  document.rearrange(floor => with_pieces(floor, [piece]))
}
