// All that an engineer has entered.
import json { Json }
import ./arranging { with_pieces }
import ./bottle { Bottle }
import ./floor { Floor }
import ./piece { Stop }
import ./shown_stop { StopPlace }

pub const max_bottles = 12

pub type ShiftMinutes = Int where 60 <= it <= 720, "Use 60 to 720 minutes."

pub data Plan { floor: Floor, bottles: List<Bottle>, shift_minutes: ShiftMinutes = 480 }
  where 1 <= bottles.size <= max_bottles and have_own_names(bottles)

pub Plan is Json

fn have_own_names(bottles: [Bottle]) -> Bool {
  bottles.all(bottle => bottles.count(other => other.name == bottle.name) == 1)
}

pub type BottleRefusal = out_of_date | name_taken | too_many

// `replacing` is the size as its form showed it, or none for a new one.
pub fn Plan.with_bottle(self, bottle: Bottle, replacing: Bottle?) -> Plan {
  // The harm would be to undo a change that the form didn't show, or to add a size unasked.
  claim if succeeds and replacing is some(shown) {
    @bottles.find(shown) is some(place) and result.bottles == @bottles.with_item_at(place, bottle)
  }

  claim if succeeds and replacing is none { result.bottles == @bottles + [bottle] }
  claim if succeeds {
    result.floor == @floor and result.shift_minutes == @shift_minutes
  }

  var bottles = @bottles
  if replacing is some(shown) {
    index = bottles.find(shown) else fail BottleRefusal.out_of_date
    bottles[index] = bottle
  } else {
    bottles.push(bottle)
  }

  if not have_own_names(bottles) { fail BottleRefusal.name_taken }
  if bottles.size > max_bottles { fail BottleRefusal.too_many }
  Plan { ..self, bottles }
}

// Returns none if that would leave no size to count for.
pub fn Plan.without_bottle(self, name: Str) -> Plan? {
  bottles = @bottles.filter(it => it.name != name)
  if bottles.is_empty() { return none }
  Plan { ..self, bottles }
}

pub fn Plan.with_stops(self, machine_id: Int, stops: List<Stop>) -> Plan {
  var piece = @floor.machines().first_where(it => it.id == machine_id)
    else panic("the machine is on the floor")
  if edit piece.shape is :machine(machine) { machine.stops = stops }
  floor = with_pieces(@floor, [piece]) catch _ { panic("a machine's stops don't move its ends") }
  Plan { ..self, floor }
}

// Returns none if there's no stop at this place.
pub fn Plan.without_stop(self, place: StopPlace) -> Plan? {
  var stops = try @floor.stops_of(place.machine_id)
  if place.index >= stops.size { return none }
  _ = stops.remove(place.index)
  @with_stops(place.machine_id, stops)
}
