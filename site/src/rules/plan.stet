// All that an engineer has entered.
import json { Json }
import ./bottle { Bottle }
import ./floor { Floor }

pub const max_bottles = 12

pub data Plan { floor: Floor, bottles: List<Bottle> }
  where 1 <= bottles.size <= max_bottles and have_own_names(bottles)

pub Plan is Json

fn have_own_names(bottles: [Bottle]) -> Bool {
  bottles.all(bottle => bottles.count(other => other.name == bottle.name) == 1)
}
