// What the page says of a suggested table: what a shift gains by it, and what other sizes lose. A
// press only gets the table if the offer is still the one that was shown.
import ./bottle { Bottle }
import ./floor { Floor }
import ./lines { lines_of }
import ./piece { HoldingTable }
import ./plan { ShiftMinutes }
import ./remedy { Remedy, remedy_for }
import ./room { capacity }
import ./route { Route, routes_on }
import ./shift { forecast_at }
import ./spread { Direction }
import ./stoppage { Stoppage }

// `gain` is none if the line has no figures.
pub data Offer { remedy: Remedy, gain: Int? }

pub fn offer_for(
  stoppage: Stoppage,
  direction: Direction,
  floor: Floor,
  minutes: ShiftMinutes,
) -> Offer? {
  nearest = try stoppage.spread(direction).arrivals.first()
  remedy = try remedy_for(nearest.route, direction, stoppage.seconds, stoppage.bottle, floor)
  Offer { remedy, gain: gain_from(remedy, stoppage.machine.id, floor, stoppage.bottle, minutes) }
}

// The table to put in for an offer that was shown, or none if it no longer stands. Its piece may
// have moved along with the line meanwhile, so the table is the one that's on offer now.
pub fn Offer.renewed(
  self,
  stoppage: Stoppage,
  direction: Direction,
  floor: Floor,
  minutes: ShiftMinutes,
) -> Remedy? {
  // The harm would be a table that nobody chose, or one that doesn't gain what it promised.
  claim if result is some(remedy) {
    (put_in, chosen) = (remedy.piece(), @remedy.piece())
    put_in.id == chosen.id
      and put_in.shape == chosen.shape
      and put_in.lane_width == chosen.lane_width
      and gain_from(remedy, stoppage.machine.id, floor, stoppage.bottle, minutes) == @gain
  }

  claim if result is some(remedy) {
    offer_for(stoppage, direction, floor, minutes)?.remedy == remedy
  }

  claim if offer_for(stoppage, direction, floor, minutes) == self { result == @remedy }

  current = try offer_for(stoppage, direction, floor, minutes)
  if current.terms() == @terms() { current.remedy } else { none }
}

fn Offer.terms(self) -> (Int, Int, HoldingTable, Int?) {
  (@remedy.original.id, @remedy.original.lane_width, @remedy.holding, @gain)
}

// How many more bottles a shift would make with the table, on the line that this machine is on.
// Returns none if that line has no figures.
pub fn gain_from(
  remedy: Remedy,
  machine_id: Int,
  floor: Floor,
  bottle: Bottle,
  minutes: ShiftMinutes,
) -> Int? {
  spec today = forecast_at(machine_id, lines_of(routes_on(floor)), bottle, minutes)
  claim (result is none) == (today is :no_figures(_))

  // The harm would be a table that's bought for a figure that the page then doesn't show.
  claim if result is some(gain) and remedy.put_on(floor) returns mended {
    today is :figured(before)
      and forecast_at(machine_id, lines_of(routes_on(mended)), bottle, minutes) is :figured(after)
      and after.output().bottles == before.output().bottles + gain
  }

  before = try bottles_made(machine_id, floor, bottle, minutes)
  mended = remedy.put_on(floor) catch _ {
    panic("a table has the ends of the piece that it replaces")
  }

  after = bottles_made(machine_id, mended, bottle, minutes) else panic("a table flags no route")
  after - before
}

fn bottles_made(machine_id: Int, floor: Floor, bottle: Bottle, minutes: ShiftMinutes) -> Int? {
  :figured(shift) =
    forecast_at(machine_id, lines_of(routes_on(floor)), bottle, minutes) else return none
  shift.output().bottles
}

// How long a neighbor rides out a stop with this size, before a table is put in and after.
pub data Setback { bottle: Bottle, direction: Direction, before: Int, after: Int }

// A table is sized for one bottle. Another packs in other rows, so a new share can leave it with
// less reserve, or with less spare room.
pub fn setbacks_from(remedy: Remedy, route: Route, bottles: [Bottle]) -> List<Setback> {
  spec mended = remedy.put_into(route)
  claim every setback in result {
    bottles.has(setback.bottle)
      and setback.after < setback.before
      and longest_stop(route, setback.direction, setback.bottle) == setback.before
      and longest_stop(mended, setback.direction, setback.bottle) == setback.after
  }

  // The harm would be a stop that a neighbor rides out today, and won't afterward, with no warning.
  claim every bottle in bottles {
    every direction: Direction {
      if longest_stop(route, direction, bottle) is some(before)
          and longest_stop(mended, direction, bottle) is some(after)
          and after < before {
        result.has(Setback { bottle, direction, before, after })
      }
    }
  }

  changed = remedy.put_into(route)
  var setbacks = List<Setback>()
  for bottle in bottles {
    for direction in [Direction.upstream, Direction.downstream] {
      before = longest_stop(route, direction, bottle) else continue
      after = longest_stop(changed, direction, bottle) else continue
      if after < before { setbacks.push(Setback { bottle, direction, before, after }) }
    }
  }

  setbacks
}

// The longest stop that the neighbor on this route never feels. A flagged route has none.
fn longest_stop(route: Route, direction: Direction, bottle: Bottle) -> Int? {
  claim match (capacity(route, bottle), direction) {
    (:counted(room), :upstream) => result == bottle.seconds_for(room.spare)
    (:counted(room), :downstream) => result == bottle.seconds_for(room.reserve)
    else => result is none
  }

  :counted(room) = capacity(route, bottle) else return none
  bottle.seconds_for(direction.cushion(room))
}
