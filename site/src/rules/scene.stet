// Where each bottle is at one moment of a stoppage. This is only for the picture, and no figure on
// the page comes from it.
import ./bottle { Bottle }
import ./room { Room, places_beside_lane, reserve_on }
import ./route { Route }
import ./spread { Halt }

// The bottles in the lane are given by their distance from the start of the route, in order.
// `stocks` has the number that wait beside the lane, for each of the route's conveyors.
pub data Scene { moving: List<F64>, queued: List<F64> = [], stocks: List<Int> }

pub fn running_normally(route: Route, bottle: Bottle, time: F64) -> Scene {
  Scene {
    moving: spaced(F64(route.lane_length()), pitch(bottle), time * speed(bottle)),
    stocks: route.conveyors.map(piece => Int(reserve_on(piece, bottle))),
  }
}

// The machine at the end of the route has a halt, and a queue grows back from it.
pub fn backing_up(route: Route, bottle: Bottle, room: Room, halt: Halt, time: F64) -> Scene {
  var scene = running_normally(route, bottle, time)
  if time <= F64(halt.start) { return scene }
  extra = (min(time, F64(halt.end())) - F64(halt.start)) * rate(bottle)
  is_full = extra >= F64(room.spare)
  queue = fill_from_end(
    edit scene.stocks,
    route,
    bottle,
    if is_full { F64(room.holds + 1) } else { extra },
  )

  (lane, length) = (F64(route.lane_length()), F64(bottle.length))
  count = whole(queue / length)
  tail = lane - F64(count) * length
  scene.moving.retain(distance => not is_full and distance < tail - length / 2.0)

  // Once the machine restarts, the queue moves off with its bottles still touching.
  crept = max(0.0, time - F64(halt.end())) * rate(bottle) * length
  packed = spaced(lane - tail, length, length / 2.0 + crept).map(distance => tail + distance)
  if crept > 0.0 { scene.moving += packed } else { scene.queued = packed }
  scene
}

// Finds places for `extra` bottles, and returns the length of their queue. A table fills when the
// queue reaches it.
fn fill_from_end(edit stocks: List<Int>, route: Route, bottle: Bottle, extra: F64) -> F64 {
  room_per_mm = 1.0 / F64(bottle.length) - 1.0 / pitch(bottle)
  var left = extra, queue = 0.0
  for index, piece in reverse route.conveyors {
    stocked = min(whole(left), places_beside_lane(piece, bottle) - stocks[index])
    stocks[index] += stocked
    left -= F64(stocked)

    length = F64(piece.lane_length())
    if left < length * room_per_mm { return queue + left / room_per_mm }
    left -= length * room_per_mm
    queue += length
  }

  queue
}

// The machine at the start of the route has a halt, and the gap that it leaves travels down the
// lane. Each table fills the front of that gap from its reserve.
pub fn running_dry(route: Route, bottle: Bottle, halt: Halt, time: F64) -> Scene {
  var scene = running_normally(route, bottle, time)

  // The gap is made of the bottles that would have left the machine between these two times.
  var gap_start = F64(halt.start)
  gap_end = F64(halt.end())

  var inlet = 0.0
  for index, piece in route.conveyors {
    outlet = inlet + F64(piece.lane_length())
    reserve = scene.stocks[index]
    missed = (min(departure(inlet, bottle, time), gap_end) - gap_start) * rate(bottle)
    scene.stocks[index] -= min(reserve, whole(missed))
    gap_start += F64(reserve) / rate(bottle)
    scene.moving.retain(distance => {
      not (inlet <= distance < outlet and gap_start < departure(distance, bottle, time) <= gap_end)
    })

    inlet = outlet
  }

  scene
}

// When the bottle that has traveled this far left its machine.
fn departure(distance: F64, bottle: Bottle, time: F64) -> F64 { time - distance / speed(bottle) }

// Evenly spaced bottles along a lane, after they've all moved on by `shift`.
fn spaced(lane: F64, spacing: F64, shift: F64) -> List<F64> {
  first = max(0.0, shift - (shift / spacing).floor() * spacing)
  List.filled_by(whole(((lane - first) / spacing).ceil()), index => first + F64(index) * spacing)
}

fn rate(bottle: Bottle) -> F64 { F64(bottle.per_minute) / 60.0 }
fn speed(bottle: Bottle) -> F64 { F64(bottle.belt_mm_per_minute()) / 60.0 }
fn pitch(bottle: Bottle) -> F64 { speed(bottle) / rate(bottle) }
fn whole(bottles: F64) -> Size { bottles.floor().to_int_clamped(0, 1_000_000_000) }
