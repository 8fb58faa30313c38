// Counting the room on a route, in whole bottles. A part of a bottle is never counted as room, or
// as a supply, so the page doesn't promise a bottle that the line doesn't have.
import ./bottle { Bottle }
import ./passage { is_too_narrow, jams_in }
import ./piece { Piece }
import ./route { Route }

// Each place that a route `holds` is taken by a traveling bottle, taken by a table's reserve, or
// spare. `supply` is how many bottles still arrive once no more are coming in.
pub data Room { holds: Int, traveling: Int, reserve: Int, spare: Int, supply: Int }

pub type Capacity = counted(Room) | too_wide(narrow_pieces: List<Piece>) | belts_too_slow

pub fn capacity(route: Route, bottle: Bottle) -> Capacity {
  // A bottle is flagged exactly when it's too wide for some piece, and each such piece is named.
  spec is_too_wide = jams_in(route.from, bottle)
    or jams_in(route.to, bottle)
    or any piece in route.conveyors { jams_in(piece, bottle) }
  claim (result is :too_wide(_)) == is_too_wide
  claim if result is :too_wide(named) {
    every piece in route.conveyors { named.has(piece) == jams_in(piece, bottle) }
  }

  claim if result is :too_wide(named) {
    named.has(route.from) == jams_in(route.from, bottle)
      and named.has(route.to) == jams_in(route.to, bottle)
  }

  // The harm would be a flag that names nothing to widen, or that names a piece of another route.
  claim if result is :too_wide(named) {
    not named.is_empty() and every piece in named {
      piece == route.from or piece == route.to or route.conveyors.has(piece)
    }
  }

  claim (result is :counted(_)) == (not is_too_wide and belts_keep_up(bottle))
  claim if result is :counted(room) { room == count_room(route, bottle) }

  // Beside the lane, each conveyor adds its own places, whatever the others are.
  claim if result is :counted(room) {
    room.reserve == route.conveyors.sum(piece => reserve_on(piece, bottle))
      and room.spare + room.reserve
        == spare_in_lane(route.lane_length(), bottle)
          + route.conveyors.sum(piece => places_beside_lane(piece, bottle))
  }

  // Another harm would be to rely on bottles that nobody keeps.
  claim if result is :counted(room) and room.reserve != 0 {
    any piece in route.conveyors { is_kept_stocked(piece) }
  }

  // A ring can have the same machine at both ends.
  var pieces = [route.from] + route.conveyors
  if route.to != route.from { pieces.push(route.to) }
  narrow_pieces = pieces.filter(piece => is_too_narrow(piece, bottle))
  if not narrow_pieces.is_empty() { return :too_wide(narrow_pieces) }
  if bottle.belt_speed < bottle.slowest_belt_speed() { return :belts_too_slow }
  :counted(count_room(route, bottle))
}

spec fn belts_keep_up(bottle: Bottle) -> Bool {
  bottle.per_minute * bottle.length <= bottle.belt_speed * 1000
}

spec fn spare_in_lane(length: Int, bottle: Bottle) -> Int {
  max(0, length / bottle.length - (length * bottle.per_minute).ceil_div(bottle.belt_speed * 1000))
}

pub spec fn is_kept_stocked(piece: Piece) -> Bool {
  piece.shape is :holding(holding) and holding.reserve > 0
}

// The lane is counted as one length, since a bottle can stand across a joint.
fn count_room(route: Route, bottle: Bottle) -> Room {
  proved require belts_keep_up(bottle)
  claim result.spare == result.holds - result.traveling - result.reserve
  claim result.spare >= 0 and 0 <= result.supply <= result.traveling + result.reserve
  claim result.holds
    == route.lane_length() / bottle.length
      + route.conveyors.sum(piece => places_beside_lane(piece, bottle))
  claim result.traveling == lane_room(route.lane_length(), bottle).traveling
  claim result.reserve == route.conveyors.sum(piece => reserve_on(piece, bottle))

  // The reserve still arrives, and so does each whole bottle that was on its way.
  claim result.supply
    == result.reserve + route.lane_length() * bottle.per_minute / (bottle.belt_speed * 1000)

  lane = lane_room(route.lane_length(), bottle)
  beside = route.conveyors.sum(piece => places_beside_lane(piece, bottle))
  reserve = route.conveyors.sum(piece => reserve_on(piece, bottle))
  Room {
    holds: lane.holds + beside,
    traveling: lane.traveling,
    reserve,
    spare: lane.spare + beside - reserve,
    supply: lane.supply + reserve,
  }
}

fn lane_room(length: Size, bottle: Bottle) -> Room {
  proved require belts_keep_up(bottle)
  spec speed = bottle.belt_speed * 1000
  claim result.holds * bottle.length <= length < (result.holds + 1) * bottle.length
  claim result.spare == result.holds - result.traveling and result.spare >= 0
  claim result.spare == spare_in_lane(length, bottle)
  claim 0 <= result.supply <= result.traveling
  claim (result.traveling - 1) * speed < length * bottle.per_minute
  claim length * bottle.per_minute <= result.traveling * speed or result.spare == 0
  claim result.supply * speed <= length * bottle.per_minute < (result.supply + 1) * speed

  // The harm would be a jam. The spare bottles fit in the gaps that the traveling ones leave.
  claim result.spare * bottle.length * speed <= length * (speed - bottle.per_minute * bottle.length)

  holds = length / bottle.length
  traveling = min(holds, (length * bottle.per_minute).ceil_div(bottle.belt_mm_per_minute()))
  supply = length * bottle.per_minute / bottle.belt_mm_per_minute()
  Room { holds, traveling, reserve: 0, spare: holds - traveling, supply }
}

// Only a holding table has any.
pub fn rows_on_each_side(piece: Piece, bottle: Bottle) -> Size {
  claim if piece.shape is :holding(holding) {
    0 <= holding.width - piece.lane_width - 2 * result * bottle.width < 2 * bottle.width
  } else {
    result == 0
  }

  :holding(holding) = piece.shape else return 0
  (holding.width - piece.lane_width) / (2 * bottle.width)
}

pub fn places_beside_lane(piece: Piece, bottle: Bottle) -> Size {
  // The rows fit on the table, and wouldn't if each had one more bottle.
  spec rows = 2 * rows_on_each_side(piece, bottle)
  claim result * bottle.length <= rows * piece.lane_length()
  claim rows == 0 or rows * piece.lane_length() < (result + rows) * bottle.length

  // The odd ends of several rows never add up to a place.
  claim if rows == 0 { result == 0 } else { result % rows == 0 }

  2 * rows_on_each_side(piece, bottle) * (piece.lane_length() / bottle.length)
}

pub fn reserve_on(piece: Piece, bottle: Bottle) -> Size {
  spec places = places_beside_lane(piece, bottle)
  claim result <= places

  // It's the table's share of those places, rounded down to a whole bottle.
  claim if piece.shape is :holding(holding) {
    result * 100 <= places * holding.reserve < (result + 1) * 100
  } else {
    result == 0
  }

  :holding(holding) = piece.shape else return 0
  places_beside_lane(piece, bottle) * holding.reserve / 100
}
