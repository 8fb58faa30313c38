// Finding a holding table that would keep a neighbor running through a stop. It takes the place of
// a straight piece of the same length, so nothing else on the floor has to move.
import ./bottle { Bottle }
import ./floor { Floor }
import ./footprint { collide, overall_width }
import ./order { in_place_of }
import ./piece { HoldingTable, Percent, Piece, TableWidth }
import ./room { capacity, places_beside_lane, reserve_on }
import ./route { Route }
import ./spread { Direction }

const narrowest_table = 400
const width_step = 100

pub data Remedy { original: Piece, holding: HoldingTable }

pub fn Remedy.piece(self) -> Piece {
  in_place_of(@original, Piece { ..@original, shape: :holding(@holding) })
}

fn Remedy.added_floor(self) -> Int {
  (@holding.width - overall_width(@original)) * @holding.length
}

pub fn remedy_for(
  route: Route,
  direction: Direction,
  seconds: Int,
  bottle: Bottle,
  floor: Floor,
) -> Remedy? {
  :counted(room) = capacity(route, bottle) else return none
  shortfall = bottle.needed_for(seconds) - direction.cushion(room)
  if shortfall <= 0 { return none }

  // A round width is easier to order, but a tight spot may only take one that's cut to its rows.
  best_table(route, direction, shortfall, bottle, floor, :round)
    else best_table(route, direction, shortfall, bottle, floor, :exact)
}

type Sizing = round | exact

// Changing a table beats adding another. After that the least floor wins, and a tie goes to the
// piece that's nearest the end of the route, where a queue starts.
fn best_table(
  route: Route,
  direction: Direction,
  extra: Int,
  bottle: Bottle,
  floor: Floor,
  sizing: Sizing,
) -> Remedy? {
  var remedies = route.conveyors.reversed()
    .filter_map(piece => table_for(piece, direction, extra, bottle, sizing))
  remedies.sort_by(remedy => (remedy.original.shape is not :holding(_), remedy.added_floor()))
  remedies.first_where(remedy => is_clear(remedy.piece(), floor))
}

fn is_clear(piece: Piece, floor: Floor) -> Bool {
  not floor.pieces.any(other => collide(piece, other))
}

// The narrowest table that has `extra` bottles more cushion than this piece has.
fn table_for(
  piece: Piece,
  direction: Direction,
  extra: Int,
  bottle: Bottle,
  sizing: Sizing,
) -> Remedy? {
  // The harm would be to help one neighbor by taking from the other.
  claim if result is some(remedy) {
    spare_on(remedy.piece(), bottle)
        >= spare_on(piece, bottle) + (if direction == :upstream { extra } else { 0 })
      and reserve_on(remedy.piece(), bottle)
        >= reserve_on(piece, bottle) + (if direction == :downstream { extra } else { 0 })
  }

  claim if result is some(remedy) {
    remedy.piece().inlet == piece.inlet and remedy.piece().outlet() == piece.outlet()
  }

  if piece.shape is :bend(_) { return none }
  spare = spare_on(piece, bottle) + (if direction == :upstream { extra } else { 0 })
  reserve = reserve_on(piece, bottle) + (if direction == :downstream { extra } else { 0 })

  match sizing {
    :round => round_table(piece, spare, reserve, bottle)
    :exact => exact_table(piece, spare, reserve, bottle)
  }
}

fn round_table(original: Piece, spare: Int, reserve: Int, bottle: Bottle) -> Remedy? {
  var next_width = max(narrowest_table, overall_width(original))
  while TableWidth.of(next_width) is some(width) {
    if table_of_width(width, original, spare, reserve, bottle) is some(remedy) { return remedy }
    next_width += width_step
  }

  none
}

// A reserve is set in whole percents, so the fewest rows that have the places may not be enough.
fn exact_table(original: Piece, spare: Int, reserve: Int, bottle: Bottle) -> Remedy? {
  in_two_rows = 2 * (original.lane_length() / bottle.length)
  if in_two_rows == 0 { return none }

  var rows = (spare + reserve).ceil_div(in_two_rows)
  while TableWidth.of(max(narrowest_table, original.lane_width + 2 * rows * bottle.width))
      is some(width) {
    if table_of_width(width, original, spare, reserve, bottle) is some(remedy) { return remedy }
    rows += 1
  }

  none
}

// A table that's kept just full enough for `reserve` bottles, if that leaves `spare` places.
fn table_of_width(
  width: TableWidth,
  original: Piece,
  spare: Int,
  reserve: Int,
  bottle: Bottle,
) -> Remedy? {
  var remedy = Remedy { original, holding: HoldingTable { length: original.lane_length(), width } }
  places = places_beside_lane(remedy.piece(), bottle)
  if places == 0 { return none }
  remedy.holding.reserve = try Percent.of((100 * reserve).ceil_div(places))
  if spare_on(remedy.piece(), bottle) < spare { return none }
  remedy
}

fn spare_on(piece: Piece, bottle: Bottle) -> Int {
  places_beside_lane(piece, bottle) - reserve_on(piece, bottle)
}
