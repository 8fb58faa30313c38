// Finding a holding table that would keep a neighbor running through a stop. It takes the place of
// a straight piece of the same length, so nothing else on the floor has to move.
import ./bottle { Bottle }
import ./floor { Floor }
import ./footprint { collide, overall_width }
import ./order { in_place_of }
import ./piece { HoldingTable, Percent, Piece, TableWidth }
import ./room { capacity, places_beside_lane, reserve_on }
import ./route { Route }
import ./spread { Direction }

const narrowest_table = 400
const width_step = 100

pub data Remedy { original: Piece, holding: HoldingTable }

pub fn Remedy.piece(self) -> Piece {
  in_place_of(@original, Piece { ..@original, shape: :holding(@holding) })
}

fn Remedy.added_floor(self) -> Int {
  (@holding.width - overall_width(@original)) * @holding.length
}

pub fn remedy_for(
  route: Route,
  direction: Direction,
  seconds: Int,
  bottle: Bottle,
  floor: Floor,
) -> Remedy? {
  :counted(room) = capacity(route, bottle) else return none
  shortfall = bottle.needed_for(seconds) - direction.cushion(room)
  if shortfall <= 0 { return none }

  // Changing a table beats adding another. After that the least floor wins, and a tie goes to the
  // piece that's nearest the end of the route, where a queue starts.
  var remedies =
    route.conveyors.reversed().filter_map(piece => table_for(piece, direction, shortfall, bottle))
  remedies.sort_by(remedy => (remedy.original.shape is not :holding(_), remedy.added_floor()))
  remedies.first_where(remedy => is_clear(remedy.piece(), floor))
}

fn is_clear(piece: Piece, floor: Floor) -> Bool {
  not floor.pieces.any(other => collide(piece, other))
}

// The narrowest table that has `extra` bottles more cushion than this piece has.
fn table_for(piece: Piece, direction: Direction, extra: Int, bottle: Bottle) -> Remedy? {
  // The harm would be to help one neighbor by taking from the other.
  claim if result is some(remedy) {
    spare_on(remedy.piece(), bottle)
        >= spare_on(piece, bottle) + (if direction == :upstream { extra } else { 0 })
      and reserve_on(remedy.piece(), bottle)
        >= reserve_on(piece, bottle) + (if direction == :downstream { extra } else { 0 })
  }

  claim if result is some(remedy) {
    remedy.piece().inlet == piece.inlet and remedy.piece().outlet() == piece.outlet()
  }

  if piece.shape is :bend(_) { return none }
  spare = spare_on(piece, bottle) + (if direction == :upstream { extra } else { 0 })
  reserve = reserve_on(piece, bottle) + (if direction == :downstream { extra } else { 0 })

  var next_width = max(narrowest_table, overall_width(piece))
  while TableWidth.of(next_width) is some(width) {
    if table_keeping(reserve, piece, width, bottle) is some(remedy)
        and spare_on(remedy.piece(), bottle) >= spare {
      return remedy
    }

    next_width += width_step
  }

  none
}

// A table of this width that's kept just full enough for `reserve` bottles.
fn table_keeping(reserve: Int, original: Piece, width: TableWidth, bottle: Bottle) -> Remedy? {
  var remedy = Remedy { original, holding: HoldingTable { length: original.lane_length(), width } }
  places = places_beside_lane(remedy.piece(), bottle)
  if places == 0 { return none }
  remedy.holding.reserve = try Percent.of((100 * reserve).ceil_div(places))
  remedy
}

fn spare_on(piece: Piece, bottle: Bottle) -> Int {
  places_beside_lane(piece, bottle) - reserve_on(piece, bottle)
}
