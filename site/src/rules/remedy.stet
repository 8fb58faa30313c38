// Finding a holding table that would keep a neighbor running through a stop. It takes the place of
// a straight piece of the same length, so nothing else on the floor has to move.
import ./arranging { with_pieces }
import ./bottle { Bottle }
import ./floor { Floor }
import ./footprint { collide, is_in_the_way, overall_width }
import ./order { in_place_of }
import ./piece { HoldingTable, Percent, Piece, TableWidth }
import ./room { Room, capacity, places_beside_lane, reserve_on, rows_on_each_side }
import ./route { Route, no_conveyor_is_shared }
import ./spread { Direction }

const narrowest_table = 400
const width_step = 100

pub data Remedy { original: Piece, holding: HoldingTable }

pub fn Remedy.piece(self) -> Piece {
  claim result.shape == :holding(@holding) and result.id == @original.id
  claim result.inlet == @original.inlet and result.lane_width == @original.lane_width

  in_place_of(@original, Piece { ..@original, shape: :holding(@holding) })
}

fn Remedy.added_floor(self) -> Int {
  (@holding.width - overall_width(@original)) * @holding.length
}

// The table is as long as the straight piece that it replaces, and has at least this many spare
// places and this many bottles in reserve.
spec fn Remedy.provides(self, spare: Int, reserve: Int, bottle: Bottle) -> Bool {
  @original.shape is not :bend(_)
    and @holding.length == @original.lane_length()
    and spare_on(@piece(), bottle) >= spare
    and reserve_on(@piece(), bottle) >= reserve
}

// It adds `extra` bottles to the cushion on one side, and takes none from the other.
spec fn Remedy.adds(self, extra: Int, direction: Direction, bottle: Bottle) -> Bool {
  (spare, reserve) = (spare_on(@original, bottle), reserve_on(@original, bottle))
  match direction {
    :upstream => @provides(spare + extra, reserve, bottle)
    :downstream => @provides(spare, reserve + extra, bottle)
  }
}

spec fn Remedy.fits(self, floor: Floor) -> Bool {
  every other in floor.pieces { not is_in_the_way(other, @piece()) }
}

// How many more bottles the neighbor needs if it's to keep running through a stop.
spec fn lacking(room: Room, direction: Direction, seconds: Int, bottle: Bottle) -> Int {
  (seconds * bottle.per_minute).ceil_div(60) - match direction {
    :upstream => room.spare
    :downstream => room.reserve
  }
}

pub fn remedy_for(
  route: Route,
  direction: Direction,
  seconds: Int,
  bottle: Bottle,
  floor: Floor,
) -> Remedy? {
  claim if result is some(remedy) {
    capacity(route, bottle) is :counted(room)
      and lacking(room, direction, seconds, bottle) > 0
      and route.conveyors.has(remedy.original)
      and remedy.adds(lacking(room, direction, seconds, bottle), direction, bottle)
      and remedy.fits(floor)
  }

  // If a table is needed and none is offered, each one that would do has something in its way.
  claim if result is none
      and capacity(route, bottle) is :counted(room)
      and lacking(room, direction, seconds, bottle) > 0 {
    none_fits(route, direction, lacking(room, direction, seconds, bottle), bottle, floor)
  }

  :counted(room) = capacity(route, bottle) else return none
  shortfall = bottle.needed_for(seconds) - direction.cushion(room)
  if shortfall <= 0 { return none }

  // A round width is easier to order, but a tight spot may only take one that's cut to its rows.
  best_table(route, direction, shortfall, bottle, floor, :round)
    else best_table(route, direction, shortfall, bottle, floor, :exact)
}

spec fn none_fits(
  route: Route,
  direction: Direction,
  extra: Int,
  bottle: Bottle,
  floor: Floor,
) -> Bool {
  every remedy: Remedy {
    if route.conveyors.has(remedy.original) and remedy.adds(extra, direction, bottle) {
      not remedy.fits(floor)
    }
  }
}

type Sizing = round | exact

// Changing a table beats adding another. After that the least floor wins, and a tie goes to the
// piece that's nearest the end of the route, where a queue starts.
fn best_table(
  route: Route,
  direction: Direction,
  extra: Int,
  bottle: Bottle,
  floor: Floor,
  sizing: Sizing,
) -> Remedy? {
  proved require extra > 0
  claim if result is some(remedy) {
    route.conveyors.has(remedy.original)
      and remedy.adds(extra, direction, bottle)
      and remedy.fits(floor)
  }

  claim if result is none and sizing == :exact { none_fits(route, direction, extra, bottle, floor) }

  var remedies = List<Remedy>()
  for at, piece in reverse route.conveyors {
    invariant every remedy in remedies {
      route.conveyors.has(remedy.original) and remedy.adds(extra, direction, bottle)
    }

    invariant every other: Remedy {
      if sizing == :exact
          and route.conveyors[at..].has(other.original)
          and other.adds(extra, direction, bottle) {
        any remedy in remedies { remedy.is_within(other) }
      }
    }

    if table_for(piece, direction, extra, bottle, sizing) is some(remedy) { remedies.push(remedy) }
  }

  remedies.sort_by(remedy => (remedy.original.shape is not :holding(_), remedy.added_floor()))

  // A narrower table fits wherever a wider one would, so only the narrowest had to be tried.
  prove every other: Remedy {
    every remedy in remedies {
      if remedy.is_within(other) and other.fits(floor) { remedy.fits(floor) }
    }
  }

  remedies.first_where(remedy => is_clear(remedy.piece(), floor))
}

fn is_clear(piece: Piece, floor: Floor) -> Bool {
  claim if piece.shape is not :bend(_) {
    result == every other in floor.pieces { not is_in_the_way(other, piece) }
  }

  not floor.pieces.any(other => collide(piece, other))
}

spec fn Remedy.is_within(self, other: Remedy) -> Bool {
  @original == other.original
    and @holding.length == other.holding.length
    and @holding.width <= other.holding.width
}

// The narrowest table that has `extra` bottles more cushion than this piece has.
fn table_for(
  piece: Piece,
  direction: Direction,
  extra: Int,
  bottle: Bottle,
  sizing: Sizing,
) -> Remedy? {
  proved require extra > 0
  claim if result is some(remedy) {
    remedy.original == piece and remedy.adds(extra, direction, bottle)
  }

  claim every other: Remedy {
    if sizing == :exact and other.original == piece and other.adds(extra, direction, bottle) {
      result is some(remedy) and remedy.is_within(other)
    }
  }

  // The harm would be to help one neighbor by taking from the other.
  claim if result is some(remedy) {
    spare_on(remedy.piece(), bottle)
        >= spare_on(piece, bottle) + (if direction == :upstream { extra } else { 0 })
      and reserve_on(remedy.piece(), bottle)
        >= reserve_on(piece, bottle) + (if direction == :downstream { extra } else { 0 })
  }

  claim if result is some(remedy) {
    remedy.piece().inlet == piece.inlet and remedy.piece().outlet() == piece.outlet()
  }

  if piece.shape is :bend(_) { return none }
  spare = spare_on(piece, bottle) + (if direction == :upstream { extra } else { 0 })
  reserve = reserve_on(piece, bottle) + (if direction == :downstream { extra } else { 0 })

  match sizing {
    :round => round_table(piece, spare, reserve, bottle)
    :exact => exact_table(piece, spare, reserve, bottle)
  }
}

fn round_table(original: Piece, spare: Int, reserve: Int, bottle: Bottle) -> Remedy? {
  proved require original.shape is not :bend(_)
  claim if result is some(remedy) {
    remedy.original == original and remedy.provides(spare, reserve, bottle)
  }

  var next_width = max(narrowest_table, overall_width(original))
  while TableWidth.of(next_width) is some(width) {
    if table_of_width(width, original, spare, reserve, bottle) is some(remedy) { return remedy }
    next_width += width_step
  }

  none
}

// A reserve is set in whole percents, so the fewest rows that have the places may not be enough.
fn exact_table(original: Piece, spare: Int, reserve: Int, bottle: Bottle) -> Remedy? {
  proved require original.shape is not :bend(_)
    and spare >= 0
    and reserve >= 0
    and spare + reserve > 0
  claim if result is some(remedy) {
    remedy.original == original and remedy.provides(spare, reserve, bottle)
  }

  claim every other: Remedy {
    if other.original == original and other.provides(spare, reserve, bottle) {
      result is some(remedy) and remedy.is_within(other)
    }
  }

  in_two_rows = 2 * (original.lane_length() / bottle.length)
  if in_two_rows == 0 { return none }

  var rows = (spare + reserve).ceil_div(in_two_rows)
  while TableWidth.of(max(narrowest_table, original.lane_width + 2 * rows * bottle.width))
      is some(width) {
    invariant every other: Remedy {
      if other.original == original and other.provides(spare, reserve, bottle) {
        rows_on_each_side(other.piece(), bottle) >= rows
      }
    }

    if table_of_width(width, original, spare, reserve, bottle) is some(remedy) { return remedy }
    rows += 1
  }

  none
}

// A table that's kept just full enough for `reserve` bottles, if that leaves `spare` places.
fn table_of_width(
  width: TableWidth,
  original: Piece,
  spare: Int,
  reserve: Int,
  bottle: Bottle,
) -> Remedy? {
  proved require original.shape is not :bend(_)
  claim if result is some(remedy) {
    remedy.original == original
      and remedy.holding.width == width
      and remedy.provides(spare, reserve, bottle)
  }

  // If this fails, no other share would do on as many rows.
  claim every other: Remedy {
    if result is none
        and reserve >= 0
        and spare + reserve > 0
        and other.original == original
        and other.provides(spare, reserve, bottle) {
      rows_on_each_side(other.piece(), bottle) != (width - original.lane_width) / (2 * bottle.width)
    }
  }

  var remedy = Remedy { original, holding: HoldingTable { length: original.lane_length(), width } }
  places = places_beside_lane(remedy.piece(), bottle)
  if places == 0 { return none }
  remedy.holding.reserve = try Percent.of((100 * reserve).ceil_div(places))
  if spare_on(remedy.piece(), bottle) < spare { return none }
  remedy
}

fn spare_on(piece: Piece, bottle: Bottle) -> Int {
  places_beside_lane(piece, bottle) - reserve_on(piece, bottle)
}

// The floor once the table is in. The button and its promise both come from this.
pub fn Remedy.put_on(self, floor: Floor) -> Floor { with_pieces(floor, [@piece()]) }

// The route once the table is in.
pub fn Remedy.put_into(self, route: Route) -> Route {
  claim if route.conveyors.find(@original) is some(index) { @turns(route, index, result) }

  var mended = route
  index = route.conveyors.find(@original) else panic("a table is for a piece of this route")
  mended.conveyors[index] = @piece()
  mended
}

// `mended` is the route with the table in place of its conveyor at `index`.
spec fn Remedy.turns(self, route: Route, index: Size, mended: Route) -> Bool {
  route.conveyors.get(index) == @original
    and mended.from == route.from
    and mended.to == route.to
    and mended.conveyors == route.conveyors.with_item_at(index, @piece())
}

// Putting the table on the floor leaves its route joined.
pub proof fn a_remedy_keeps_its_route(
  floor: Floor,
  route: Route,
  index: Size,
  remedy: Remedy,
  mended: Route,
) {
  require route.is_connected(floor) and remedy.turns(route, index, mended)
  require remedy.original.shape is not :bend(_)
    and remedy.holding.length == remedy.original.lane_length()
  claim if with_pieces(floor, [remedy.piece()]) returns changed { mended.is_connected(changed) }

  prove every i, piece in route.conveyors { i == index or piece.id != remedy.original.id } by {
    if piece.id == remedy.original.id { no_conveyor_is_shared(floor, route, i, route, index) }
  }

  prove remedy.piece().outlet() == remedy.original.outlet()
  prove route.from.id != remedy.original.id and route.to.id != remedy.original.id
}

// Once the table is in, the route's new count covers the stop, and neither neighbor is worse off.
pub proof fn a_remedy_covers_the_stop(
  route: Route,
  index: Size,
  remedy: Remedy,
  mended: Route,
  direction: Direction,
  seconds: Int,
  bottle: Bottle,
) {
  require remedy.turns(route, index, mended)
  claim if capacity(route, bottle) returns :counted(before)
      and capacity(mended, bottle) returns recounted
      and lacking(before, direction, seconds, bottle) > 0
      and remedy.adds(lacking(before, direction, seconds, bottle), direction, bottle) {
    recounted is :counted(after)
      and after.spare >= before.spare
      and after.reserve >= before.reserve
      and (if direction == :upstream { after.spare } else { after.reserve }) * 60
        >= seconds * bottle.per_minute
  }

  sum_with(route.conveyors, index, remedy.piece(), piece => reserve_on(piece, bottle))
  sum_with(route.conveyors, index, remedy.piece(), piece => places_beside_lane(piece, bottle))
  sum_with(route.conveyors, index, remedy.piece(), piece => piece.lane_length())
}
