import random { Rng }
import ./example { shampoo_line }
import ./footprint { colliding }
import ./piece { StopSeconds }
import ./pose { Pose }
import ./route { routes_on }
import ./samples { belt, bend, drawn_bottle, drawn_line, holding, line, machine, oval }
import ./spread { spread_of }

// A plain model. It tries every number of rows and every percentage in place of each straight
// piece, with arithmetic of its own.
fn some_table_would_do(
  route: Route,
  direction: Direction,
  lacking: Int,
  bottle: Bottle,
  floor: Floor,
) -> Bool {
  for piece in route.conveyors {
    (length, rows_now, percent_now) = match piece.shape {
      :belt(it) => (it.length, 0, 0)
      :holding(it) => (it.length, (it.width - piece.lane_width) / 2 / bottle.width, it.reserve)
      else => continue
    }

    in_two_rows = 2 * (length / bottle.length)
    kept_now = rows_now * in_two_rows * percent_now / 100
    for rows in rows_now..=200 {
      width = TableWidth.of(max(400, piece.lane_width + 2 * rows * bottle.width)) else break
      for percent in 0..=100 {
        more_kept = rows * in_two_rows * percent / 100 - kept_now
        more_spare = (rows - rows_now) * in_two_rows - more_kept
        gain = if direction == :upstream { more_spare } else { more_kept }
        if more_kept < 0 or more_spare < 0 or gain < lacking { continue }
        swapped = Piece { ..piece, shape: holding(length, width) }
        if not floor.pieces.any(other => collide(swapped, other)) { return true }
        break
      }
    }
  }

  false
}

// Checks the advice for a stop that reaches a neighbor by this route. Returns whether a table was
// offered, or none if there was no call for one.
fn check_advice(
  floor: Floor,
  index: Int,
  direction: Direction,
  seconds: Int,
  bottle: Bottle,
) -> Bool? {
  route = routes_on(floor)[index]
  offer = remedy_for(route, direction, seconds, bottle, floor)
  :counted(before) = capacity(route, bottle) else {
    expect offer is none
    return none
  }

  lacking = (seconds * bottle.per_minute).ceil_div(60)
    - (if direction == :upstream { before.spare } else { before.reserve })
  expect (offer is not none)
    == (lacking > 0 and some_table_would_do(route, direction, lacking, bottle, floor))
  if lacking <= 0 { return none }
  remedy = offer else return false

  mended = with_pieces(floor, [remedy.piece()])
  routes = routes_on(mended)
  stopped = if direction == :upstream { route.to } else { route.from }
  expect routes.size == routes_on(floor).size
  expect spread_of(stopped.id, direction, routes, bottle).outcome(seconds, bottle)
    is :keeps_running(_, _)
  expect capacity(routes[index], bottle) is :counted(after)
    and after.spare >= before.spare
    and after.reserve >= before.reserve
  expect colliding(mended.pieces)
    .all(piece => piece != remedy.piece() and colliding(floor.pieces).has(piece))
  true
}

type OneOfThree = Int where 0 <= it < 3

test "on the example, a table is offered just when one would do, and it covers the stop" (
  size: OneOfThree,
  index: OneOfThree,
  direction: Direction,
  seconds: StopSeconds,
) {
  plan = shampoo_line()
  expect colliding(plan.floor.pieces).is_empty()
  _ = check_advice(plan.floor, index, direction, seconds, plan.bottles[size])
}

// A loose belt runs beside most of the conveyors, and limits how wide a table can be there.
fn drawn_crowded_line(edit rng: Rng) -> Floor {
  floor = drawn_line(edit rng, machines: 2)
  var walls = List<Piece>()
  for piece in floor.pieces {
    if piece.is_machine() or rng.chance(0.2) { continue }
    inlet = piece.inlet.stepped(0, overall_width(piece) / 2 + 120 + rng.below(600))
    walls.push(Piece { id: 100 + piece.id, inlet, shape: belt(100), lane_width: 100 })
  }

  with_pieces(floor, walls) catch _ { floor }
}

test "on drawn layouts, a table is offered just when one would do, and it covers the stop" (
  seed: u32,
) {
  var rng = random.new(seed), offers = 0, refusals = 0

  // A run goes on until it has seen both answers, so it can't pass by never offering a table.
  for _ in 0..1000 {
    (floor, bottle) = (drawn_crowded_line(edit rng), drawn_bottle(edit rng))
    is_offered =
      check_advice(floor, 0, Direction.all[rng.below(2)], rng.between(1, 300), bottle) else continue
    if is_offered { offers += 1 } else { refusals += 1 }
    if offers >= 5 and refusals >= 5 { break }
  }

  expect offers >= 5 and refusals >= 5
}

// The belt has 14 places spare. The other 226 take five pairs of rows of 28.
test "the narrowest table that's enough is offered, unless something is in its way" {
  floor = line([machine("A"), belt(2000), machine("B")])
  route = routes_on(floor)[0]
  expect remedy_for(route, :upstream, 120, oval, floor)?.holding
    == HoldingTable { length: 2000, width: 600 }
  expect remedy_for(route, :upstream, 7, oval, floor) is none

  beside = Piece { ..floor.pieces[1], id: 9, inlet: floor.pieces[1].inlet.shifted(0, 400) }
  expect remedy_for(route, :upstream, 120, oval, with_pieces(floor, [beside])) is none
}

// Seven pairs of rows of 28 take 100 + 14 × 45 = 730 mm. The next round width is 800.
test "a table that fits only to the millimeter is still offered" {
  (gap, width) = each((400, some(800)), (399, some(730)), (365, some(730)), (364, none))
  floor = line([machine("A"), belt(2000), machine("B")])
  wall = Piece { ..floor.pieces[1], id: 9, inlet: floor.pieces[1].inlet.shifted(0, gap + 120) }
  crowded = with_pieces(floor, [wall])
  offer = remedy_for(routes_on(crowded)[0], :upstream, 200, Bottle { ..oval, width: 45 }, crowded)
  expect offer?.holding.width == width
}

// At 4000 mm the route has 2198 places spare, which last 1099 s.
test "a table that's less than a step from the widest is still widened" {
  floor = line([machine("A"), holding(2000, 3950), machine("B")])
  route = routes_on(floor)[0]
  expect remedy_for(route, :upstream, 1099, oval, floor)?.holding
    == HoldingTable { length: 2000, width: 4000 }
  expect remedy_for(route, :upstream, 1100, oval, floor) is none
}

// The stop needs a table 700 mm wide, which reaches 350 mm to each side.
test "a table isn't offered where it would run into the end of a bend" {
  (distance, width) = each((350, some(700)), (349, none), (300, none))
  floor = line([machine("A"), belt(2000), machine("B")])
  inlet = Pose { x: 3000, y: distance, heading: :south }
  crowded = with_pieces(floor, [Piece { id: 9, inlet, shape: bend(:left), lane_width: 100 }])
  expect remedy_for(routes_on(crowded)[0], :upstream, 170, oval, crowded)?.holding.width == width
}
