import ./arranging { with_pieces }
import ./example { shampoo_line }
import ./footprint { colliding }
import ./piece { StopSeconds }
import ./route { routes_on }
import ./samples { belt, line, machine, oval }

type OneOfThree = Int where 0 <= it < 3

test "a remedy covers the stop, and neither breaks nor crowds the line" (
  size: OneOfThree,
  index: OneOfThree,
  direction: Direction,
  seconds: StopSeconds,
) {
  plan = shampoo_line()
  bottle = plan.bottles[size]
  remedy =
    remedy_for(routes_on(plan.floor)[index], direction, seconds, bottle, plan.floor) else return
  floor = with_pieces(plan.floor, [remedy.piece()])
  expect routes_on(floor).size == 3 and colliding(floor.pieces).is_empty()
  expect capacity(routes_on(floor)[index], bottle) is :counted(room)
    and direction.cushion(room) * 60 >= seconds * bottle.per_minute
}

// The belt has 14 places spare. The other 226 take five pairs of rows of 28.
test "the narrowest table that's enough is offered, unless something is in its way" {
  floor = line([machine("A"), belt(2000), machine("B")])
  route = routes_on(floor)[0]
  expect remedy_for(route, :upstream, 120, oval, floor)?.holding
    == HoldingTable { length: 2000, width: 600 }
  expect remedy_for(route, :upstream, 7, oval, floor) is none

  beside = Piece { ..floor.pieces[1], id: 9, inlet: floor.pieces[1].inlet.shifted(0, 400) }
  expect remedy_for(route, :upstream, 120, oval, with_pieces(floor, [beside])) is none
}
