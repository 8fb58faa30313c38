import ./piece { Bend, LaneWidth, Radius }
import ./pose { Heading, Side }
import ./samples { belt, bend, holding, line, machine }

test "a lane's drawing ends at its outlet" (heading: Heading, side: Side, radius: Radius) {
  piece = Piece {
    id: 1,
    inlet: Pose { x: 70, y: -30, heading },
    shape: :bend(Bend { side, radius }),
    lane_width: 100,
  }

  end = point_on(piece, F64(piece.lane_length()))
  expect (end.x - F64(piece.outlet().x)).abs() < 1.1 and (end.y - F64(piece.outlet().y)).abs() < 1.1
}

test "wide tables on a hairpin collide, and those that only touch don't" {
  (width, collides) = each((2000, false), (2002, true))
  pieces = line([holding(1000, width), bend(:left), bend(:left), holding(1000, width)]).pieces
  expect colliding(pieces).map(it => it.id) == (if collides { [1, 4] } else { [] })
}

test "a piece can stand inside a bend's curve, but not on it" {
  [curve, short] = line([bend(:right), belt(200)]).pieces else panic("there are two")
  expect not collide(curve, short.starting_at(Pose { x: 100, y: 700 }))
  expect collide(curve, short.starting_at(Pose { x: 600, y: 300 }))
}

test "nothing collides on a line that doesn't double back" (
  side: Side,
  radius: Radius,
  lane_width: LaneWidth,
) {
  floor = line([machine("A"), belt(100), :bend(Bend { side, radius }), belt(100)])
  expect colliding(floor.pieces.map(it => Piece { ..it, lane_width })).is_empty()
}
