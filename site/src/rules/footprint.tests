import random { Rng }
import ./piece { Bend, LaneWidth, Radius, Shape }
import ./pose { Heading, Side }
import ./samples { belt, bend, drawn_conveyor, holding, line, machine }

test "a lane's drawing ends at its outlet" (heading: Heading, side: Side, radius: Radius) {
  piece = Piece {
    id: 1,
    inlet: Pose { x: 70, y: -30, heading },
    shape: :bend(Bend { side, radius }),
    lane_width: 100,
  }

  end = point_on(piece, F64(piece.lane_length()))
  expect (end.x - F64(piece.outlet().x)).abs() < 1.1 and (end.y - F64(piece.outlet().y)).abs() < 1.1
}

test "wide tables on a hairpin collide, and those that only touch don't" {
  (width, collides) = each((2000, false), (2002, true))
  pieces = line([holding(1000, width), bend(:left), bend(:left), holding(1000, width)]).pieces
  expect colliding(pieces).map(it => it.id) == (if collides { [1, 4] } else { [] })
}

test "a piece can stand inside a bend's curve, but not on it" {
  [curve, short] = line([bend(:right), belt(200)]).pieces else panic("there are two")
  expect not collide(curve, short.starting_at(Pose { x: 100, y: 700 }))
  expect collide(curve, short.starting_at(Pose { x: 600, y: 300 }))
}

test "nothing collides on a line that doesn't double back" (
  side: Side,
  radius: Radius,
  lane_width: LaneWidth,
) {
  floor = line([machine("A"), belt(100), :bend(Bend { side, radius }), belt(100)])
  expect colliding(floor.pieces.map(it => Piece { ..it, lane_width })).is_empty()
}

// A plain model. It measures along and across the lane, with angles, to see whether a point is
// within `slack` of a piece.
fn is_near(piece: Piece, point: Point, slack: F64) -> Bool {
  (east, south) = (point.x - F64(piece.inlet.x), point.y - F64(piece.inlet.y))
  (dx, dy) = (F64(piece.inlet.heading.dx), F64(piece.inlet.heading.dy))
  var along = east * dx + south * dy, across = south * dx - east * dy
  if piece.shape is :bend(curve) {
    radius = F64(curve.radius)
    outward = radius - F64(curve.side.sign) * across
    (along, across) = (radius * along.atan2(outward), along.hypot(outward) - radius)
  }

  -slack < along < F64(piece.lane_length()) + slack
    and across.abs() < F64(overall_width(piece) / 2) + slack
}

// Points on a piece's outline, no more than a few millimeters apart.
fn outline(piece: Piece) -> List<Point> {
  (length, half) = (Int(piece.lane_length()), overall_width(piece) / 2)
  var points = List<Point>()
  for along in 0..=length by 2 {
    for right in [-half, half] { points.push(point_on(piece, F64(along), F64(right))) }
  }

  for right in -half..=half by 2 {
    for along in [0, length] { points.push(point_on(piece, F64(along), F64(right))) }
  }

  points
}

fn come_within(a: Piece, b: Piece, slack: F64) -> Bool {
  outline(a).any(point => is_near(b, point, slack))
    or outline(b).any(point => is_near(a, point, slack))
}

fn drawn_piece(edit rng: Rng, id: Int, is_bend: Bool) -> Piece {
  curve = Bend { side: Side.all[rng.below(2)], radius: rng.between(300, 3000) }
  shape: Shape = if is_bend { :bend(curve) } else { drawn_conveyor(edit rng) }
  inlet = Pose { x: 0, y: 0, heading: Heading.all[rng.below(4)] }
  Piece { id, inlet, shape, lane_width: rng.between(20, 300) }
}

test "pieces that are slid together collide just as their outlines meet" (
  seed: u32,
  is_bend: Bool,
  toward: Heading,
) {
  var rng = random.new(seed)
  (fixed, loose) = (drawn_piece(edit rng, 1, true), drawn_piece(edit rng, 2, is_bend))

  // Its inlet heads for a point on the bend's lane, so the two are sure to meet.
  goal = point_on(fixed, F64(rng.between(20, fixed.lane_length() - 20)))
  (x, y) = (goal.x.to_int_clamped(-9000, 9000), goal.y.to_int_clamped(-9000, 9000))
  var sliding = loose.starting_at(loose.inlet.shifted(x - 9000 * toward.dx, y - 9000 * toward.dy))
  for _ in 0..3000 {
    next = sliding.starting_at(sliding.inlet.shifted(3 * toward.dx, 3 * toward.dy))
    expect collide(fixed, next) == collide(next, fixed)
    if collide(fixed, next) {
      expect not come_within(fixed, sliding, -2.0) and come_within(fixed, next, 5.0)
      return
    }

    sliding = next
  }

  panic("one slid right through the other")
}

// Their frames are 240 mm wide.
test "bends that run side by side collide only if their frames do" {
  (gap, collides) = each((239, true), (242, false))
  inner = line([bend(:right)]).pieces[0]
  shape: Shape = :bend(Bend { side: :right, radius: 1000 + gap })
  expect collide(inner, Piece { ..inner, id: 2, inlet: Pose { x: 0, y: -gap }, shape }) == collides
}
