fn piece(shape: Shape, inlet: Pose) -> Piece { Piece { id: 7, inlet, shape, lane_width: 80 } }

test "a straight piece ends its own length ahead" {
  belt = Shape.belt(Belt { length: 2000 })
  expect piece(belt, Pose { x: 100, y: 50 }).outlet() == Pose { x: 2100, y: 50 }
  expect piece(belt, Pose { x: 100, y: 50, heading: :north }).outlet()
    == Pose { x: 100, y: -1950, heading: :north }
}

test "a bend ends a quarter turn to its side" {
  left = piece(:bend(Bend { side: :left, radius: 500 }), Pose { x: 0, y: 0 })
  right = piece(:bend(Bend { side: :right, radius: 500 }), Pose { x: 0, y: 0, heading: :south })
  expect left.outlet() == Pose { x: 500, y: -500, heading: :north }
  expect right.outlet() == Pose { x: -500, y: 500, heading: :west }
  expect left.lane_length() == 785
}

test "ends that touch are joined only if they flow the same way" {
  belt = piece(:belt(Belt { length: 1000 }), Pose { x: 0, y: 0 })
  expect belt.feeds(belt.starting_at(Pose { x: 1000, y: 0 }))
  expect not belt.feeds(belt.starting_at(Pose { x: 1001, y: 0 }))
  expect not belt.feeds(belt.starting_at(Pose { x: 1000, y: 0, heading: :south }))
  expect not belt.feeds(belt.ending_at(Pose { x: 1000, y: 0, heading: :west }))
}
