import ./samples { belt, bend, changed, holding, line, machine, ring }

fn ids_of_routes(floor: Floor) -> List<List<Int>> {
  routes_on(floor).map(route => [route.from.id] + route.conveyors.map(it => it.id) + [route.to.id])
}

fn short_line() -> Floor {
  line([machine("A"), belt(1000), bend(:left), holding(2000, 900), machine("B")])
}

test "a route runs from each machine to the next, in whatever order the pieces were added" {
  floor = line([machine("A"), belt(1000), bend(:left), machine("B"), machine("C"), belt(500)])
  expect ids_of_routes(floor) == [[1, 2, 3, 4], [4, 5]]
  expect ids_of_routes(Floor.from_pieces(floor.pieces.reversed())) == [[4, 5], [1, 2, 3, 4]]
}

test "a gap of one millimeter breaks a route" {
  expect ids_of_routes(short_line()) == [[1, 2, 3, 4, 5]]
  expect routes_on(changed(short_line(), each(1..=5), it => it.inlet.x += 1)).is_empty()
}

test "a belt that runs backward breaks a route" {
  backward = Pose { x: 3000, y: 0, heading: :west }
  expect routes_on(changed(short_line(), 2, it => it.inlet = backward)).is_empty()
}

test "a ring of conveyors is a route only if it has a machine in it" {
  expect routes_on(ring([], [])).is_empty()
  expect ids_of_routes(ring([machine("A")], [belt(2000)])) == [[1, 2, 3, 4, 5, 6, 1]]
}

test "a floor refuses a fork, a merge and a piece that's out of reach" {
  pieces = short_line().pieces
  extra = Piece { ..pieces[1], id: 9, shape: bend(:right) }
  expect Floor.from_pieces(pieces + [extra]) fails :joint_taken
  expect Floor.from_pieces(pieces + [extra.ending_at(pieces[4].inlet)]) fails :joint_taken
  expect Floor.from_pieces([extra.starting_at(Pose { x: 500_001, y: 0 })]) fails :out_of_reach
}

test "a floor takes 200 pieces, and no more" {
  expect line(List.filled(200, belt(100))).pieces.size == 200
  expect line(List.filled(201, belt(100))) fails :too_many_pieces
}
