import ./route { routes_on }
import ./samples { belt, bend, line, machine }

fn short_line() -> Floor {
  line([machine("A"), belt(1000), belt(1500), bend(:right), machine("B")])
}

fn route_ids(floor: Floor) -> List<Int> {
  routes_on(floor).flat_map(route => route.conveyors.map(it => it.id))
}

test "lengthening a belt carries the rest of the line along" {
  floor = short_line()
  longer = spliced(floor, floor.pieces[1], [Piece { ..floor.pieces[1], shape: belt(1300) }])
  expect route_ids(longer) == [2, 3, 4]
  expect longer.pieces[4].inlet == floor.pieces[4].inlet.shifted(300, 0)
}

test "inserting a bend swings the rest of the line round" {
  floor = short_line()
  added = Piece { ..floor.pieces[1], id: unused_id(floor), shape: bend(:left) }
  bent = spliced(floor, floor.pieces[1], [floor.pieces[1], added])
  expect route_ids(bent) == [2, 6, 3, 4]
  expect bent.pieces[4].inlet == Pose { x: 5000, y: -3500 }
}

test "a removed piece leaves a gap of its own length, and frees its number" {
  floor = short_line()
  broken = without_pieces(floor, [floor.pieces[2]])
  expect route_ids(broken).is_empty() and unused_id(broken) == 3
  expect gap_after(broken, floor.pieces[1].outlet()) == 1500
  expect gap_after(broken, floor.pieces[0].outlet()) is none
  expect gap_after(broken, floor.pieces[4].outlet()) is none
}

test "a piece snaps by either end to an open end that's near, and turns to flow the same way" {
  floor = short_line()
  held = Piece { ..floor.pieces[1], id: 9 }
  near_end = held.starting_at(Pose { x: 5800, y: 3400 })
  expect snapped(floor, [near_end], 500)
    == some([held.starting_at(Pose { x: 5500, y: 3000, heading: :south })])
  expect snapped(floor, [near_end], 499) is none
  expect snapped(floor, [held.starting_at(Pose { x: -1100, y: 100 })], 500)
    == some([held.starting_at(Pose { x: -1000, y: 0 })])
}

test "nothing snaps to a joint that's in use" {
  floor = short_line()
  expect snapped(floor, [Piece { ..floor.pieces[1], id: 9 }], 500) is none
}

test "the followers of a piece in a ring stop short of that piece" {
  ring = line(List.filled(4, bend(:left)))
  expect followers(ring, ring.pieces[2]).map(it => it.id) == [4, 1, 2]
}
