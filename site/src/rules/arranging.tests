import random
import ./pose { Heading }
import ./route { routes_on }
import ./samples { belt, bend, drawn_conveyor, drawn_line, line, machine }

fn short_line() -> Floor {
  line([machine("A"), belt(1000), belt(1500), bend(:right), machine("B")])
}

fn route_ids(floor: Floor) -> List<Int> {
  routes_on(floor).flat_map(route => route.conveyors.map(it => it.id))
}

test "lengthening a belt carries the rest of the line along" {
  floor = short_line()
  longer = spliced(floor, floor.pieces[1], [Piece { ..floor.pieces[1], shape: belt(1300) }])
  expect route_ids(longer) == [2, 3, 4]
  expect longer.pieces[4].inlet == floor.pieces[4].inlet.shifted(300, 0)
}

test "inserting a bend swings the rest of the line round" {
  floor = short_line()
  added = Piece { ..floor.pieces[1], id: unused_id(floor), shape: bend(:left) }
  bent = spliced(floor, floor.pieces[1], [floor.pieces[1], added])
  expect route_ids(bent) == [2, 6, 3, 4]
  expect bent.pieces[4].inlet == Pose { x: 5000, y: -3500 }
}

test "a removed piece leaves a gap of its own length, and frees its number" {
  floor = short_line()
  broken = without_pieces(floor, [floor.pieces[2]])
  expect route_ids(broken).is_empty() and unused_id(broken) == 3
  expect gap_after(broken, floor.pieces[1].outlet()) == 1500
  expect gap_after(broken, floor.pieces[0].outlet()) is none
  expect gap_after(broken, floor.pieces[4].outlet()) is none
}

test "a piece snaps by either end to an open end that's near, and turns to flow the same way" {
  floor = short_line()
  held = Piece { ..floor.pieces[1], id: 9 }
  near_end = held.starting_at(Pose { x: 5800, y: 3400 })
  expect snapped(floor, [near_end], 500)
    == some([held.starting_at(Pose { x: 5500, y: 3000, heading: :south })])
  expect snapped(floor, [near_end], 499) is none
  expect snapped(floor, [held.starting_at(Pose { x: -1100, y: 100 })], 500)
    == some([held.starting_at(Pose { x: -1000, y: 0 })])
}

test "nothing snaps to a joint that's in use" {
  floor = short_line()
  expect snapped(floor, [Piece { ..floor.pieces[1], id: 9 }], 500) is none
}

test "the followers of a piece in a ring stop short of that piece" {
  ring = line(List.filled(4, bend(:left)))
  expect followers(ring, ring.pieces[2]).map(it => it.id) == [4, 1, 2]
}

// The model is the same shapes, laid afresh from the line's start.
test "a drawn line stays joined and in order through any insertions and changes of size" (
  seed: u32,
) {
  var rng = random.new(seed)
  var floor = drawn_line(edit rng, machines: 3)
  var model = floor.pieces.map(it => (it.id, it.shape))
  for _ in 0..8 {
    at = rng.below(model.size)
    piece = floor.piece(model[at].0) else panic("no piece is removed")
    shape = drawn_conveyor(edit rng)
    if rng.chance(0.5) {
      added = Piece { ..piece, id: unused_id(floor), shape }
      floor = spliced(floor, piece, [piece, added])
      model.insert(at + 1, (added.id, shape))
    } else {
      floor = spliced(floor, piece, [Piece { ..piece, shape }])
      model[at].1 = shape
    }

    expect floor.pieces.size == model.size
    for i, laid in line(model.map(it => it.1)).pieces {
      expect floor.piece(model[i].0) == Piece { ..laid, id: model[i].0 }
    }
  }
}

test "either part of a drawn line that's been pulled apart snaps back to where it was" (
  seed: u32,
  is_head_moved: Bool,
  heading: Heading,
) {
  var rng = random.new(seed)
  floor = drawn_line(edit rng, machines: 3)
  cut = rng.between(1, floor.pieces.size - 1)
  joint = floor.pieces[cut].inlet
  (dx, dy) = (rng.between(-20, 20), rng.between(-20, 20))
  nearby = Pose { x: joint.x + dx, y: joint.y + dy, heading }
  part = if is_head_moved { floor.pieces[..cut] } else { floor.pieces[cut..] }
  moved = if is_head_moved { laid_to(part, nearby) } else { laid_from(part, nearby) }

  // Rarely, the part's other end lands nearer to the line's other end. A tie goes to the part's
  // inlet.
  (start, end) = (floor.pieces[0].inlet, floor.pieces[floor.pieces.size - 1].outlet())
  (other, open) = if is_head_moved {
    (moved[0].inlet, end)
  } else {
    (moved[moved.size - 1].outlet(), start)
  }

  further = (other.x - open.x).pow(2) + (other.y - open.y).pow(2) - dx * dx - dy * dy
  var expected: List<Piece> = part
  if is_head_moved and further <= 0 { expected = laid_from(part, end) }
  if not is_head_moved and further < 0 { expected = laid_to(part, start) }
  expect snapped(floor, moved, 30) == expected
}

// Turned back along the line, the piece has its inlet 10 mm from the line's outlet.
test "a piece that has both its ends near open ones snaps by the nearer" {
  (length, landing) = each((2999, 3000), (3000, 3000), (3001, -3001))
  floor = line([belt(3000)])
  held = Piece {
    id: 9,
    inlet: Pose { x: 3010, y: 0, heading: :west },
    shape: belt(length),
    lane_width: 100,
  }

  expect snapped(floor, [held], 30) == some([held.starting_at(Pose { x: landing, y: 0 })])
}
