import ./floor { Floor }
import ./piece { Length, Shape }
import ./route { routes_on }
import ./samples { belt, bend, changed, holding, line, machine, oval, ring }

fn between_machines(take shapes: List<Shape>) -> Floor {
  line([machine("A")] + shapes + [machine("B")])
}

fn capacity_of(take shapes: List<Shape>, bottle: Bottle) -> Capacity {
  capacity(routes_on(between_machines(shapes))[0], bottle)
}

test "traveling bottles are left out of the spare room" {
  // The lane is 5570 mm, which is 79.6 bottles long and has 37.1 bottles traveling on it.
  expect capacity_of([belt(4000), bend(:left)], oval)
    == :counted(Room { holds: 79, traveling: 38, reserve: 0, spare: 41, supply: 37 })
}

test "a table adds whole rows on each side of its lane, less its reserve" {
  // Each 440 mm side takes 8 rows of 28, so 448 wait beside a lane of 28.
  expect capacity_of([holding(2000, 980, reserve: 10)], oval)
    == :counted(Room { holds: 476, traveling: 14, reserve: 44, spare: 418, supply: 57 })
}

test "machines that touch have no room between them" {
  expect capacity_of([], oval)
    == :counted(Room { holds: 0, traveling: 0, reserve: 0, spare: 0, supply: 0 })
}

test "bottles that already touch leave no room, and any faster is flagged" {
  touching = Bottle { ..oval, length: 150 }
  expect capacity_of([belt(1000)], touching)
    == :counted(Room { holds: 6, traveling: 6, reserve: 0, spare: 0, supply: 6 })
  expect capacity_of([belt(1000)], Bottle { ..touching, per_minute: 121 }) == :belts_too_slow
}

// In the bend, its corners need 0.6 mm more.
test "a bottle passes a straight lane of its own width, and a bend that clears its corners, and no less" {
  floor = between_machines([belt(1000), bend(:right), holding(1000, 800)])
  id = each(1..=5)
  needed = if id == 3 { 51 } else { 50 }
  snug = changed(floor, id, it => it.lane_width = needed)
  tight = changed(floor, id, it => it.lane_width = needed - 1)
  expect capacity(routes_on(snug)[0], oval) is :counted(_)
  expect capacity(routes_on(tight)[0], oval) == :too_wide([tight.pieces[id - 1]])
}

test "on a ring, a narrow machine that's at both ends of its route is named once" {
  floor = changed(ring([machine("A")], [belt(2000)]), 1, it => it.lane_width = 49)
  expect capacity(routes_on(floor)[0], oval) == :too_wide([floor.pieces[0]])
}

test "cutting a belt in two changes no count" (first: Length, second: Length, bottle: Bottle) {
  whole = Length.of(first + second) else return
  :counted(room) = capacity_of([belt(whole)], bottle) else return
  expect capacity_of([belt(first), belt(second)], bottle) == :counted(room)
}

// A plain model, which moves every bottle along a belt whose far end is shut, and counts how many
// more get on. Each is known by where its front is. Lengths are scaled by the rate to keep them
// whole.
fn bottles_fed_until_blocked(belt_length: Int, bottle: Bottle) -> Int {
  (end, size, step) =
    (belt_length * bottle.per_minute, bottle.length * bottle.per_minute, bottle.belt_speed * 1000)
  var fronts = List<Int>(), front = end
  while front >= size {
    fronts.push(front)
    front -= step
  }

  var fed = 0
  loop {
    var limit = end
    for edit position in fronts {
      position = min(position + step, limit)
      limit = position - size
    }

    front = min(front + step, limit)
    if front < size { return fed }
    fronts.push(front)
    front -= step
    fed += 1
  }
}

type ShortLength = Int where 100 <= it <= 4000

test "a belt that's filled bottle by bottle takes its spare room, and at most one more" (
  length: ShortLength,
  bottle: Bottle,
) {
  :counted(room) = capacity_of([belt(length)], Bottle { ..bottle, width: 50 }) else return
  expect room.spare <= bottles_fed_until_blocked(length, bottle) <= room.spare + 1
}
