// The floor space that pieces take up.
import ./piece { Bend, Piece }
import ./pose { Pose }

const machine_width = 1200

// A conveyor's frame sticks out this far on each side of its lane.
const frame_margin = 70

pub data Area { left: Int, top: Int, right: Int, bottom: Int }

fn Area.between(a: Pose, b: Pose) -> Area {
  Area { left: min(a.x, b.x), top: min(a.y, b.y), right: max(a.x, b.x), bottom: max(a.y, b.y) }
}

pub fn Area.grown(self, margin: Int) -> Area {
  Area {
    left: @left - margin,
    top: @top - margin,
    right: @right + margin,
    bottom: @bottom + margin,
  }
}

// Areas that only touch don't overlap.
pub fn Area.overlaps(self, other: Area) -> Bool {
  @left < other.right and other.left < @right and @top < other.bottom and other.top < @bottom
}

pub fn overall_width(piece: Piece) -> Int {
  claim if piece.shape is :holding(holding) { result == holding.width }

  match piece.shape {
    :machine(_) => machine_width
    :holding(holding) => holding.width
    :belt(_) | :bend(_) => piece.lane_width + 2 * frame_margin
  }
}

// The smallest rectangle round a piece.
pub fn bounds(piece: Piece) -> Area {
  half = overall_width(piece) / 2
  if piece.shape is :bend(bend) {
    outward = -bend.side.sign * half
    return Area.between(piece.inlet.stepped(0, outward), piece.outlet().stepped(0, outward))
  }

  Area.between(piece.inlet.stepped(0, -half), piece.outlet().stepped(0, half))
}

pub fn bounds_of_all(pieces: [Piece]) -> Area? {
  areas = pieces.map(bounds)
  Area {
    left: try areas.map(it => it.left).min(),
    top: try areas.map(it => it.top).min(),
    right: try areas.map(it => it.right).max(),
    bottom: try areas.map(it => it.bottom).max(),
  }
}

pub data Point { x: F64, y: F64 }

// The point that's `along` the lane from the inlet, and this far to the `right` of its center line.
pub fn point_on(piece: Piece, along: F64, right: F64 = 0.0) -> Point {
  (ahead, across) = if piece.shape is :bend(bend) {
    (radius, sign) = (F64(bend.radius), F64(bend.side.sign))
    (angle, arm) = (along / radius, radius - sign * right)
    (arm * angle.sin(), sign * (radius - arm * angle.cos()))
  } else {
    (along, right)
  }

  (dx, dy) = (F64(piece.inlet.heading.dx), F64(piece.inlet.heading.dy))
  Point {
    x: F64(piece.inlet.x) + ahead * dx - across * dy,
    y: F64(piece.inlet.y) + ahead * dy + across * dx,
  }
}

pub fn middle_of(piece: Piece) -> Point { point_on(piece, F64(piece.lane_length()) / 2.0) }

pub fn colliding(pieces: [Piece]) -> List<Piece> {
  // A piece is listed exactly when it collides with another.
  claim every piece in result {
    any other in pieces {
      if collide(piece, other) returns is_hit { is_hit }
    }
  }

  claim every piece in pieces {
    every other in pieces {
      if collide(piece, other) returns is_hit and is_hit { result.has(piece) }
    }
  }

  areas = pieces.map(bounds)
  var found = List<Piece>()
  for i, piece in pieces {
    // Comparing the bounds first rules out nearly every pair, cheaply.
    for j, other in pieces {
      if areas[i].overlaps(areas[j]) and collide(piece, other) {
        found.push(piece)
        break
      }
    }
  }

  found
}

// Whether two different pieces need the same floor.
pub fn collide(a: Piece, b: Piece) -> Bool {
  claim if a.shape is not :bend(_) { result == is_in_the_way(b, a) }
  claim if result { bounds(a).overlaps(bounds(b)) }

  // The harm would be to miss an overlap, however small.
  claim every x: Int {
    every y: Int {
      if a.id != b.id and covers(a, x, y) and covers(b, x, y) { result }
    }
  } by {
    if covers(a, x, y) { a_covered_point_is_in_bounds(a, x, y) }
  }

  if a.id == b.id { return false }
  if a.shape is not :bend(_) { return stands_on(b, bounds(a)) }
  if b.shape is not :bend(_) { return stands_on(a, bounds(b)) }
  meet_in(bounds(a), a, b)
}

// Whether a piece takes up any part of an area.
fn stands_on(piece: Piece, area: Area) -> Bool {
  proved require area.left < area.right and area.top < area.bottom
  claim result == takes_up(piece, area.left, area.top, area.right, area.bottom)
  claim every x in area.left..area.right {
    every y in area.top..area.bottom {
      if covers(piece, x, y) { result }
    }
  } by {
    if covers(piece, x, y) { a_covered_point_is_in_bounds(piece, x, y) }
  }

  box = bounds(piece)
  if not box.overlaps(area) { return false }
  :bend(bend) = piece.shape else return true

  center = piece.inlet.stepped(0, bend.side.sign * bend.radius)
  prove (center.x, center.y) == center_of(piece.inlet, bend)
  (near_x, far_x) = squared_reach(center.x, max(area.left, box.left), min(area.right, box.right))
  (near_y, far_y) = squared_reach(center.y, max(area.top, box.top), min(area.bottom, box.bottom))
  half = overall_width(piece) / 2
  (inner, outer) = (bend.radius - half, bend.radius + half)
  near_x + near_y < outer * outer and far_x + far_y > inner * inner
}

// The squared distances from `center` to the nearest and the furthest place from `low` to `high`.
fn squared_reach(center: Int, low: Int, high: Int) -> (Int, Int) {
  proved require low <= high
  claim every n in low..=high { result.0 <= squared_gap(n, center) <= result.1 }
  claim any n in low..=high { squared_gap(n, center) == result.0 }
  claim any n in low..=high { squared_gap(n, center) == result.1 }

  nearest = center.clamp(low, high)
  furthest = if center - low > high - center { low } else { high }
  ((nearest - center) * (nearest - center), (furthest - center) * (furthest - center))
}

// Whether two bends both stand on some square millimeter of an area.
fn meet_in(area: Area, a: Piece, b: Piece) -> Bool {
  proved require area.left < area.right and area.top < area.bottom
  claim if result { bounds(b).overlaps(area) }
  claim every x in area.left..area.right {
    every y in area.top..area.bottom {
      if covers(a, x, y) and covers(b, x, y) { result }
    }
  }

  if not (stands_on(a, area) and stands_on(b, area)) { return false }
  (across, down) = (area.right - area.left, area.bottom - area.top)
  if across == 1 and down == 1 { return true }
  (first, second) = if across >= down {
    middle = area.left + across / 2
    (Area { ..area, right: middle }, Area { ..area, left: middle })
  } else {
    middle = area.top + down / 2
    (Area { ..area, bottom: middle }, Area { ..area, top: middle })
  }

  meet_in(first, a, b) or meet_in(second, a, b)
}

// A straight piece takes a strip of its own length and width, ahead of its inlet.
pub spec fn is_in_the_way(other: Piece, straight: Piece) -> Bool {
  (x, y) = (straight.inlet.x, straight.inlet.y)
  (length, half) = (straight.lane_length(), overall_width(straight) / 2)
  (left, top, right, bottom) = match straight.inlet.heading {
    :east => (x, y - half, x + length, y + half)
    :south => (x - half, y, x + half, y + length)
    :west => (x - length, y - half, x, y + half)
    :north => (x - half, y - length, x + half, y)
  }

  other.id != straight.id and takes_up(other, left, top, right, bottom)
}

// Within its bounds, a bend is a ring. A rectangle misses that only if it's all outside or all
// inside.
spec fn takes_up(piece: Piece, left: Int, top: Int, right: Int, bottom: Int) -> Bool {
  box = bounds(piece)
  if right <= box.left or box.right <= left or bottom <= box.top or box.bottom <= top {
    return false
  }

  :bend(bend) = piece.shape else return true
  (west, east) = (max(left, box.left), min(right, box.right))
  (north, south) = (max(top, box.top), min(bottom, box.bottom))
  half = overall_width(piece) / 2
  (inner, outer) = (bend.radius - half, bend.radius + half)
  is_reached = any x in west..=east {
    any y in north..=south { squared_from_center(piece.inlet, bend, x, y) < outer * outer }
  }

  is_reached and any x in west..=east {
    any y in north..=south { squared_from_center(piece.inlet, bend, x, y) > inner * inner }
  }
}

// Whether this point of the floor is inside a piece's outline. This uses none of the areas that the
// code compares, so that a slip in those can't change it too.
spec fn covers(piece: Piece, x: Int, y: Int) -> Bool {
  (east, south) = (x - piece.inlet.x, y - piece.inlet.y)
  (ahead, right) = match piece.inlet.heading {
    :east => (east, south)
    :south => (south, -east)
    :west => (-east, -south)
    :north => (-south, east)
  }

  half = overall_width(piece) / 2
  :bend(bend) = piece.shape else return 0 < ahead < piece.lane_length() and -half < right < half

  // A bend is a quarter of a ring.
  (inner, outer) = (bend.radius - half, bend.radius + half)
  ahead > 0
    and (if bend.side == :right { right } else { -right }) < bend.radius
    and inner * inner < squared_from_center(piece.inlet, bend, x, y) < outer * outer
}

// A bend's center is one radius to the side of its inlet.
spec fn center_of(inlet: Pose, bend: Bend) -> (Int, Int) {
  right = if bend.side == :right { bend.radius } else { -bend.radius }
  match inlet.heading {
    :east => (inlet.x, inlet.y + right)
    :south => (inlet.x - right, inlet.y)
    :west => (inlet.x, inlet.y - right)
    :north => (inlet.x + right, inlet.y)
  }
}

spec fn squared_from_center(inlet: Pose, bend: Bend, x: Int, y: Int) -> Int {
  squared_gap(x, center_of(inlet, bend).0) + squared_gap(y, center_of(inlet, bend).1)
}

spec fn squared_gap(a: Int, b: Int) -> Int { (a - b) * (a - b) }

proof fn a_covered_point_is_in_bounds(piece: Piece, x: Int, y: Int) {
  require covers(piece, x, y)
  claim if bounds(piece) returns box { box.left < x < box.right and box.top < y < box.bottom }

  if piece.shape is :bend(bend) {
    (center_x, center_y) = center_of(piece.inlet, bend)
    outer = bend.radius + overall_width(piece) / 2
    a_circle_is_in_its_square(x - center_x, y - center_y, outer)
  }
}

proof fn a_circle_is_in_its_square(x: Int, y: Int, radius: Int) {
  require radius > 0
  claim if x * x + y * y < radius * radius { -radius < x < radius and -radius < y < radius }
}
