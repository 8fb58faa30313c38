// The floor space that pieces take up.
import ./piece { Piece }
import ./pose { Pose }

const machine_width = 1200

// A conveyor's frame sticks out this far on each side of its lane.
const frame_margin = 70

pub data Area { left: Int, top: Int, right: Int, bottom: Int }

fn Area.between(a: Pose, b: Pose) -> Area {
  Area { left: min(a.x, b.x), top: min(a.y, b.y), right: max(a.x, b.x), bottom: max(a.y, b.y) }
}

pub fn Area.grown(self, margin: Int) -> Area {
  Area {
    left: @left - margin,
    top: @top - margin,
    right: @right + margin,
    bottom: @bottom + margin,
  }
}

// Areas that only touch don't overlap.
pub fn Area.overlaps(self, other: Area) -> Bool {
  @left < other.right and other.left < @right and @top < other.bottom and other.top < @bottom
}

pub fn overall_width(piece: Piece) -> Int {
  claim if piece.shape is :holding(holding) { result == holding.width }

  match piece.shape {
    :machine(_) => machine_width
    :holding(holding) => holding.width
    :belt(_) | :bend(_) => piece.lane_width + 2 * frame_margin
  }
}

// The smallest rectangle round a piece.
pub fn bounds(piece: Piece) -> Area {
  half = overall_width(piece) / 2
  if piece.shape is :bend(bend) {
    outward = -bend.side.sign * half
    return Area.between(piece.inlet.stepped(0, outward), piece.outlet().stepped(0, outward))
  }

  Area.between(piece.inlet.stepped(0, -half), piece.outlet().stepped(0, half))
}

pub fn bounds_of_all(pieces: [Piece]) -> Area? {
  areas = pieces.map(bounds)
  Area {
    left: try areas.map(it => it.left).min(),
    top: try areas.map(it => it.top).min(),
    right: try areas.map(it => it.right).max(),
    bottom: try areas.map(it => it.bottom).max(),
  }
}

pub data Point { x: F64, y: F64 }

// The point that's `along` the lane from the inlet, and this far to the `right` of its center line.
pub fn point_on(piece: Piece, along: F64, right: F64 = 0.0) -> Point {
  (ahead, across) = if piece.shape is :bend(bend) {
    (radius, sign) = (F64(bend.radius), F64(bend.side.sign))
    (angle, arm) = (along / radius, radius - sign * right)
    (arm * angle.sin(), sign * (radius - arm * angle.cos()))
  } else {
    (along, right)
  }

  (dx, dy) = (F64(piece.inlet.heading.dx), F64(piece.inlet.heading.dy))
  Point {
    x: F64(piece.inlet.x) + ahead * dx - across * dy,
    y: F64(piece.inlet.y) + ahead * dy + across * dx,
  }
}

pub fn middle_of(piece: Piece) -> Point { point_on(piece, F64(piece.lane_length()) / 2.0) }

pub fn colliding(pieces: [Piece]) -> List<Piece> {
  areas = pieces.map(bounds)
  var found = List<Piece>()
  for i, piece in pieces {
    // Comparing the bounds first rules out nearly every pair, cheaply.
    for j, other in pieces {
      if areas[i].overlaps(areas[j]) and collide(piece, other) {
        found.push(piece)
        break
      }
    }
  }

  found
}

// Whether two different pieces need the same floor.
pub fn collide(a: Piece, b: Piece) -> Bool {
  claim if a.shape is not :bend(_) { result == is_in_the_way(b, a) }

  // The harm would be to miss an overlap, however small.
  claim every x: Int {
    every y: Int {
      if a.id != b.id and covers(a, x, y) and covers(b, x, y) { result }
    }
  }

  if a.id == b.id { return false }
  others = solid_areas(b)
  solid_areas(a).any(area => others.any(other => area.overlaps(other)))
}

// Whether this point of the floor is inside a piece's outline. This uses none of the areas that the
// code compares, so that a slip in those can't change it too.
spec fn covers(piece: Piece, x: Int, y: Int) -> Bool {
  (east, south, heading) = (x - piece.inlet.x, y - piece.inlet.y, piece.inlet.heading)
  (ahead, right) = match heading {
    :east => (east, south)
    :south => (south, -east)
    :west => (-east, -south)
    :north => (-south, east)
  }

  half = overall_width(piece) / 2
  :bend(bend) = piece.shape else return 0 < ahead < piece.lane_length() and -half < right < half

  // A bend is a quarter of a ring, whose center is one radius to the side of its inlet.
  outward = bend.radius - (if bend.side == :right { right } else { -right })
  (inner, outer) = (bend.radius - half, bend.radius + half)
  ahead > 0 and outward > 0 and inner * inner < ahead * ahead + outward * outward < outer * outer
}

pub spec fn is_in_the_way(other: Piece, straight: Piece) -> Bool {
  other.id != straight.id and any area in solid_areas(other) { lies_over(straight, area) }
}

// A straight piece takes a strip of its own length and width, ahead of its inlet.
spec fn lies_over(straight: Piece, area: Area) -> Bool {
  (x, y) = (straight.inlet.x, straight.inlet.y)
  (length, half) = (straight.lane_length(), overall_width(straight) / 2)
  (left, top, right, bottom) = match straight.inlet.heading {
    :east => (x, y - half, x + length, y + half)
    :south => (x - half, y, x + half, y + length)
    :west => (x - length, y - half, x, y + half)
    :north => (x - half, y - length, x + half, y)
  }

  left < area.right and area.left < right and top < area.bottom and area.top < bottom
}

// A bend leaves most of its bounds clear, so it's taken as a string of squares along its arc.
fn solid_areas(piece: Piece) -> List<Area> {
  if piece.shape is not :bend(_) { return [bounds(piece)] }
  half = min(overall_width(piece) / 3, piece.lane_length() / 4)
  var squares = List<Area>(), along = 2 * half
  while along <= piece.lane_length() - 2 * half {
    point = point_on(piece, F64(along))
    (x, y) = (nearest(point.x), nearest(point.y))
    squares.push(Area { left: x, top: y, right: x, bottom: y }.grown(half))
    along += half
  }

  squares
}

fn nearest(millimeters: F64) -> Int {
  millimeters.round().to_int() else panic("the floor is finite")
}
