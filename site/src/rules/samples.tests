// Short ways for tests to build a floor.
import ./bottle { Bottle }
import ./floor { Floor }
import ./piece {
  Belt, Bend, HoldingTable, Length, Machine, Name, Percent, Piece, Shape, TableWidth,
}
import ./pose { Pose, Side }

pub fn machine(name: Name) -> Shape { :machine(Machine { name, length: 2000 }) }
pub fn belt(length: Length) -> Shape { :belt(Belt { length }) }
pub fn bend(side: Side) -> Shape { :bend(Bend { side, radius: 1000 }) }

pub fn holding(length: Length, width: TableWidth, reserve: Percent = 0) -> Shape {
  :holding(HoldingTable { length, width, reserve })
}

// Joins the shapes end to end, going east from the center. They're numbered from 1, and their
// lanes are 100 mm wide.
pub fn line(shapes: [Shape]) -> Floor {
  var pieces = List<Piece>(), inlet = Pose { x: 0, y: 0 }
  for i, shape in shapes {
    piece = Piece { id: i + 1, inlet, shape, lane_width: 100 }
    inlet = piece.outlet()
    pieces.push(piece)
  }

  Floor.from_pieces(pieces)
}

pub fn changed(floor: Floor, id: Int, change: fn(edit Piece)) -> Floor {
  var pieces = floor.pieces
  change(edit pieces[id - 1])
  Floor.from_pieces(pieces)
}

// Two of these pass each second, 150 mm apart.
pub const oval = Bottle { name: "Oval", width: 50, length: 70, per_minute: 120, belt_speed: 18 }
