// The conveyor pieces to order.
import csv
import ./piece { Piece }
import ./pose { Side }
import ./wording { meters }

// What a supplier needs to know of a conveyor. Where it stands and how full it's kept don't matter.
pub type Build =
  | belt(length: Int)
  | bend(side: Side, radius: Int)
  | holding(length: Int, width: Int)

pub data Part { build: Build, lane_width: Int }

pub data OrderLine { part: Part, quantity: Int }

// A machine isn't a conveyor, so it has none.
fn part_of(piece: Piece) -> Part? {
  claim (result is none) == (piece.shape is :machine(_))
  claim every part: Part { part.describes(piece) == (result == part) }

  build: Build = match piece.shape {
    :machine(_) => return none
    :belt(belt) => :belt(belt.length)
    :bend(bend) => :bend(bend.side, bend.radius)
    :holding(holding) => :holding(holding.length, holding.width)
  }

  Part { build, lane_width: piece.lane_width }
}

// Whether a supplier who sent this part would have sent this piece. The claims use this in place of
// part_of, so that a slip there can't change them too.
spec fn Part.describes(self, piece: Piece) -> Bool {
  @lane_width == piece.lane_width and match (@build, piece.shape) {
    (:belt(length), :belt(belt)) => length == belt.length
    (:bend(side, radius), :bend(bend)) => side == bend.side and radius == bend.radius
    (:holding(length, width), :holding(holding)) =>
      length == holding.length and width == holding.width
    else => false
  }
}

// A piece that's given other sizes is no longer the one that's on site.
pub fn in_place_of(original: Piece, changed: Piece) -> Piece {
  claim result == Piece { ..changed, is_on_site: result.is_on_site }
  claim if part_of(changed) is some(part) {
    result.is_on_site == (original.is_on_site and part.describes(original))
  }

  Piece { ..changed, is_on_site: original.is_on_site and part_of(original) == part_of(changed) }
}

pub fn order_for(conveyors: [Piece]) -> List<OrderLine> {
  // Each part is listed once, as many times as it's missing, and no missing part is left out.
  claim every i, a in result {
    every j, b in result { i == j or a.part != b.part }
  }

  claim every line in result {
    line.quantity > 0
      and line.quantity
        == conveyors.count(piece => not piece.is_on_site and line.part.describes(piece))
  }

  claim every piece in conveyors {
    if not piece.is_on_site and piece.shape is not :machine(_) {
      any line in result { line.part.describes(piece) }
    }
  }

  var lines = List<OrderLine>()
  for piece in conveyors {
    part = part_of(piece) else continue
    if piece.is_on_site or lines.any(line => line.part == part) { continue }
    lines.push(OrderLine { part, quantity: missing(conveyors, part) })
  }

  lines
}

fn missing(conveyors: [Piece], part: Part) -> Int {
  claim result == conveyors.count(piece => not piece.is_on_site and part.describes(piece))

  conveyors.count(piece => not piece.is_on_site and part_of(piece) == part)
}

pub fn Part.name(self) -> Text {
  match @build {
    :belt(_) => "Straight belt"
    :bend(side, _) => "90° bend, {side.name}"
    :holding(_, _) => "Holding table"
  }
}

pub fn Part.size(self) -> Text {
  match @build {
    :belt(length) => meters(length)
    :bend(_, radius) => "{meters(radius)} radius"
    :holding(length, width) => "{meters(length)} × {meters(width)}"
  }
}

// A number that sorts as the figures of `size` do. No table is 10 m wide.
pub fn Part.size_rank(self) -> Int {
  match @build {
    :belt(length) => length * 10_000
    :bend(_, radius) => radius * 10_000
    :holding(length, width) => length * 10_000 + width
  }
}

// Tables come first, then belts, then bends, with the largest of each kind at the top.
pub fn Part.sort_key(self) -> (Int, Int) {
  match @build {
    :holding(length, _) => (0, -length)
    :belt(length) => (1, -length)
    :bend(_, radius) => (2, -radius)
  }
}

// Excel that's set up for Brazil splits cells at semicolons.
pub fn as_csv(lines: [OrderLine]) -> Text {
  var writer = csv.Writer.for_people(';')
  writer.write_row(["Piece", "Size", "Lane (mm)", "Quantity"])
  for line in lines {
    writer.write_row([
      line.part.name(),
      line.part.size(),
      "{line.part.lane_width}",
      "{line.quantity}",
    ])
  }

  // Excel needs this mark to read the file as UTF-8.
  "\u{feff}{writer.take_text()}"
}
