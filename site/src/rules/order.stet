// The conveyor pieces to order.
import csv
import ./piece { Piece }
import ./pose { Side }
import ./wording { meters }

// What a supplier needs to know of a conveyor. Where it stands and how full it's kept don't matter.
pub type Build =
  | belt(length: Int)
  | bend(side: Side, radius: Int)
  | holding(length: Int, width: Int)

pub data Part { build: Build, lane_width: Int }

pub data OrderLine { part: Part, quantity: Int }

// A machine isn't a conveyor, so it has none.
fn part_of(piece: Piece) -> Part? {
  build: Build = match piece.shape {
    :machine(_) => return none
    :belt(belt) => :belt(belt.length)
    :bend(bend) => :bend(bend.side, bend.radius)
    :holding(holding) => :holding(holding.length, holding.width)
  }

  Part { build, lane_width: piece.lane_width }
}

// A piece that's given other sizes is no longer the one that's on site.
pub fn in_place_of(original: Piece, changed: Piece) -> Piece {
  Piece { ..changed, is_on_site: original.is_on_site and part_of(original) == part_of(changed) }
}

pub fn order_for(conveyors: [Piece]) -> List<OrderLine> {
  // Each part is listed once, as many times as it's missing, and no missing part is left out.
  claim every i, a in result {
    every j, b in result { i == j or a.part != b.part }
  }

  claim every line in result {
    line.quantity == missing(conveyors, line.part) and line.quantity > 0
  }

  claim every piece in conveyors {
    if not piece.is_on_site and part_of(piece) is some(part) {
      any line in result { line.part == part }
    }
  }

  var lines = List<OrderLine>()
  for piece in conveyors {
    part = part_of(piece) else continue
    if piece.is_on_site or lines.any(line => line.part == part) { continue }
    lines.push(OrderLine { part, quantity: missing(conveyors, part) })
  }

  lines
}

fn missing(conveyors: [Piece], part: Part) -> Int {
  conveyors.count(piece => not piece.is_on_site and part_of(piece) == part)
}

pub fn Part.name(self) -> Text {
  match @build {
    :belt(_) => "Straight belt"
    :bend(side, _) => "90° bend, {side.name}"
    :holding(_, _) => "Holding table"
  }
}

pub fn Part.size(self) -> Text {
  match @build {
    :belt(length) => meters(length)
    :bend(_, radius) => "{meters(radius)} radius"
    :holding(length, width) => "{meters(length)} × {meters(width)}"
  }
}

// Tables come first, then belts, then bends, with the largest of each kind at the top.
pub fn Part.sort_key(self) -> (Int, Int) {
  match @build {
    :holding(length, _) => (0, -length)
    :belt(length) => (1, -length)
    :bend(_, radius) => (2, -radius)
  }
}

pub fn as_csv(lines: [OrderLine]) -> Text {
  var writer = csv.Writer.for_people(',')
  writer.write_row(["Piece", "Size", "Lane (mm)", "Quantity"])
  for line in lines {
    writer.write_row([
      line.part.name(),
      line.part.size(),
      "{line.part.lane_width}",
      "{line.quantity}",
    ])
  }

  // Excel needs this mark to read the file as UTF-8.
  "\u{feff}{writer.take_text()}"
}
