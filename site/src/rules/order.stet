// The conveyor pieces to order.
import csv
import ./bottle { Bottle }
import ./passage { is_too_narrow, jams_in }
import ./piece { Piece }
import ./pose { Side }
import ./wording { meters }

// What a supplier needs to know of a conveyor. Where it stands and how full it's kept don't matter.
pub type Build =
  | belt(length: Int)
  | bend(side: Side, radius: Int)
  | holding(length: Int, width: Int)

pub data Part { build: Build, lane_width: Int }

// `too_narrow_for` has the sizes that can't pass this part, and `overlapping` has those of the
// line's pieces that overlap another piece.
pub data OrderLine {
  part: Part,
  quantity: Int,
  too_narrow_for: List<Bottle>,
  overlapping: List<Piece>,
}

// A machine isn't a conveyor, so it has none.
fn part_of(piece: Piece) -> Part? {
  claim (result is none) == (piece.shape is :machine(_))
  claim every part: Part { part.describes(piece) == (result == part) }

  build: Build = match piece.shape {
    :machine(_) => return none
    :belt(belt) => :belt(belt.length)
    :bend(bend) => :bend(bend.side, bend.radius)
    :holding(holding) => :holding(holding.length, holding.width)
  }

  Part { build, lane_width: piece.lane_width }
}

// Whether a supplier who sent this part would have sent this piece. The claims use this in place of
// part_of, so that a slip there can't change them too.
spec fn Part.describes(self, piece: Piece) -> Bool {
  @lane_width == piece.lane_width and match (@build, piece.shape) {
    (:belt(length), :belt(belt)) => length == belt.length
    (:bend(side, radius), :bend(bend)) => side == bend.side and radius == bend.radius
    (:holding(length, width), :holding(holding)) =>
      length == holding.length and width == holding.width
    else => false
  }
}

// A piece that's given other sizes is no longer the one that's on site.
pub fn in_place_of(original: Piece, changed: Piece) -> Piece {
  claim result == Piece { ..changed, is_on_site: result.is_on_site }
  claim if part_of(changed) is some(part) {
    result.is_on_site == (original.is_on_site and part.describes(original))
  }

  Piece { ..changed, is_on_site: original.is_on_site and part_of(original) == part_of(changed) }
}

// `colliding` has each piece of the floor that overlaps another.
pub fn order_for(conveyors: [Piece], bottles: [Bottle], colliding: [Piece]) -> List<OrderLine> {
  // Each part is listed once, as many times as it's missing, and no missing part is left out.
  claim every i, a in result {
    every j, b in result { i == j or a.part != b.part }
  }

  claim every line in result {
    line.quantity > 0
      and line.quantity
        == conveyors.count(piece => not piece.is_on_site and line.part.describes(piece))
  }

  claim every piece in conveyors {
    if not piece.is_on_site and piece.shape is not :machine(_) {
      any line in result { line.part.describes(piece) }
    }
  }

  // A line has every size that would jam in any one of its pieces, and no other, in the same order.
  claim every line in result {
    every piece in conveyors {
      if line.part.describes(piece) {
        line.too_narrow_for == bottles.filter(bottle => jams_in(piece, bottle))
      }
    }
  }

  claim every line in result {
    line.overlapping == conveyors.filter(
      piece => not piece.is_on_site and line.part.describes(piece) and colliding.has(piece)
    )
  }

  // The harm would be to buy a piece that won't work without a word, or to doubt a sound one.
  claim every line in result {
    line.is_sound() == every piece in conveyors {
      piece.is_on_site or not line.part.describes(piece) or is_fit(piece, bottles, colliding)
    }
  }

  claim every line in result {
    line.pieces_to_check() == conveyors.count(
      piece => not piece.is_on_site
        and line.part.describes(piece)
        and not is_fit(piece, bottles, colliding)
    )
  }

  var lines = List<OrderLine>()
  for piece in conveyors {
    part = part_of(piece) else continue
    if piece.is_on_site or lines.any(line => line.part == part) { continue }
    lines.push(OrderLine {
      part,
      quantity: missing(conveyors, part),
      too_narrow_for: bottles.filter(bottle => is_too_narrow(piece, bottle)),
      overlapping: conveyors.filter(
        other => not other.is_on_site and part_of(other) == part and colliding.has(other)
      ),
    })
  }

  lines
}

spec fn is_fit(piece: Piece, bottles: [Bottle], colliding: [Piece]) -> Bool {
  not colliding.has(piece) and every bottle in bottles { not jams_in(piece, bottle) }
}

spec fn OrderLine.is_sound(self) -> Bool { @too_narrow_for.is_empty() and @overlapping.is_empty() }

fn missing(conveyors: [Piece], part: Part) -> Int {
  claim result == conveyors.count(piece => not piece.is_on_site and part.describes(piece))

  conveyors.count(piece => not piece.is_on_site and part_of(piece) == part)
}

// A piece that has both faults counts once.
pub fn OrderLine.pieces_to_check(self) -> Int {
  if @too_narrow_for.is_empty() { @overlapping.size } else { @quantity }
}

// The words in the last column of the list, and of its file.
pub fn OrderLine.faults(self) -> Text {
  claim result.is_empty() == @is_sound()

  var words = ""
  if not @too_narrow_for.is_empty() {
    words.add("Too narrow for {@too_narrow_for.map(bottle => Text(bottle.name)).join(", ")}")
  }

  if not @overlapping.is_empty() {
    if not words.is_empty() { words.add(". ") }
    words.add("Overlapping: {@overlapping.map(piece => piece.name()).join(", ")}")
  }

  words
}

pub fn Part.name(self) -> Text {
  match @build {
    :belt(_) => "Straight belt"
    :bend(side, _) => "90° bend, {side.name}"
    :holding(_, _) => "Holding table"
  }
}

pub fn Part.size(self) -> Text {
  match @build {
    :belt(length) => meters(length)
    :bend(_, radius) => "{meters(radius)} radius"
    :holding(length, width) => "{meters(length)} × {meters(width)}"
  }
}

// A number that sorts as the figures of `size` do. No table is 10 m wide.
pub fn Part.size_rank(self) -> Int {
  match @build {
    :belt(length) => length * 10_000
    :bend(_, radius) => radius * 10_000
    :holding(length, width) => length * 10_000 + width
  }
}

// Tables come first, then belts, then bends, with the largest of each kind at the top.
pub fn Part.sort_key(self) -> (Int, Int) {
  match @build {
    :holding(length, _) => (0, -length)
    :belt(length) => (1, -length)
    :bend(_, radius) => (2, -radius)
  }
}

// Excel that's set up for Brazil splits cells at semicolons.
pub fn as_csv(lines: [OrderLine]) -> Text {
  var writer = csv.Writer.for_people(';')
  writer.write_row(["Piece", "Size", "Lane (mm)", "Quantity", "Check"])
  for line in lines {
    writer.write_row([
      line.part.name(),
      line.part.size(),
      "{line.part.lane_width}",
      "{line.quantity}",
      line.faults(),
    ])
  }

  // Excel needs this mark to read the file as UTF-8.
  "\u{feff}{writer.take_text()}"
}
