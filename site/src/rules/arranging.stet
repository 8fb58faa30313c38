// Changing a floor. Each change returns a new floor, or fails with a Refusal. A chain is a list of
// pieces in which each feeds the next.
import ./floor { Floor }
import ./piece { Length, Piece }
import ./pose { Pose }

// Replaces the pieces that have these ids, and adds any that are new.
pub fn with_pieces(floor: Floor, placed: [Piece]) -> Floor {
  claim if succeeds and placed.all_distinct(piece => piece.id) {
    every piece in placed { result.pieces.has(piece) }
  }

  claim if succeeds {
    every piece in floor.pieces {
      result.pieces.has(piece) or any other in placed { other.id == piece.id }
    }
  }

  claim if succeeds {
    every piece in result.pieces { floor.pieces.has(piece) or placed.has(piece) }
  }

  var pieces = floor.pieces
  for piece in placed {
    if pieces.find_where(other => other.id == piece.id) is some(index) {
      pieces[index] = piece
    } else {
      pieces.push(piece)
    }
  }

  Floor.from_pieces(pieces)
}

pub fn without_pieces(floor: Floor, removed: [Piece]) -> Floor {
  Floor.from_pieces(floor.pieces.filter(piece => removed.all(other => other.id != piece.id)))
}

// The number of a removed piece is used again, which keeps names such as "Belt 7" short.
pub fn unused_id(floor: Floor) -> Int {
  var id = 1
  while floor.pieces.any(piece => piece.id == id) { id += 1 }
  id
}

// Everything that's joined downstream of a piece, through any machines.
pub fn followers(floor: Floor, piece: Piece) -> List<Piece> {
  var chain = List<Piece>(), end = piece.outlet()
  for _ in floor.pieces {
    next = floor.starting_at(end) else break
    if next.id == piece.id { break }
    end = next.outlet()
    chain.push(next)
  }

  chain
}

// Puts `replacements` end to end where `piece` starts. What was downstream of it moves along, and
// stays joined.
pub fn spliced(floor: Floor, piece: Piece, take replacements: List<Piece>) -> Floor {
  with_pieces(floor, laid_from(replacements + followers(floor, piece), piece.inlet))
}

spec fn is_chain(pieces: [Piece]) -> Bool {
  every i in 1..pieces.size { pieces[i - 1].feeds(pieces[i]) }
}

fn laid_from(pieces: [Piece], inlet: Pose) -> List<Piece> {
  claim result.size == pieces.size and is_chain(result)
  claim if result.first() is some(first) { first.inlet == inlet }

  var chain = List<Piece>()
  for piece in pieces {
    chain.push(piece.starting_at(chain.last()?.outlet() else inlet))
  }

  chain
}

fn laid_to(pieces: [Piece], outlet: Pose) -> List<Piece> {
  claim result.size == pieces.size and is_chain(result)
  claim if result.last() is some(last) { last.outlet() == outlet }

  var chain = List<Piece>()
  for piece in reverse pieces {
    chain.insert(0, piece.ending_at(chain.first()?.inlet else outlet))
  }

  chain
}

pub fn open_outlets(floor: Floor) -> List<Pose> {
  inlets = Set.of(floor.pieces.map(piece => piece.inlet))
  floor.pieces.map(piece => piece.outlet()).filter(outlet => not inlets.has(outlet))
}

pub fn open_inlets(floor: Floor) -> List<Pose> {
  outlets = Set.of(floor.pieces.map(piece => piece.outlet()))
  floor.pieces.map(piece => piece.inlet).filter(inlet => not outlets.has(inlet))
}

// Moves and turns a chain so that its inlet meets an open outlet, or its outlet meets an open
// inlet, whichever is nearer. Returns none if there's neither within `radius`.
pub fn snapped(floor: Floor, chain: [Piece], radius: Int) -> List<Piece>? {
  (inlet, outlet) = ((try chain.first()).inlet, (try chain.last()).outlet())
  others = without_pieces(floor, chain)
  joins = open_outlets(others).map(end => (squared_distance(end, inlet), Join.after(end)))
    + open_inlets(others).map(end => (squared_distance(end, outlet), Join.before(end)))

  (squared, nearest) = try joins.min_by(join => join.0)
  if squared > radius * radius { return none }
  match nearest {
    :after(end) => laid_from(chain, end)
    :before(end) => laid_to(chain, end)
  }
}

type Join = after(outlet: Pose) | before(inlet: Pose)

fn squared_distance(a: Pose, b: Pose) -> Int { (a.x - b.x).pow(2) + (a.y - b.y).pow(2) }

// The length of a straight piece that would close the gap between this outlet, if it's open, and an
// open inlet dead ahead.
pub fn gap_after(floor: Floor, outlet: Pose) -> Length? {
  if floor.starting_at(outlet) is not none { return none }
  open_inlets(floor)
    .filter_map(inlet => {
      length = (inlet.x - outlet.x).abs() + (inlet.y - outlet.y).abs()
      if outlet.stepped(length) == inlet { Length.of(length) } else { none }
    })
    .min()
}
