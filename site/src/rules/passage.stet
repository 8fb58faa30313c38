// Whether a bottle gets through a piece. Its outline isn't known, so it's taken as a rectangle.
import ./bottle { Bottle }
import ./piece { Piece }

// The owner's rule. In a bend, the middle of one side is on the inner rail, and the outer corners
// mustn't cross the outer one. Each length is doubled, since a rail can be on a half millimeter.
spec fn clears_rails(bottle: Bottle, piece: Piece, lane_width: Int) -> Bool {
  :bend(bend) = piece.shape else return bottle.width <= lane_width
  (inner, outer) = (2 * bend.radius - lane_width, 2 * bend.radius + lane_width)
  squared(inner + 2 * bottle.width) + squared(bottle.length) <= squared(outer)
}

spec fn squared(n: Int) -> Int { n * n }

pub spec fn jams_in(piece: Piece, bottle: Bottle) -> Bool {
  not clears_rails(bottle, piece, piece.lane_width)
}

// Whatever says that a piece is too narrow asks this, so that no two parts of the page disagree.
pub fn is_too_narrow(piece: Piece, bottle: Bottle) -> Bool {
  claim result == jams_in(piece, bottle)

  // The harm would be to pass a bottle that's wider than the lane, in a bend or anywhere else.
  claim if bottle.width > piece.lane_width { result }

  piece.lane_width < lane_needed(piece, bottle)
}

// The least lane, in whole millimeters, that this piece would need.
pub fn lane_needed(piece: Piece, bottle: Bottle) -> Int {
  claim every lane_width: Int {
    clears_rails(bottle, piece, lane_width) == (lane_width >= result)
  }

  // This is the rule, solved for the lane.
  :bend(bend) = piece.shape else return bottle.width
  bottle.width + (bottle.length * bottle.length).ceil_div(4 * (2 * bend.radius + bottle.width))
}

// The harm would be a jam. Take any point of a bottle that passes a bend, `along` from its middle
// and `out` from its inner side, in half millimeters. That point is between the rails.
pub proof fn a_bottle_that_passes_is_between_the_rails(
  piece: Piece,
  bottle: Bottle,
  along: Int,
  out: Int,
) {
  require -bottle.length <= along <= bottle.length and 0 <= out <= 2 * bottle.width
  claim if piece.shape is :bend(bend) and not is_too_narrow(piece, bottle) {
    squared(2 * bend.radius - piece.lane_width)
      <= squared(2 * bend.radius - piece.lane_width + out) + squared(along)
      <= squared(2 * bend.radius + piece.lane_width)
  }
}
