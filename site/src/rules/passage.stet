// Whether a bottle gets through a piece. Its outline isn't known, so it's taken as a rectangle.
import ./bottle { Bottle }
import ./piece { Piece }

// The owner's rule. In a bend, the middle of one side is on the inner rail, and the outer corners
// mustn't cross the outer one. Each length is doubled, since a rail can be on a half millimeter.
spec fn clears_rails(bottle: Bottle, piece: Piece, lane_width: Int) -> Bool {
  :bend(bend) = piece.shape else return bottle.width <= lane_width
  (inner, outer) = (2 * bend.radius - lane_width, 2 * bend.radius + lane_width)
  squared(inner + 2 * bottle.width) + squared(bottle.length) <= squared(outer)
}

spec fn squared(n: Int) -> Int { n * n }

pub spec fn jams_in(piece: Piece, bottle: Bottle) -> Bool {
  not clears_rails(bottle, piece, piece.lane_width)
}
