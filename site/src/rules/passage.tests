import ./piece { Bend, LaneWidth, Radius }
import ./samples { gets_through, line, oval }

fn bend_of(radius: Radius, lane_width: LaneWidth) -> Piece {
  Piece { ..line([:bend(Bend { side: :left, radius })]).pieces[0], lane_width }
}

test "a bend passes the bottles that a plain model does" (radius: Radius, bottle: Bottle) {
  for lane_width in 20..=300 {
    piece = bend_of(radius, lane_width)
    expect is_too_narrow(piece, bottle) != gets_through(bottle, piece)
  }
}

test "the largest bottle needs more than the widest lane, in any bend" {
  largest = Bottle { ..oval, width: 300, length: 300 }
  expect lane_needed(bend_of(300, 300), largest) == 325
  expect lane_needed(bend_of(3000, 300), largest) == 304
}
