// The kinds of piece that can be added, and where a new one goes.
import ./arranging { gap_after, spliced, unused_id, with_pieces }
import ./floor { Floor }
import ./footprint { bounds }
import ./piece { Belt, Bend, HoldingTable, LaneWidth, Length, Machine, Piece, Shape }
import ./pose { Pose }

pub table Kind | label: Str {
  machine      | "Machine"
  belt         | "Belt"
  left_bend    | "Left bend"
  right_bend   | "Right bend"
  holding      | "Holding table"
}

const usual_length: Length = 2000
const usual_lane_width: LaneWidth = 100

// A piece that's put down by itself keeps this far from the others.
const walkway = 200

fn Kind.shape(self, id: Int, length: Length) -> Shape {
  match self {
    :machine => :machine(Machine { name: "Machine {id}", length })
    :belt => :belt(Belt { length })
    :left_bend => :bend(Bend { side: :left, radius: 800 })
    :right_bend => :bend(Bend { side: :right, radius: 800 })
    :holding => :holding(HoldingTable { length, width: 1000 })
  }
}

// A straight piece that would overshoot an open inlet is cut to meet it.
pub fn added_after(floor: Floor, anchor: Piece, kind: Kind) -> Floor {
  id = unused_id(floor)
  length = min(usual_length, gap_after(floor, anchor.outlet()) else usual_length)
  added = Piece {
    id,
    inlet: anchor.outlet(),
    shape: kind.shape(id, length),
    lane_width: anchor.lane_width,
  }

  spliced(floor, anchor, [anchor, added])
}

pub fn new_piece(floor: Floor, inlet: Pose, kind: Kind) -> Piece {
  id = unused_id(floor)
  Piece { id, inlet, shape: kind.shape(id, usual_length), lane_width: usual_lane_width }
}

// The piece goes on the first clear floor at or south of `place`.
pub fn added_near(floor: Floor, place: Pose, kind: Kind) -> Floor {
  var added = new_piece(floor, place, kind)
  while floor.pieces.any(other => bounds(other).grown(walkway).overlaps(bounds(added))) {
    added.inlet.y += walkway
  }

  with_pieces(floor, [added])
}
