// The shampoo line that a first visit shows. Its filler has to stop for each new roll of labels,
// and one of its bends is too narrow for the largest bottle.
import ./bottle { Bottle }
import ./floor { Floor }
import ./piece { Belt, Bend, HoldingTable, Length, Machine, Piece, Shape, Stop }
import ./plan { Plan }
import ./pose { Pose, Side }

const bottles: List<Bottle> = [
  Bottle { name: "200 ml", width: 38, length: 58, per_minute: 120, belt_speed: 14 },
  Bottle { name: "400 ml", width: 48, length: 74, per_minute: 100, belt_speed: 16 },
  Bottle { name: "1 L salon", width: 88, length: 88, per_minute: 50, belt_speed: 12 },
]

const unscrambler = Machine {
  name: "Unscrambler",
  length: 2000,
  stops: [Stop { cause: "Fallen bottle", seconds: 20, times_a_shift: 12 }],
  top_speed: 120,
}

const filler = Machine {
  name: "Filler",
  length: 2400,
  stops: [Stop { cause: "Cap jam", seconds: 30, times_a_shift: 4 }],
  top_speed: 100,
}

const labeler = Machine {
  name: "Labeler",
  length: 2200,
  stops: [
    Stop { cause: "New label roll", seconds: 90, times_a_shift: 10 },
    Stop { cause: "Torn label web", seconds: 150, times_a_shift: 1 },
  ],
  top_speed: 125,
}

const packer = Machine {
  name: "Case packer",
  length: 2400,
  stops: [Stop { cause: "Load cartons", seconds: 60, times_a_shift: 8 }],
  top_speed: 110,
}

const narrow_bend = 16

fn belt(length: Length) -> Shape { :belt(Belt { length }) }
fn bend(side: Side) -> Shape { :bend(Bend { side, radius: 800 }) }

pub fn shampoo_line() -> Plan {
  shapes: List<Shape> = [
    :machine(unscrambler),
    belt(1500),
    :holding(HoldingTable { length: 1500, width: 600, reserve: 50 }),
    belt(1500),
    :machine(filler),
    belt(3000),
    bend(:right),
    belt(1200),
    bend(:right),
    belt(3000),
    belt(1500),
    :machine(labeler),
    belt(3000),
    bend(:left),
    belt(1200),
    bend(:left),
    belt(3000),
    belt(3000),
    belt(1500),
    :machine(packer),
  ]

  var pieces = List<Piece>(), inlet = Pose { x: 0, y: 0 }
  for index, shape in shapes {
    id = index + 1
    piece = Piece { id, inlet, shape, lane_width: if id == narrow_bend { 80 } else { 100 } }
    inlet = piece.outlet()
    pieces.push(piece)
  }

  floor = Floor.from_pieces(pieces) catch _ { panic("the example has no forks") }
  Plan { floor, bottles, shift_minutes: 480 }
}
