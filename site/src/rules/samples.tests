// Short ways for tests to build a floor.
import random { Rng }
import ./bottle { BeltSpeed, Bottle }
import ./example { shampoo_line }
import ./floor { Floor }
import ./piece {
  Belt, Bend, HoldingTable, LaneWidth, Length, Machine, Name, Percent, Piece, RatedSpeed, Shape,
  Stop, TableWidth, TimesAShift,
}
import ./plan { Plan }
import ./pose { Pose, Side }

pub fn machine(name: Name) -> Shape { :machine(Machine { name, length: 2000 }) }
pub fn belt(length: Length) -> Shape { :belt(Belt { length }) }
pub fn bend(side: Side) -> Shape { :bend(Bend { side, radius: 1000 }) }

pub fn holding(length: Length, width: TableWidth, reserve: Percent = 0) -> Shape {
  :holding(HoldingTable { length, width, reserve })
}

// Joins the shapes end to end, going east from the center. They're numbered from 1, and their
// lanes are 100 mm wide.
pub fn line(shapes: [Shape]) -> Floor {
  var pieces = List<Piece>(), inlet = Pose { x: 0, y: 0 }
  for i, shape in shapes {
    piece = Piece { id: i + 1, inlet, shape, lane_width: 100 }
    inlet = piece.outlet()
    pieces.push(piece)
  }

  Floor.from_pieces(pieces)
}

// A line that goes `out`, turns left twice, comes `back` and turns twice more. It closes if those
// two are equally long.
pub fn ring(out: [Shape], back: [Shape]) -> Floor {
  about_turn = [bend(:left), bend(:left)]
  line(out + about_turn + back + about_turn)
}

pub fn changed(floor: Floor, id: Int, change: fn(edit Piece)) -> Floor {
  var pieces = floor.pieces
  change(edit pieces[id - 1])
  Floor.from_pieces(pieces)
}

pub fn rated(plan: Plan, name: Str, speed: RatedSpeed?) -> Plan {
  var pieces = plan.floor.pieces
  for edit piece in pieces {
    if edit piece.shape is :machine(it) and it.name == name { it.rated_speed = speed }
  }

  Plan { ..plan, floor: Floor.from_pieces(pieces) }
}

// The gap is left open.
pub fn example_without(id: Int) -> Plan {
  plan = shampoo_line()
  Plan { ..plan, floor: Floor.from_pieces(plan.floor.pieces.filter(piece => piece.id != id)) }
}

// Two of these pass each second, 150 mm apart.
pub const oval = Bottle { name: "Oval", width: 50, length: 70, per_minute: 120, belt_speed: 18 }

// A generated Bottle is nearly always flagged. This one passes a straight 100 mm lane, on belts
// that keep up.
pub fn drawn_bottle(edit rng: Rng) -> Bottle {
  (width, length, per_minute) = (rng.between(10, 100), rng.between(10, 300), rng.between(1, 300))
  belt_speed = (per_minute * length).ceil_div(1000) + rng.below(30)
  Bottle { name: "Drawn", width, length, per_minute, belt_speed }
}

pub fn drawn_conveyor(edit rng: Rng) -> Shape {
  match rng.below(4) {
    0 => :bend(Bend { side: Side.all[rng.below(2)], radius: rng.between(300, 3000) })
    1 => holding(rng.between(100, 4000), rng.between(400, 4000), reserve: rng.between(0, 100))
    else => belt(rng.between(100, 4000))
  }
}

// Machines with up to four conveyors between each two. The line may cross itself.
pub fn drawn_line(edit rng: Rng, machines: Int) -> Floor {
  var shapes: List<Shape> = [machine("M1")]
  for number in 2..=machines {
    for _ in 0..rng.below(5) { shapes.push(drawn_conveyor(edit rng)) }
    shapes.push(machine("M{number}"))
  }

  line(shapes)
}

// A plain model of the owner's rule. Halves and their squares are exact in an F64.
pub fn gets_through(bottle: Bottle, piece: Piece) -> Bool {
  :bend(curve) = piece.shape else return bottle.width <= piece.lane_width
  half_lane = F64(piece.lane_width) / 2.0
  (inner, outer) = (F64(curve.radius) - half_lane, F64(curve.radius) + half_lane)
  (out, along) = (inner + F64(bottle.width), F64(bottle.length) / 2.0)
  out * out + along * along <= outer * outer
}

// It tries each lane in turn.
pub fn least_lane(bottle: Bottle, piece: Piece) -> LaneWidth {
  var tried = Piece { ..piece, lane_width: 20 }
  while not gets_through(bottle, tried) { tried.lane_width += 1 }
  tried.lane_width
}

// Each lane is just enough for this bottle, or now and then a millimeter less.
pub fn with_snug_lanes(edit rng: Rng, floor: Floor, bottle: Bottle) -> Floor {
  var pieces = floor.pieces
  for edit piece in pieces {
    piece.lane_width = max(20, least_lane(bottle, piece) - (if rng.chance(0.3) { 1 } else { 0 }))
  }

  Floor.from_pieces(pieces)
}

// The example, as the page saved it before machines had top speeds and the plan had a shift.
pub const older_plan: Str = embed "older_plan.json"

// The example with a shift of 240 minutes, as the page saved it before there were rated speeds.
pub const unrated_plan: Str = embed "unrated_plan.json"

// Machine A, a 6 m belt and machine B, both at 200%, in a shift of an hour. B stops for 100 s.
pub fn two_fast_machines(belt_speed: BeltSpeed, times_a_shift: TimesAShift) -> Plan {
  stops: List<Stop> = [Stop { cause: "Jam", seconds: 100, times_a_shift }]
  floor = line([
    :machine(Machine { name: "A", length: 2000, top_speed: 200 }),
    belt(6000),
    :machine(Machine { name: "B", length: 2000, stops, top_speed: 200 }),
  ])
  bottle = Bottle { name: "Long", width: 50, length: 100, per_minute: 65, belt_speed }
  Plan { floor, bottles: [bottle], shift_minutes: 60 }
}

// Rates about half of the machines, mostly at the size's rate or a little over, and now and then
// under.
pub fn with_drawn_ratings(edit rng: Rng, floor: Floor, bottle: Bottle) -> Floor {
  var pieces = floor.pieces
  rate = bottle.per_minute
  for edit piece in pieces {
    if edit piece.shape is :machine(it) and rng.chance(0.5) {
      it.rated_speed = match rng.below(8) {
        0 => rng.between(1, rate)
        1 => rng.between(1, 3000)
        else => rate + rng.below(rate / 4 + 2)
      }
    }
  }

  Floor.from_pieces(pieces)
}

// Gives each machine a top speed, which is often just 100%, and up to three typical stops.
pub fn with_drawn_stops(edit rng: Rng, floor: Floor) -> Floor {
  var pieces = floor.pieces
  for edit piece in pieces {
    if edit piece.shape is :machine(it) {
      it.top_speed = if rng.chance(0.3) { 100 } else { rng.between(100, [110, 200][rng.below(2)]) }
      for number in 0..rng.below(4) {
        (seconds, times_a_shift) = (rng.between(1, 300), rng.below(12))
        it.stops.push(Stop { cause: "Jam {number}", seconds, times_a_shift })
      }
    }
  }

  Floor.from_pieces(pieces)
}
