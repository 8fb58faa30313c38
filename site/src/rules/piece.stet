// The things that stand on the floor: machines, and the conveyors between them. Each has one inlet
// and one outlet. Sizes are in millimeters.
import ./pose { Pose, Side }

pub type Name = Text where not it.is_blank() and it.char_count() <= 40, "Use 1 to 40 characters."
pub type Length = Int where 100 <= it <= 30_000, "Use 100 to 30000 mm."
pub type Radius = Int where 300 <= it <= 3000, "Use 300 to 3000 mm."
pub type LaneWidth = Int where 20 <= it <= 300, "Use 20 to 300 mm."
pub type TableWidth = Int where 400 <= it <= 4000, "Use 400 to 4000 mm."
pub type Percent = Int where 0 <= it <= 100, "Use 0 to 100%."
pub type StopSeconds = Int where 1 <= it <= 3600, "Use 1 to 3600 seconds."
pub type TimesAShift = Int where 0 <= it <= 500, "Use 0 to 500 times."
pub type TopSpeed = Int where 100 <= it <= 200, "Use 100 to 200%."
pub type RatedSpeed = Int where 1 <= it <= 3000, "Use 1 to 3000 bottles a minute."

// Something that typically halts a machine, such as a new roll of labels.
pub data Stop { cause: Name, seconds: StopSeconds, times_a_shift: TimesAShift }

// `top_speed` is a percentage of the rate of whichever size is being filled. `rated_speed` is the
// bottles a minute on its nameplate, which is the same for every size.
pub data Machine {
  name: Name,
  length: Length,
  stops: List<Stop> = [],
  top_speed: TopSpeed = 100,
  rated_speed: RatedSpeed? = none,
}

pub data Belt { length: Length }

// A quarter turn. The radius is that of the lane's center line.
pub data Bend { side: Side, radius: Radius }

// A lane runs down the middle of a holding table, and bottles wait in rows on both sides of it.
// `reserve` is how full those rows are kept while the line runs normally.
pub data HoldingTable { length: Length, width: TableWidth, reserve: Percent = 0 }

pub type Shape = machine(Machine) | belt(Belt) | bend(Bend) | holding(HoldingTable)

// `lane_width` is the clear width between the guide rails.
pub data Piece {
  key id: Int,
  inlet: Pose,
  shape: Shape,
  lane_width: LaneWidth,
  is_on_site: Bool = false,
}

pub fn Piece.is_machine(self) -> Bool {
  claim result == (@shape is not :belt(_) | :bend(_) | :holding(_))

  @shape is :machine(_)
}

pub fn Piece.stops(self) -> List<Stop> {
  claim if @shape is :machine(machine) { result == machine.stops } else { result.is_empty() }

  if @shape is :machine(machine) { machine.stops } else { [] }
}

// Only a machine has one.
pub fn Piece.top_speed(self) -> TopSpeed? {
  if @shape is :machine(machine) { machine.top_speed } else { none }
}

pub fn Piece.rated_speed(self) -> RatedSpeed? {
  claim if @shape is :machine(machine) { result == machine.rated_speed } else { result is none }

  if @shape is :machine(machine) { machine.rated_speed } else { none }
}

pub fn Piece.name(self) -> Text {
  match @shape {
    :machine(machine) => machine.name
    :belt(_) => "Belt {@id}"
    :bend(_) => "Bend {@id}"
    :holding(_) => "Table {@id}"
  }
}

// How far a bottle travels from the inlet to the outlet.
pub fn Piece.lane_length(self) -> Length {
  claim if @shape is :machine(machine) { result == machine.length }
  claim if @shape is :belt(belt) { result == belt.length }
  claim if @shape is :holding(holding) { result == holding.length }

  // A bend is never taken to be longer than its arc, which is 1.570796… times its radius.
  claim if @shape is :bend(bend) {
    0 <= bend.radius * 1_570_796 - result * 1_000_000 < 1_000_000
  }

  match @shape {
    :machine(machine) => machine.length
    :belt(belt) => belt.length
    :bend(bend) => bend.radius * 1_570_796 / 1_000_000
    :holding(holding) => holding.length
  }
}

pub fn Piece.outlet(self) -> Pose {
  spec entering = @inlet.heading
  spec leaving = result.heading

  // A straight piece ends its own length ahead.
  claim if @shape is not :bend(_) {
    leaving == entering
      and result.x == @inlet.x + entering.dx * @lane_length()
      and result.y == @inlet.y + entering.dy * @lane_length()
  }

  // A bend turns a quarter to its side, and ends one radius along each of its two headings.
  claim if @shape is :bend(bend) {
    leaving.degrees == (entering.degrees + (if bend.side == :right { 90 } else { 270 })) % 360
      and result.x == @inlet.x + (entering.dx + leaving.dx) * bend.radius
      and result.y == @inlet.y + (entering.dy + leaving.dy) * bend.radius
  }

  match @shape {
    :bend(bend) => @inlet.stepped(bend.radius).turned(bend.side).stepped(bend.radius)
    else => @inlet.stepped(@lane_length())
  }
}

// Whether bottles pass from this piece into `next`. The two ends have to be at the same point, and
// flow the same way.
pub fn Piece.feeds(self, next: Piece) -> Bool {
  spec end = @outlet()
  claim result
    == (end.x == next.inlet.x and end.y == next.inlet.y and end.heading == next.inlet.heading)

  @outlet() == next.inlet
}

pub fn Piece.starting_at(self, inlet: Pose) -> Piece { Piece { ..self, inlet } }

pub fn Piece.ending_at(self, outlet: Pose) -> Piece {
  claim result.outlet() == outlet
  claim result.id == @id and result.shape == @shape

  @starting_at(match @shape {
    :bend(bend) => outlet.stepped(-bend.radius).turned(bend.side.opposite()).stepped(-bend.radius)
    else => outlet.stepped(-@lane_length())
  })
}
