// What a line's stops cost it over a shift. Between stops, a machine that can run faster than the
// line makes up some of the time that it stood, and the rest is lost to the whole line. The stops
// are taken as evenly spread, and never overlapping.
import ./bottle { Bottle }
import ./lines { Line }
import ./piece { Piece, Stop, StopSeconds }
import ./plan { ShiftMinutes }
import ./room { capacity }

// A machine of the line. `spare` and `reserve` are the totals of all the routes upstream of it, so
// the room between any two machines is one subtraction.
data Station { machine: Piece, top_rate: Int, spare: Int, reserve: Int }

// A typical stop of the machine at this position in the line.
data LineStop { position: Size, stop: Stop }

// One line's shift with one size of bottle. Times are in seconds.
pub type Shift {
  bottle: Bottle,
  length: Int,
  stations: List<Station>,
  stops: List<LineStop>,
  pub readonly between_stops: Int,
}

pub table NoFigures | reason: Str {
  no_route          | "The machine is on no route"
  flagged           | "A route is flagged"
  ring              | "The line is a ring"
  always_stopped    | "The stops take the whole shift"
}

pub type Forecast = figured(Shift) | no_figures(NoFigures)

pub fn forecast(line: Line, bottle: Bottle, minutes: ShiftMinutes) -> Forecast {
  stations = stations_on(line, bottle) else return :no_figures(:flagged)
  if line.is_ring() { return :no_figures(:ring) }

  (length, stops) = (minutes * 60, stops_at(stations))
  running = length - stops.sum(it => it.stop.times_a_shift * it.stop.seconds)
  if running <= 0 { return :no_figures(:always_stopped) }
  times = stops.sum(it => it.stop.times_a_shift)
  between_stops = if times == 0 { length } else { running / times }
  :figured(Shift { bottle, length, stations, stops, between_stops })
}

// The forecast for the line that this machine is on.
pub fn forecast_at(
  machine_id: Int,
  lines: [Line],
  bottle: Bottle,
  minutes: ShiftMinutes,
) -> Forecast {
  line = lines.first_where(it => it.has(machine_id)) else return :no_figures(:no_route)
  forecast(line, bottle, minutes)
}

// Returns none if a route is flagged.
fn stations_on(line: Line, bottle: Bottle) -> List<Station>? {
  var stations: List<Station> = [station(line.routes[0].from, bottle, 0, 0)]
  for at, route in line.routes {
    :counted(room) = capacity(route, bottle) else return none
    (spare, reserve) = (stations[at].spare + room.spare, stations[at].reserve + room.reserve)
    stations.push(station(route.to, bottle, spare, reserve))
  }

  stations
}

fn station(machine: Piece, bottle: Bottle, spare: Int, reserve: Int) -> Station {
  Station { machine, top_rate: bottle.top_rate(machine.top_speed()), spare, reserve }
}

fn stops_at(stations: [Station]) -> List<LineStop> {
  var stops = List<LineStop>()
  for position, it in stations {
    stops += it.machine.stops().map(stop => LineStop { position, stop })
  }

  stops
}

// How long the machine at `position` stands, when the one at `stopped` stops for this long.
fn Shift.standing(self, position: Size, stopped: Size, seconds: StopSeconds) -> Int {
  cushion = if position < stopped {
    @stations[stopped].spare - @stations[position].spare
  } else {
    @stations[position].reserve - @stations[stopped].reserve
  }

  max(0, seconds - @bottle.seconds_for(cushion))
}

fn Shift.surplus(self, position: Size) -> Int { @stations[position].top_rate - @bottle.per_minute }

// How much of its standing a machine can make up before the next stop.
fn Shift.made_up(self, position: Size) -> Int {
  @between_stops * @surplus(position) / @bottle.per_minute
}

// The seconds that a stop costs, and the position of the machine that holds the line back.
fn Shift.loss(self, stopped: Size, seconds: StopSeconds) -> (Int, Size?) {
  var most = 0, holder: Size? = none
  for position in 0..@stations.size {
    beyond = @standing(position, stopped, seconds) - @made_up(position)
    if beyond > most { (most, holder) = (beyond, position) }
  }

  (most, holder)
}

// A machine that has no surplus makes up nothing, so it never stands for longer than the cost.
fn Shift.catching_up(self, stopped: Size, seconds: StopSeconds, cost: Int) -> Int {
  var longest = 0
  for position in 0..@stations.size {
    behind = @standing(position, stopped, seconds) - cost
    if behind > 0 {
      longest = max(longest, (behind * @bottle.per_minute).ceil_div(@surplus(position)))
    }
  }

  longest
}

// Only a stop that costs something has a machine that holds the line back.
pub data Cost { seconds: Int, held_back_by: Text?, catching_up: Int }

pub fn Shift.cost(self, machine_id: Int, seconds: StopSeconds) -> Cost {
  stopped = @stations.find_where(it => it.machine.id == machine_id)
    else panic("the machine is on this line")
  (lost, holder) = @loss(stopped, seconds)
  Cost {
    seconds: lost,
    held_back_by: holder.map(position => @stations[position].machine.name()),
    catching_up: @catching_up(stopped, seconds, lost),
  }
}

// `per_thousand` is the bottles' share of a shift without stops.
pub data Output { lost: Int, bottles: Int, per_thousand: Int }

pub fn Shift.output(self) -> Output {
  lost = @stops.sum(it => it.stop.times_a_shift * @loss(it.position, it.stop.seconds).0)
  bottles = (@length - lost) * @bottle.per_minute / 60
  Output { lost, bottles, per_thousand: bottles * 60_000 / (@length * @bottle.per_minute) }
}
