// What a line's stops cost it over a shift. Between stops, a machine that can run faster than the
// line makes up some of the time that it stood, and the rest is lost to the whole line. The stops
// are taken as evenly spread, and never overlapping.
import ./bottle { Bottle }
import ./lines { Line }
import ./piece { Piece, Stop, StopSeconds }
import ./plan { ShiftMinutes }
import ./room { capacity }
import ./route { Route, never_fork }
import ./spread { Arrival, Spread, spread_of }

// This file has the count, and the claims of each step. The proofs of wider rules are in these.
part shift/improvement_proof, shift/timeline_proof, shift/top_rate_proofs

// A machine of the line. `spare` and `reserve` are the totals of all the routes upstream of it, so
// the room between any two machines is one subtraction.
data Station { machine: Piece, top_rate: Int, spare: Size, reserve: Size }

// A typical stop of the machine at this position in the line.
data LineStop { position: Size, stop: Stop }

// One line's shift with one size of bottle. Times are in seconds.
pub type Shift {
  bottle: Bottle,
  length: Int,
  stations: List<Station>,
  stops: List<LineStop>,
  pub readonly between_stops: Int,
}
  claim are_in_order(@stations)

  // Each machine keeps up with the line.
  claim every it in @stations { @bottle.per_minute <= it.top_rate <= 2 * @bottle.per_minute }
  claim every it in @stops { it.position < @stations.size }
  claim time_stopped(@stops) < @length
    and 0 < @length <= 720 * 60
    and 0 <= @between_stops <= @length

  // It's the time that's left, shared among the stops and rounded down.
  claim if times_stopped(@stops) == 0 {
    @between_stops == @length
  } else {
    @between_stops == (@length - time_stopped(@stops)) / times_stopped(@stops)
  }

// The totals only grow along the line.
spec fn are_in_order(stations: [Station]) -> Bool {
  every later, it in stations {
    every earlier in 0..later {
      stations[earlier].spare <= it.spare and stations[earlier].reserve <= it.reserve
    }
  }
}

spec fn times_stopped(stops: [LineStop]) -> Int { stops.sum(it => it.stop.times_a_shift) }

spec fn time_stopped(stops: [LineStop]) -> Int {
  stops.sum(it => it.stop.times_a_shift * it.stop.seconds)
}

pub type NoFigures = no_route | flagged | ring | always_stopped | too_slow(machine: Text)

spec fn is_too_slow(machine: Piece, bottle: Bottle) -> Bool {
  machine.rated_speed() is some(rated) and rated < bottle.per_minute
}

// None of the line's first `count` machines is rated below the size's rate.
spec fn keep_up(line: Line, count: Int, bottle: Bottle) -> Bool {
  every at in 0..=line.routes.size { at >= count or not is_too_slow(line.machine_at(at), bottle) }
}

pub type Forecast = figured(Shift) | no_figures(NoFigures)

pub fn forecast(line: Line, bottle: Bottle, minutes: ShiftMinutes) -> Forecast {
  // The reason is the first that applies, and a line that has none gets its figures.
  spec is_flagged = any route in line.routes { capacity(route, bottle) is not :counted(_) }
  spec is_ring = line.routes[0].from.id == line.routes[line.routes.size - 1].to.id
  spec typical = stops_before(line, line.routes.size + 1)
  claim match result {
    :no_figures(:no_route) => false
    :no_figures(:flagged) => is_flagged
    :no_figures(:ring) => not is_flagged and is_ring
    :no_figures(:always_stopped) =>
      not is_flagged and not is_ring and time_stopped(typical) >= minutes * 60
    :no_figures(:too_slow(name)) => not is_flagged
      and not is_ring
      and time_stopped(typical) < minutes * 60
      and any at in 0..=line.routes.size {
        line.machine_at(at).name() == name
          and is_too_slow(line.machine_at(at), bottle)
          and keep_up(line, at, bottle)
      }
    :figured(shift) => not is_flagged
      and not is_ring
      and keep_up(line, line.routes.size + 1, bottle)
      and shift.is_of(line, bottle, minutes)
  }

  stations = stations_on(line, bottle) else return :no_figures(:flagged)
  if line.is_ring() { return :no_figures(:ring) }

  (length, stops) = (minutes * 60, stops_on(line))
  running = length - stops.sum(it => it.stop.times_a_shift * it.stop.seconds)
  if running <= 0 { return :no_figures(:always_stopped) }

  // The count has the line at the size's rate whenever no time is being lost, so it would promise
  // more bottles than a slower machine can handle.
  if stations.find_where(it => it.top_rate < bottle.per_minute) is some(position) {
    prove is_too_slow(line.machine_at(position), bottle) and keep_up(line, position, bottle)
    return :no_figures(:too_slow(stations[position].machine.name()))
  }

  times = stops.sum(it => it.stop.times_a_shift)
  between_stops = if times == 0 { length } else { running / times }
  :figured(Shift { bottle, length, stations, stops, between_stops })
}

spec fn Shift.is_of(self, line: Line, bottle: Bottle, minutes: ShiftMinutes) -> Bool {
  @bottle == bottle
    and @length == minutes * 60
    and @stops == stops_before(line, line.routes.size + 1)
    and @stations.size == line.routes.size + 1
    and stand_along(@stations, line, bottle)
}

// Each has its own machine's top rate, and adds just the room of the route that leads to it.
spec fn stand_along(stations: [Station], line: Line, bottle: Bottle) -> Bool {
  stations.size <= line.routes.size + 1 and every at, it in stations {
    it.machine == line.machine_at(at)
      and it.machine.shape is :machine(machine)
      and it.top_rate == bottle.top_rate(machine.top_speed, machine.rated_speed)
      and if at > 0 {
        capacity(line.routes[at - 1], bottle) is :counted(room)
          and it.spare == stations[at - 1].spare + room.spare
          and it.reserve == stations[at - 1].reserve + room.reserve
      }
  }
}

// The typical stops of the line's first `count` machines.
spec fn stops_before(line: Line, count: Int) -> [LineStop] {
  decreases max(0, count)
  claim every it in result { it.position < count }

  position = Size.of(count - 1) else return []
  if position > line.routes.size { return [] }
  stops_before(line, position)
    + line.machine_at(position).stops().map(stop => LineStop { position, stop })
}

// The forecast for the line that this machine is on.
pub fn forecast_at(
  machine_id: Int,
  lines: [Line],
  bottle: Bottle,
  minutes: ShiftMinutes,
) -> Forecast {
  claim (result is :no_figures(:no_route)) == every line in lines { not line.has(machine_id) }
  claim result is :no_figures(:no_route) or any line in lines {
    line.has(machine_id) and result == forecast(line, bottle, minutes)
  }

  line = lines.first_where(it => it.has(machine_id)) else return :no_figures(:no_route)
  forecast(line, bottle, minutes)
}

// Returns none if a route is flagged.
fn stations_on(line: Line, bottle: Bottle) -> List<Station>? {
  claim (result is none) == any route in line.routes { capacity(route, bottle) is not :counted(_) }
  claim if result is some(stations) {
    stations.size == line.routes.size + 1
      and stand_along(stations, line, bottle)
      and are_in_order(stations)
  }

  // The belts carry the rate, so only a rated speed can leave a machine short of it.
  claim if result is some(stations) {
    every it in stations {
      (it.top_rate < bottle.per_minute) == is_too_slow(it.machine, bottle)
    }
  }

  var stations: List<Station> = [station(line.routes[0].from, bottle, 0, 0)]
  for at, route in line.routes {
    invariant stations.size == at + 1 and stand_along(stations, line, bottle)
    invariant are_in_order(stations)

    // A route is only counted if its belts carry the rate.
    invariant if at > 0 {
      bottle.per_minute * bottle.length <= bottle.belt_mm_per_minute()
    }

    :counted(room) = capacity(route, bottle) else return none
    (spare, reserve) = (stations[at].spare + room.spare, stations[at].reserve + room.reserve)
    stations.push(station(route.to, bottle, spare, reserve))
  }

  stations
}

fn station(machine: Piece, bottle: Bottle, spare: Size, reserve: Size) -> Station {
  top_speed = machine.top_speed() else panic("a route starts and ends at a machine")
  Station { machine, top_rate: bottle.top_rate(top_speed, machine.rated_speed()), spare, reserve }
}

fn stops_on(line: Line) -> List<LineStop> {
  claim result == stops_before(line, line.routes.size + 1)

  var stops = List<LineStop>()
  for position in 0..=line.routes.size {
    stops += line.machine_at(position).stops().map(stop => LineStop { position, stop })
  }

  stops
}

// How long the machine at `position` stands, when the one at `stopped` stops for this long.
fn Shift.standing(self, position: Size, stopped: Size, seconds: StopSeconds) -> Int {
  require position < @stations.size and stopped < @stations.size
  claim never panics
  claim 0 <= result <= seconds
  claim if position == stopped { result == seconds }

  cushion = if position < stopped {
    @stations[stopped].spare - @stations[position].spare
  } else {
    @stations[position].reserve - @stations[stopped].reserve
  }

  max(0, seconds - @bottle.seconds_for(cushion))
}

fn Shift.surplus(self, position: Size) -> Int {
  require position < @stations.size

  @stations[position].top_rate - @bottle.per_minute
}

// How much of its standing a machine can make up before the next stop.
fn Shift.made_up(self, position: Size) -> Int {
  require position < @stations.size
  claim never panics
  spec ahead = @between_stops * (@stations[position].top_rate - @bottle.per_minute)
  claim result >= 0 and result * @bottle.per_minute <= ahead < (result + 1) * @bottle.per_minute

  @between_stops * @surplus(position) / @bottle.per_minute
}

// Among the first `count` machines, none stands for more than `cost` beyond what it makes up. If
// that's above 0, `holder` is the first that stands for so long.
spec fn Shift.is_worst(
  self,
  cost: Int,
  holder: Size?,
  count: Int,
  stopped: Size,
  seconds: StopSeconds,
) -> Bool {
  (every at in 0..count { @standing(at, stopped, seconds) - @made_up(at) <= cost })
    and if holder is some(first) {
      cost > 0
        and first < count
        and @standing(first, stopped, seconds) - @made_up(first) == cost
        and every at in 0..first { @standing(at, stopped, seconds) - @made_up(at) < cost }
    } else {
      cost == 0
    }
}

// The seconds that a stop costs, and the position of the machine that holds the line back.
fn Shift.loss(self, stopped: Size, seconds: StopSeconds) -> (Int, Size?) {
  require stopped < @stations.size
  claim never panics
  claim @is_worst(result.0, result.1, @stations.size, stopped, seconds)

  // The harm would be to lose more time than the stop took.
  claim 0 <= result.0 <= seconds

  var most = 0, holder: Size? = none
  for position in 0..@stations.size {
    beyond = @standing(position, stopped, seconds) - @made_up(position)
    if beyond > most { (most, holder) = (beyond, position) }
  }

  (most, holder)
}

// In this much time, each of the first `count` machines makes up what it stood beyond `cost`.
spec fn Shift.catches_up_in(
  self,
  time: Int,
  cost: Int,
  count: Int,
  stopped: Size,
  seconds: StopSeconds,
) -> Bool {
  every at in 0..count {
    (@standing(at, stopped, seconds) - cost) * @bottle.per_minute <= time * @surplus(at)
  }
}

// A machine that has no surplus makes up nothing, so it never stands for longer than the cost.
fn Shift.catching_up(self, stopped: Size, seconds: StopSeconds, cost: Int) -> Int {
  proved require stopped < @stations.size
    and every at in 0..@stations.size { @standing(at, stopped, seconds) - @made_up(at) <= cost }

  claim result >= 0 and @catches_up_in(result, cost, @stations.size, stopped, seconds)
  claim result == 0 or not @catches_up_in(result - 1, cost, @stations.size, stopped, seconds)

  // The harm would be to count on a line that's still behind when the next stop comes.
  claim result <= @between_stops

  var longest = 0
  for position in 0..@stations.size {
    invariant 0 <= longest <= @between_stops
    invariant @catches_up_in(longest, cost, position, stopped, seconds)

    behind = @standing(position, stopped, seconds) - cost
    if behind > 0 {
      longest = max(longest, (behind * @bottle.per_minute).ceil_div(@surplus(position)))
    }
  }

  longest
}

// Only a stop that costs something has a machine that holds the line back.
pub data Cost { seconds: Int, held_back_by: Text?, catching_up: Int }

pub fn Shift.cost(self, machine_id: Int, seconds: StopSeconds) -> Cost {
  claim any stopped, it in @stations {
    (lost, holder) = @loss(stopped, seconds)
    it.machine.id == machine_id
      and result.seconds == lost
      and result.catching_up == @catching_up(stopped, seconds, lost)
      and if holder is some(at) {
        result.held_back_by == @stations[at].machine.name()
      } else {
        result.held_back_by is none
      }
  }

  stopped = @stations.find_where(it => it.machine.id == machine_id)
    else panic("the machine is on this line")
  (lost, holder) = @loss(stopped, seconds)
  Cost {
    seconds: lost,
    held_back_by: holder.map(position => @stations[position].machine.name()),
    catching_up: @catching_up(stopped, seconds, lost),
  }
}

// `per_thousand` is the bottles' share of a shift without stops.
pub data Output { lost: Int, bottles: Int, per_thousand: Int }

spec fn Shift.time_lost(self, stops: [LineStop]) -> Int {
  stops.sum(it => it.stop.times_a_shift * @loss(it.position, it.stop.seconds).0)
}

pub fn Shift.output(self) -> Output {
  spec rate = @bottle.per_minute
  claim result.lost == @time_lost(@stops) and 0 <= result.lost <= time_stopped(@stops)
  claim result.bottles * 60 <= (@length - result.lost) * rate < (result.bottles + 1) * 60
  claim result.per_thousand * @length * rate
    <= result.bottles * 60 * 1000
    < (result.per_thousand + 1) * @length * rate
  claim result.bottles >= 0 and 0 <= result.per_thousand <= 1000

  lost = @stops.sum(it => it.stop.times_a_shift * @loss(it.position, it.stop.seconds).0)
  bottles = (@length - lost) * @bottle.per_minute / 60
  Output { lost, bottles, per_thousand: bottles * 60_000 / (@length * @bottle.per_minute) }
}
