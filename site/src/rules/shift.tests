import random
import ./example { shampoo_line }
import ./floor { Floor }
import ./lines { lines_of }
import ./piece { Machine }
import ./plan { Plan }
import ./route { routes_on }
import ./samples {
  drawn_bottle, drawn_line, line, machine, oval, rated, ring, two_fast_machines, with_drawn_ratings,
  with_drawn_stops,
}
import ./stoppage { Stoppage }

fn forecast_on(plan: Plan, machine_id: Int = 1) -> Forecast {
  forecast_at(machine_id, lines_of(routes_on(plan.floor)), plan.bottles[0], plan.shift_minutes)
}

fn shift_on(plan: Plan) -> Shift {
  :figured(shift) = forecast_on(plan) else panic("this line has figures")
  shift
}

test "the example's filler holds the line back, and the others catch up" {
  shift = shift_on(shampoo_line())
  expect shift.between_stops == 768
  expect shift.output() == Output { lost: 642, bottles: 56_316, per_thousand: 977 }
  expect shift.cost(12, 90) == Cost { seconds: 42, held_back_by: "Filler", catching_up: 480 }
  expect shift.cost(12, 40) == Cost { seconds: 0, held_back_by: none, catching_up: 400 }
  expect shift.cost(5, 30) == Cost { seconds: 30, held_back_by: "Filler", catching_up: 0 }
}

test "the belts limit the top rate" {
  (belt_speed, top_rate, seconds, catching_up, bottles, per_thousand) =
    each((12, 120, 33, 80, 3185, 816), (7, 70, 94, 78, 1863, 477))
  shift = shift_on(two_fast_machines(belt_speed, 20))
  expect shift.stations.all(it => it.top_rate == top_rate) and shift.between_stops == 80
  expect shift.cost(3, 100) == Cost { seconds, held_back_by: "B", catching_up }
  expect shift.output() == Output { lost: 20 * seconds, bottles, per_thousand }
}

test "the first reason that applies is given" {
  stops: List<Stop> = [Stop { cause: "Jam", seconds: 3600, times_a_shift: 8 }]
  first = Machine { name: "A", length: 2000, stops }
  floor = ring([:machine(first)], [machine("B")])
  wide = Bottle { ..oval, width: 101 }
  expect forecast_on(Plan { floor, bottles: [wide] }) == :no_figures(:flagged)
  expect forecast_on(Plan { floor, bottles: [oval] }) == :no_figures(:ring)
  expect forecast_on(two_fast_machines(6, 36)) == :no_figures(:flagged)
  expect forecast_on(two_fast_machines(12, 36)) == :no_figures(:always_stopped)
  expect forecast_on(Plan { floor: line([:machine(first)]), bottles: [wide] })
    == :no_figures(:no_route)
}

test "a rated speed lowers a top rate, and never raises one" {
  (speed, top_rate) =
    each((none, 150), (some(120), 120), (some(149), 149), (some(151), 150), (some(3000), 150))
  expect shift_on(rated(shampoo_line(), "Labeler", speed)).stations.map(it => it.top_rate)
    == [144, 120, top_rate, 132]
}

// With no stops, no time is lost, so the count would promise all 3900 bottles.
test "a machine that's rated below the rate leaves its line no figures, if no other reason does" {
  (name, speed) = (each("A", "B"), each(1, 64))
  expect forecast_on(rated(two_fast_machines(12, each(0, 20)), name, speed))
    == :no_figures(:too_slow(name))
  expect forecast_on(rated(two_fast_machines(6, 20), name, speed)) == :no_figures(:flagged)
  expect forecast_on(rated(two_fast_machines(12, 36), name, speed)) == :no_figures(:always_stopped)
}

test "of two machines that are rated too low, the one further upstream is named" {
  plan = rated(rated(shampoo_line(), "Filler", 119), "Case packer", 60)
  expect forecast_on(plan) == :no_figures(:too_slow("Filler"))
}

// A plain model of the owner's rules, for a floor that's one line. It reads who stands off the
// timeline, and counts up to each answer where the code divides.
data Model { floor: Floor, bottle: Bottle, between_stops: Int }

fn Model.top_rate(self, machine_id: Int) -> Int {
  :machine(it) =
    (@floor.piece(machine_id) else panic("it's on the floor")).shape else panic("it's a machine")
  var rate = 0
  while (rate + 1) * 100 <= it.top_speed * @bottle.per_minute
      and (rate + 1) * @bottle.length <= @bottle.belt_speed * 1000
      and it.rated_speed != rate {
    rate += 1
  }

  rate
}

fn Model.cost(self, stopped: Piece, seconds: Int) -> Cost {
  rate = @bottle.per_minute
  rows = Stoppage(stopped, seconds, routes_on(@floor), @bottle)
    .effects()
    .map(it => (it.name, it.halt?.length else 0, @top_rate(it.machine_id) - rate))
  var cost = Cost { seconds: 0, held_back_by: none, catching_up: 0 }
  while rows.first_where(
    ((_, stood, surplus)) => (stood - cost.seconds) * rate > @between_stops * surplus
  ) is some((name, _, _)) {
    (cost.seconds, cost.held_back_by) = (cost.seconds + 1, name)
  }

  while rows.any(
    ((_, stood, surplus)) => (stood - cost.seconds) * rate > cost.catching_up * surplus
  ) {
    cost.catching_up += 1
  }

  cost
}

// Returns whether the line has figures.
fn check_against_model(plan: Plan) -> Bool {
  (bottle, length) = (plan.bottles[0], plan.shift_minutes * 60)
  if routes_on(plan.floor).any(route => capacity(route, bottle) is not :counted(_)) {
    expect forecast_on(plan) == :no_figures(:flagged)
    return false
  }

  var happenings = List<(Piece, Int)>()
  for piece in plan.floor.machines() {
    for stop in piece.stops() {
      happenings.grow_by(stop.times_a_shift, (piece, stop.seconds))
    }
  }

  running = length - happenings.sum(it => it.1)
  if running <= 0 {
    expect forecast_on(plan) == :no_figures(:always_stopped)
    return false
  }

  model = Model { floor: plan.floor, bottle, between_stops: running / max(1, happenings.size) }
  if plan.floor.machines().first_where(it => model.top_rate(it.id) < bottle.per_minute)
      is some(slow) {
    expect forecast_on(plan) == :no_figures(:too_slow(slow.name()))
    return false
  }

  shift = shift_on(plan)
  var lost = 0
  for piece in plan.floor.machines() {
    for stop in piece.stops() {
      cost = model.cost(piece, stop.seconds)
      expect shift.cost(piece.id, stop.seconds) == cost
      lost += cost.seconds * stop.times_a_shift
    }
  }

  bottles = (length - lost) * bottle.per_minute / 60
  per_thousand = 1000 * bottles / (plan.shift_minutes * bottle.per_minute)
  expect shift.between_stops == model.between_stops
  expect shift.output() == Output { lost, bottles, per_thousand }
  true
}

test "on drawn lines, the figures match a plain model that reads the timeline" (seed: u32) {
  var rng = random.new(seed)

  // A run goes on until a line has figures, so it can't pass by never giving any.
  var has_figures = false
  for _ in 0..100 {
    floor = with_drawn_stops(edit rng, drawn_line(edit rng, machines: rng.between(2, 5)))
    plan = Plan { floor, bottles: [drawn_bottle(edit rng)], shift_minutes: rng.between(60, 720) }
    ratings = with_drawn_ratings(edit rng, floor, plan.bottles[0])
    _ = check_against_model(plan)
    has_figures = check_against_model(Plan { ..plan, floor: ratings })
    if has_figures { break }
  }

  expect has_figures
}
