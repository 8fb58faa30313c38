import random { Rng }
import ./floor { Floor }
import ./piece { Shape }
import ./route { routes_on }
import ./samples { belt, bend, drawn_bottle, holding, line, machine }

// A square, with two straight pieces on each side.
fn drawn_ring(edit rng: Rng) -> Floor {
  var shapes: List<Shape> = [machine("M0")]
  for place in 1..8 {
    shapes.push(match rng.below(3) {
      0 => machine("M{place}")
      1 => belt(2000)
      else => holding(2000, rng.between(400, 2000), reserve: rng.between(0, 100))
    })

    if place % 2 == 1 { shapes.push(bend(:left)) }
  }

  line(shapes)
}

test "on drawn rings, each machine has one row, from its first halt's start to its last one's end" (
  seed: u32,
) {
  var rng = random.new(seed)
  (floor, bottle) = (drawn_ring(edit rng), drawn_bottle(edit rng))
  if routes_on(floor).any(route => capacity(route, bottle) is not :counted(_)) { return }

  machines = floor.machines()
  stopped = machines[rng.below(machines.size)]
  stoppage = Stoppage(stopped, rng.between(1, 300), routes_on(floor), bottle)
  expect stoppage.effects().map(row => row.machine_id).sorted() == machines.map(it => it.id)

  for row in stoppage.effects() {
    if row.machine_id == stopped.id { continue }
    halts = Direction.all.map(direction => {
      arrival =
        stoppage.spread(direction).arrivals.first_where(it => it.machine.id == row.machine_id)
      arrival?.halt(stoppage.seconds, bottle)
    })

    felt = halts.filter_map(halt => halt)
    expect row.halt?.start == felt.map(halt => halt.start).min()
    expect row.halt?.end() == felt.map(halt => halt.end()).max()
    if felt.is_empty() { continue }
    expect row.status.label == match (halts[0], halts[1]) {
      (some(_), some(_)) => "Halted from both sides"
      (some(_), none) => "Backed up"
      else => "No bottles"
    }
  }
}
