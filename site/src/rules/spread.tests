import ./floor { Floor }
import ./route { routes_on }
import ./samples { belt, changed, holding, line, machine, oval, ring }

// A to B has 15 places spare and a supply of 14. B to C has 31 and 27.
fn three_machines() -> Floor {
  line([machine("A"), belt(2150), machine("B"), belt(4150), machine("C")])
}

fn spread_on(floor: Floor, id: Int, direction: Direction) -> Spread {
  spread_of(id, direction, routes_on(floor), oval)
}

// When each machine stands still during a stop of one minute.
fn halts(floor: Floor, id: Int, direction: Direction) -> List<Text> {
  spread_on(floor, id, direction).arrivals.filter_map(arrival => {
    halt = try arrival.halt(60, oval)
    some("{arrival.machine.name()} {halt.start} to {halt.end()}")
  })
}

test "a stop spreads upstream as the spare room fills, with no half seconds lost on the way" {
  expect halts(three_machines(), 5, :upstream) == ["B 15 to 60", "A 23 to 60"]
  expect halts(three_machines(), 1, :upstream).is_empty()
}

test "a stop spreads downstream as a gap, which traveling bottles delay but don't shorten" {
  expect halts(three_machines(), 1, :downstream) == ["B 7 to 67", "C 20 to 80"]
  expect spread_on(three_machines(), 1, :downstream).outcome(2, oval)
    == :stops("B", Halt { start: 7, length: 2 })
  expect spread_on(three_machines(), 5, :downstream).outcome(60, oval) == :no_neighbor
}

test "a table's reserve fills the gap" {
  // The table keeps 44 bottles, and 13 more are traveling.
  floor = line([machine("A"), holding(2000, 980, reserve: 10), machine("B")])
  spread = spread_on(floor, 1, :downstream)
  expect spread.outcome(20, oval) == :keeps_running("B", 2)
  expect spread.outcome(25, oval) == :stops("B", Halt { start: 28, length: 3 })
}

test "a neighbor rides out a stop that's exactly as long as its cushion" {
  spread = spread_on(three_machines(), 5, :upstream)
  expect spread.outcome(15, oval) == :keeps_running("B", 0)
  expect spread.outcome(16, oval) == :stops("B", Halt { start: 15, length: 1 })
}

test "no time is given at or beyond a flagged route" {
  floor = changed(three_machines(), 2, it => it.lane_width = 40)
  expect halts(floor, 5, :upstream) == ["B 15 to 60"]
  expect halts(floor, 1, :downstream).is_empty()
  expect spread_on(floor, 1, :downstream).outcome(5, oval) == :flagged("B")
}

test "a stop goes round a ring only once" {
  floor = ring([machine("A")], [machine("B")])
  expect halts(floor, 1, :upstream) == ["B 11 to 60"]
}
