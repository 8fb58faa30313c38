// What the floor shows at one moment of a stop. No figure on the page comes from this.
part of stoppage

import ../room { capacity }
import ../scene { Scene, backing_up, running_dry, running_normally }

// The machines that are standing still, by their ids. At 0 s the line is still running as usual.
// A machine that's halted from both sides may run in between, so this takes each side by itself.
pub fn Stoppage.halted_at(self, time: F64) -> Map<Int, Status> {
  halted = @effects_each_way()
    .filter(effect => effect.halt is some(halt) and F64(halt.start) < time <= F64(halt.end()))
  Map.of(halted, effect => (effect.machine_id, effect.status))
}

// Returns none for a flagged route, which has no bottles on it.
pub fn Stoppage.scene_on(self, route: Route, time: F64) -> Scene? {
  :counted(room) = capacity(route, @bottle) else return none
  if @halt_entering(route, :upstream) is some(halt) {
    return backing_up(route, @bottle, room, halt, time)
  }

  if @halt_entering(route, :downstream) is some(halt) {
    return running_dry(route, @bottle, halt, time)
  }

  running_normally(route, @bottle, time)
}

// The halt of the machine from which the stop spreads along this route.
fn Stoppage.halt_entering(self, route: Route, direction: Direction) -> Halt? {
  arrivals = @spread(direction).arrivals
  index = try arrivals.find_where(arrival => arrival.route.from.id == route.from.id)
  if index == 0 { return Halt { start: 0, length: @seconds } }
  arrivals[index - 1].halt(@seconds, @bottle)
}
