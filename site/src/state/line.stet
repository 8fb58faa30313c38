// The line as it's shown, and the size of bottle that it's counted for.
import ../rules/footprint
import ../rules/lines { lines_of }
import ../rules/room { capacity }
import ../rules/route { conveyors_on, routes_on }
import ../rules/shift { Forecast, forecast_at }
import ./document
import ./dragging

// Any more than this would make the page slow.
const max_drawn_bottles = 15_000

var bottle_name = ""

pub live bottle =
  document.plan.bottles.first_where(it => it.name == @bottle_name) else document.plan.bottles[0]

// The figures follow a drag, before it's dropped.
pub live floor = dragging.preview else document.plan.floor
pub live routes = routes_on(@floor)
pub live lines = lines_of(@routes)

// The conveyors that are on a route. The others add no capacity.
pub live counted = conveyors_on(@routes)
pub live counted_ids = Set.of(@counted.map(piece => piece.id))
pub live loose_count = @floor.pieces.count(piece => not piece.is_machine()) - @counted.size

pub live colliding = footprint.colliding(@floor.pieces)

pub live can_draw_bottles = @places <= max_drawn_bottles

live places =
  @routes.sum(route => if capacity(route, @bottle) is :counted(room) { room.holds } else { 0 })

// The shift of the line that this machine is on, with the chosen size.
pub fn forecast_for(machine_id: Int) -> Forecast {
  forecast_at(machine_id, @lines, @bottle, document.plan.shift_minutes)
}

pub fn choose_bottle(name: Str) { @bottle_name = name }
