// The figure that's written beside each route on the floor.
import ../rules/footprint { Point, middle_of, overall_width }
import ../rules/room { Capacity, capacity }
import ../rules/route { Route }
import ../rules/wording { duration }
import ../state/camera
import ../state/line

const letter_width = 118
const height = 380
const readable_scale = 0.05

pub view RouteLabel(route: Route) {
  live counted = capacity(route, line.bottle)

  words = summary(@counted)
  width = words.char_count() * letter_width + height / 2

  // From a distance a label grows, up to a point, so that it can still be read.
  growth = (readable_scale / camera.place.scale).clamp(1.0, 2.0)
  place = place_beside(route, F64(width) * growth, F64(height) * growth)

  <g
    class="route-label"
    class.flagged={@counted is not :counted(_)}
    transform="translate({place.x} {place.y}) scale({growth})"
  >
    <rect x={-width / 2} y={-height / 2} width={width} height={height} rx={height / 2}/>
    <text>{words}</text>
  </g>
}

fn summary(counted: Capacity) -> Text {
  match counted {
    :counted(room) =>
      "{room.spare.with_commas()} spare · {duration(line.bottle.seconds_for(room.spare))}"
    :too_wide(_) => "Bottle too wide"
    :belts_too_slow => "Belts too slow"
  }
}

// A label goes above the middle one of the straight pieces that run across the screen. Failing
// that, it goes beside the longest piece.
fn place_beside(route: Route, label_width: F64, label_height: F64) -> Point {
  level = route.conveyors.filter(it => it.inlet.y == it.outlet().y)
  piece =
    level.get(level.size / 2) else route.conveyors.max_by(it => it.lane_length()) else route.from
  middle = middle_of(piece)
  gap = F64(overall_width(piece) / 2 + 240)
  if piece.inlet.heading.dy == 0 {
    Point { ..middle, y: middle.y - gap - label_height / 2.0 }
  } else {
    Point { ..middle, x: middle.x + gap + label_width / 2.0 }
  }
}
