// The bottles on the conveyors, at the moment that the trial has reached.
import ../rules/bottle { Bottle }
import ../rules/footprint { point_on }
import ../rules/piece { Piece }
import ../rules/room { reserve_on }
import ../rules/route { Route }
import ../rules/stoppage { Stoppage }
import ../state/camera

// From a distance, bottles are drawn a little larger than life so that they can be seen.
const least_pixels = 3.2

// There are thousands of bottles, so each is a short, rounded stroke in one of a few paths.
pub view Bottles(route: Route, stoppage: Stoppage, time: F64) {
  scene = stoppage.scene_on(route, time) else return
  bottle = stoppage.bottle
  thickness =
    max(F64(min(bottle.width, bottle.length)), least_pixels / max(camera.place.scale, 0.04))

  <g class="bottles" stroke-width={thickness}>
    <path class="running" d={in_lane(scene.moving, route, bottle)}/>
    <path class="blocked" d={in_lane(scene.queued, route, bottle)}/>
    for index, piece in route.conveyors {
      if scene.stocks[index] > 0 {
        <Stock piece={piece} count={scene.stocks[index]} bottle={bottle}/>
      }
    }
  </g>
}

view Stock(piece: Piece, count: Int, bottle: Bottle) {
  reserve = min(count, reserve_on(piece, bottle))

  // These touch on every side, so they're drawn slimmer, or they'd merge into one block.
  <g stroke-width={min(bottle.width, bottle.length) * 4 / 5}>
    <path class="running" d={on_table(0, reserve, piece, bottle)}/>
    <path class="blocked" d={on_table(reserve, count, piece, bottle)}/>
  </g>
}

fn in_lane(distances: [F64], route: Route, bottle: Bottle) -> Text {
  var path = "", inlet = 0.0, next = 0
  for piece in route.conveyors {
    outlet = inlet + F64(piece.lane_length())
    while distances.get(next) is some(distance) and distance < outlet {
      path.add(stroke(piece, distance - inlet, 0.0, bottle))
      next += 1
    }

    inlet = outlet
  }

  path
}

// A table's rows fill in pairs, from the lane outward.
fn on_table(from: Int, to: Int, piece: Piece, bottle: Bottle) -> Text {
  in_a_row = piece.lane_length() / bottle.length
  var path = ""
  for number in from..to {
    (row, place) = (number / 2 / in_a_row, number / 2 % in_a_row)
    along = F64(piece.lane_length()) - (F64(place) + 0.5) * F64(bottle.length)
    out = F64(piece.lane_width) / 2.0 + (F64(row) + 0.5) * F64(bottle.width)
    path.add(stroke(piece, along, if number % 2 == 0 { out } else { -out }, bottle))
  }

  path
}

fn stroke(piece: Piece, along: F64, right: F64, bottle: Bottle) -> Text {
  reach = F64(max(0, bottle.length - bottle.width)) / 2.0
  (back, front) = (point_on(piece, along - reach, right), point_on(piece, along + reach, right))
  "M{back.x.round()} {back.y.round()}L{front.x.round()} {front.y.round()}"
}
