// What's wrong with the layout, in words.
import ../rules/piece { Piece }
import ../state/line

pub view FloorNotices() {
  live narrow = line.floor.pieces.filter(piece => piece.lane_width < line.bottle.width)

  if line.floor.pieces.is_empty() {
    <p class="bare-floor">
      <b>"An empty floor"</b>"Add a machine, then some conveyors, then another machine."
    </p>
  }
  <div class="notices" role="status">
    if not @narrow.is_empty() {
      <p class="badge danger">
        "Too narrow for this {line.bottle.width} mm bottle: {names(@narrow)}"
      </p>
    }
    if not line.colliding.is_empty() {
      <p class="badge warning">"Overlapping: {names(line.colliding)}"</p>
    }
    if line.loose_count > 0 {
      <p class="badge warning">
        "Not counted: {line.loose_count.with_noun("conveyor", "conveyors")} on no route between machines"
      </p>
    }
    if not line.can_draw_bottles { <p class="badge">"Too many bottles to draw"</p> }
  </div>
}

fn names(pieces: [Piece]) -> Text {
  named = pieces[..min(3, pieces.size)].map(piece => piece.name()).join(", ")
  if pieces.size > 3 { "{named} and {pieces.size - 3} more" } else { named }
}
