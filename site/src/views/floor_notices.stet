// What's wrong with the layout, in words.
import ../rules/passage { is_too_narrow, lane_needed }
import ../rules/piece { Piece }
import ../state/line

pub view FloorNotices() {
  live narrow = line.floor.pieces.filter(piece => is_too_narrow(piece, line.bottle))

  if line.floor.pieces.is_empty() {
    <p class="bare-floor">
      <b>"An empty floor"</b>"Add a machine, then some conveyors, then another machine."
    </p>
  }
  <div class="notices" role="status">
    if not @narrow.is_empty() {
      <p class="badge danger">
        "Too narrow for this {line.bottle.width} mm bottle: {listed(@narrow.map(piece => with_lane_needed(piece)))}"
      </p>
    }
    if not line.colliding.is_empty() {
      <p class="badge warning">
        "Overlapping: {listed(line.colliding.map(piece => piece.name()))}"
      </p>
    }
    if line.loose_count > 0 {
      <p class="badge warning">
        "Not counted: {line.loose_count.with_noun("conveyor", "conveyors")} on no route between machines"
      </p>
    }
    if not line.can_draw_bottles { <p class="badge">"Too many bottles to draw"</p> }
  </div>
}

// A straight piece only needs the bottle's width, which the notice has already given.
fn with_lane_needed(piece: Piece) -> Text {
  if piece.shape is not :bend(_) { return piece.name() }
  "{piece.name()} (needs a {lane_needed(piece, line.bottle)} mm lane)"
}

fn listed(names: [Text]) -> Text {
  named = names[..min(3, names.size)].join(", ")
  if names.size > 3 { "{named} and {names.size - 3} more" } else { named }
}
