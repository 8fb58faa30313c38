// The selected piece, and what can be done to it.
import browser
import widgets/toasts
import ../rules/arranging { followers, snapped, spliced, unused_id, with_pieces, without_pieces }
import ../rules/catalog { Kind, added_after, added_near }
import ../rules/floor { reach }
import ../rules/order { in_place_of }
import ../rules/piece { LaneWidth, Piece, Shape }
import ../rules/pose { Heading, Pose }
import ./camera
import ./document
import ./dragging { grid_step, on_grid }

var selected_id: Int? = none

pub live piece = document.plan.floor.pieces.first_where(it => it.id == @selected_id)

pub fn select(id: Int?) { @selected_id = id }

// A finger or a pen doesn't take the focus from a field as a mouse does. So the focus is moved
// first, and what was typed reaches its piece before that piece's fields go.
pub action select_by_pointer(id: Int?, event: PointerEvent) {
  restart if running

  if event.touch or event.pen {
    browser.document.element("svg#floor").focus(prevent_scroll: true)
    await next_draw()
  }

  @selected_id = id
}

// The new piece is selected in its turn, so a line can be built by adding one after another.
pub fn add(kind: Kind) {
  id = unused_id(document.plan.floor)
  (x, y) = camera.middle()
  is_added = document.rearrange(floor => {
    if @piece is some(anchor) { return added_after(floor, anchor, kind) }
    added_near(floor, Pose { x: on_grid(x), y: on_grid(y) }, kind)
  })

  if not is_added { return }
  @selected_id = id
  camera.bring_into_view(@piece else return)
}

pub fn reshape(shape: Shape) { swap_for(Piece { ..(@piece else return), shape }) }

pub fn set_lane_width(lane_width: LaneWidth) {
  swap_for(Piece { ..(@piece else return), lane_width })
}

fn swap_for(changed: Piece) {
  current = @piece else return
  document.rearrange(floor => spliced(floor, current, [in_place_of(current, changed)]))
}

pub fn set_on_site(is_on_site: Bool) {
  current = @piece else return
  document.rearrange(floor => with_pieces(floor, [Piece { ..current, is_on_site }]))
}

pub fn remove() {
  removed = @piece else return
  document.rearrange(floor => without_pieces(floor, [removed]))
  @selected_id = none
}

pub fn turn() {
  turned = @piece else return
  document.rearrange(floor => with_pieces(floor, [turned.starting_at(turned.inlet.turned(:right))]))
}

pub fn nudge(heading: Heading) {
  nudged = @piece else return
  inlet = nudged.inlet.shifted(heading.dx * grid_step, heading.dy * grid_step)
  document.rearrange(floor => with_pieces(floor, [nudged.starting_at(inlet)]))
}

// Snaps the piece to the nearest open end, however far away, and brings its followers along.
pub fn join() {
  first = @piece else return
  document.rearrange(floor => {
    chain = snapped(floor, [first] + followers(floor, first), 4 * reach) else {
      toasts.show("There's no open end to join it to.")
      return floor
    }

    with_pieces(floor, chain)
  })
}
