// The window onto the factory floor, and what the pointer does there.
import extra/gestures
import extra/zoomable/buttons
import ../state/camera
import ../state/document
import ../state/dragging
import ../state/selection
import ./floor_drawing { FloorDrawing }
import ./floor_notices { FloorNotices }

pub view FloorView() {
  var pointers = gestures.Pointers.new()

  task fit_to_frame { await camera.watch_frame() }

  // This runs before the floor itself hears of the press.
  fn press_piece(id: Int, event: PointerEvent) {
    if event.button != 0 or @pointers.count() > 0 { return }
    selection.select_by_pointer(id, event)
    dragging.grab(document.plan.floor.piece(id) else return, with_followers: event.shift)
  }

  fn press(event: PointerEvent) {
    if event.button != 0 { return }
    @pointers.press(event)

    // A second finger turns a drag into a pinch.
    if @pointers.count() > 1 { dragging.cancel() }
  }

  fn move(event: PointerEvent) {
    motion = @pointers.move(event) else return
    if dragging.is_holding { dragging.move_by(motion.dx, motion.dy) } else { camera.follow(motion) }
  }

  fn lift(event: PointerEvent) {
    is_click = @pointers.lift(event)
    if is_click and not dragging.is_holding { selection.select_by_pointer(none, event) }
    dragging.drop()
  }

  // The floor has no use for the click that follows a touch, which could dismiss a refusal that has
  // just come up under the finger. So touchend is prevented.
  <div class="floor-frame">
    <svg
      id="floor"
      role="group"
      aria-label="Factory floor"
      tabindex="0"
      on.keydown={if selection.piece is none { camera.follow_key(event) }}
      on.pointerdown={press(event)}
      on.pointermove={move(event)}
      on.pointerup={lift(event)}
      on.pointercancel={
        @pointers.cancel(event)
        dragging.cancel()
      }
      on.touchend={event.prevent_default()}
      on.wheel={zoom_by_wheel(event)}
    >
      <g
        id="world"
        transform="translate({camera.place.x} {camera.place.y}) scale({camera.place.scale})"
      >
        <FloorDrawing on.press={press_piece(value.0, value.1)}/>
      </g>
    </svg>
    <FloorNotices/>
    <p class="scale-bar" style.width="{camera.place.scale * 1000.0}px">"1 m"</p>
    <buttons.Buttons
      can_zoom_in={camera.can_zoom_in}
      can_zoom_out={camera.can_zoom_out}
      on.zoom={camera.zoom(value)}
    />
  </div>
}

// A plain turn of the wheel is left to scroll the page.
fn zoom_by_wheel(event: PointerEvent) {
  if not (event.ctrl or event.meta) { return }
  event.prevent_default()
  camera.follow(gestures.wheel(event))
}
