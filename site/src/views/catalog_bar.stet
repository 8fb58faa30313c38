// The pieces that can be added. A press adds one, and so does dragging it onto the floor.
import extra/gestures
import ../rules/catalog { Kind, new_piece }
import ../rules/pose { Pose }
import ../state/camera
import ../state/document
import ../state/dragging { on_grid }
import ../state/selection
import ./clicks { is_from_key }

pub view CatalogBar() {
  <div class="catalog" role="group" aria-label="Add a piece">
    for kind in Kind.all { <KindButton kind={kind}/> }
    <span class="muted">
      if selection.piece is some(piece) {
        "Adds after {piece.name()}"
      } else {
        "Press or drag to add"
      }
    </span>
  </div>
}

// A press is `carrying` a piece once it has reached the floor. The browser sends a click wherever a
// mouse is let go, so a press that mustn't count as one is `spent`.
type Stage = idle | held | carrying | spent

view KindButton(kind: Kind) {
  var pointers = gestures.Pointers.new()
  var stage = Stage.idle

  // A finger leaves the focus where it was, so this listens to the whole page.
  task hear_escape {
    run while @stage is :held | :carrying

    await Window.wait_for_key("Escape")
    give_up()
  }

  fn give_up() {
    @stage = :spent
    dragging.cancel()
  }

  fn press(event: PointerEvent) {
    if event.button != 0 or dragging.is_holding { return }
    @pointers.press(event)
    @stage = :held
  }

  fn move(event: PointerEvent) {
    motion = @pointers.move(event) else return
    if @stage == :carrying { return dragging.move_by(motion.dx, motion.dy) }
    if @stage != :held { return }
    (x, y) = camera.point_under(event) else return
    @stage = :carrying
    piece = new_piece(document.plan.floor, Pose { x: on_grid(x), y: on_grid(y) }, kind)
    selection.select_by_pointer(piece.id, event)
    dragging.grab(piece, with_followers: false)
    dragging.move_by(0.0, 0.0)
  }

  fn lift(event: PointerEvent) {
    is_tap = @pointers.lift(event)
    is_on_button = 0.0 <= event.x <= event.width and 0.0 <= event.y <= event.height
    @stage = if @stage == :held and (is_tap or is_on_button) { :idle } else { :spent }
    if camera.point_under(event) is none { dragging.cancel() } else { dragging.drop() }
  }

  fn click(event: PointerEvent) {
    if is_from_key(event) or @stage == :idle { selection.add(kind) }
  }

  <button
    aria-label="Add {kind.label.lower_ascii()}"
    on.pointerdown={press(event)}
    on.pointermove={move(event)}
    on.pointerup={lift(event)}
    on.pointercancel={
      @pointers.cancel(event)
      give_up()
    }
    on.click={click(event)}
  >
    <svg viewBox="0 0 24 24" aria-hidden="true"><path d={outline(kind)}/></svg>
    {kind.label}
  </button>
}

table outline(kind: Kind) -> Str {
  :machine    => "M5 5h14v14H5z M1 12h4 M19 12h4 M11 9l3 3-3 3"
  :belt       => "M2 9h20v6H2z M8 9l2 3-2 3 M14 9l2 3-2 3"
  :left_bend  => "M4 14a10 10 0 0 0 10-10h6a16 16 0 0 1-16 16z"
  :right_bend => "M4 10a10 10 0 0 1 10 10h6a16 16 0 0 0-16-16z"
  :holding    => "M4 3h16v18H4z M1 12h22 M8 7.5h.1 M12 7.5h.1 M16 7.5h.1 M8 16.5h.1 M12 16.5h.1 M16 16.5h.1"
}
