// Which part of the floor is in view.
import page
import extra/gestures { Motion, Placement }
import ../rules/footprint { bounds, bounds_of_all }
import ../rules/piece { Piece }
import ./document

// Scales are in pixels to the millimeter.
const min_scale = 0.002
const max_scale = 0.5
const max_fitted_scale = 0.075

// This much floor is left round the line, for its labels.
const margin = 750.0

pub var place = Placement { x: 60.0, y: 120.0, scale: 0.06 }
var width = 900.0
var height = 450.0

pub live can_zoom_in = @place.scale < max_scale
pub live can_zoom_out = @place.scale > min_scale

// Fits the line to its frame, now and whenever the frame changes size.
pub fn watch_frame() {
  var last_size = (0.0, 0.0)
  await page.watch_rect("#floor", found => {
    if found is some(frame) and frame.width > 0.0 and (frame.width, frame.height) != last_size {
      last_size = (frame.width, frame.height)
      (@width, @height) = last_size
      fit()
    }
  })
}

pub fn fit() {
  area = bounds_of_all(document.plan.floor.pieces) else return
  across = @width / (F64(area.right - area.left) + 2.0 * margin)
  down = @height / (F64(area.bottom - area.top) + 2.0 * margin)
  scale = min(across, down).clamp(min_scale, max_fitted_scale)
  @place = Placement {
    x: (@width - F64(area.left + area.right) * scale) / 2.0,
    y: (@height - F64(area.top + area.bottom) * scale) / 2.0,
    scale,
  }
}

pub fn follow(motion: Motion) { @place.follow(motion, min_scale, max_scale) }

// A factor of 0 shows the whole line.
pub fn zoom(factor: F64) {
  if factor == 0.0 { return fit() }
  follow(Motion { x: @width / 2.0, y: @height / 2.0, scale: factor })
}

// The arrows pan, + and - zoom, and 0 shows the whole line.
pub fn follow_key(event: KeyEvent) {
  motion = gestures.key(event, @width, @height) else return
  event.prevent_default()
  if motion.scale == 0.0 { fit() } else { follow(motion) }
}

// The point of the floor that's in the middle of the frame.
pub fn middle() -> (F64, F64) { @place.point_under(@width / 2.0, @height / 2.0) }

// The point of the floor that's under a pointer, or none if that's outside the frame.
pub fn point_under(event: PointerEvent) -> (F64, F64)? {
  frame = try page.rect("#floor")
  (x, y) = (event.client_x - frame.x, event.client_y - frame.y)
  if not (0.0 <= x <= frame.width and 0.0 <= y <= frame.height) { return none }
  @place.point_under(x, y)
}

pub fn bring_into_view(piece: Piece) {
  area = bounds(piece)
  (left, top) = @place.point_under(0.0, 0.0)
  (right, bottom) = @place.point_under(@width, @height)
  is_across = left <= F64(area.left) and F64(area.right) <= right
  if not (is_across and top <= F64(area.top) and F64(area.bottom) <= bottom) { fit() }
}
