// Pieces that are being dragged. The plan doesn't change until they're dropped.
import ../rules/arranging { followers, snapped, with_pieces }
import ../rules/floor { Floor, Refusal }
import ../rules/piece { Piece }
import ./camera
import ./document

// Pieces move in steps of this many millimeters, unless they snap.
pub const grid_step = 100

const snap_pixels = 26.0

// `dx` and `dy` are how far the pointer has gone, in millimeters. `refusal` is the floor's latest.
data Drag {
  before: Floor,
  chain: List<Piece>,
  dx: F64 = 0.0,
  dy: F64 = 0.0,
  after: Floor? = none,
  refusal: Refusal? = none,
}

var drag: Drag? = none

pub live is_holding = @drag is not none

// The floor as it would be after a drop. An undo, or a save in another tab, makes the drag void.
pub live preview = if @drag is some(drag) and drag.before == document.plan.floor {
  drag.after
} else {
  none
}

pub fn grab(piece: Piece, with_followers: Bool) {
  floor = document.plan.floor
  var chain: List<Piece> = [piece]
  if with_followers { chain += followers(floor, piece) }
  @drag = Drag { before: floor, chain }
}

pub fn move_by(dx_pixels: F64, dy_pixels: F64) {
  scale = camera.place.scale
  if edit @drag is some(drag) {
    drag.dx += dx_pixels / scale
    drag.dy += dy_pixels / scale

    // Over a place that the floor refuses, the pieces wait at the last one that it allowed.
    drag.after = drag.landing(snap_radius: on_grid(snap_pixels / scale)) catch refusal {
      drag.refusal = refusal
      return
    }
  }
}

fn Drag.landing(self, snap_radius: Int) -> Floor {
  moved = @chain.map(piece => piece.starting_at(piece.inlet.shifted(on_grid(@dx), on_grid(@dy))))
  with_pieces(@before, snapped(@before, moved, snap_radius) else moved)
}

pub fn on_grid(millimeters: F64) -> Int {
  (millimeters / F64(grid_step)).round().to_int_clamped(-1_000_000, 1_000_000) * grid_step
}

// A drag that found no place at all says why, unless it's void.
pub fn drop() {
  if @preview is some(floor) {
    document.rearrange(_ => floor)
  } else if @drag?.before == document.plan.floor and @drag?.refusal is some(refusal) {
    document.report(refusal)
  }

  cancel()
}

pub fn cancel() { @drag = none }
