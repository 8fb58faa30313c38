// The factory floor, from above.
import extra/gestures
import extra/zoomable/buttons
import ../rules/piece { Piece }
import ../state/camera
import ../state/line
import ../state/trial
import ./bottles_drawing { Bottles }
import ./piece_drawing { MachineName, PieceDrawing }
import ./route_label { RouteLabel }

// Any more than this would make the page slow.
const max_drawn_bottles = 15_000

pub view FloorView() {
  var pointers = gestures.Pointers.new()

  task fit_to_frame { await camera.watch_frame() }

  <div class="floor-frame">
    <svg
      id="floor"
      role="group"
      aria-label="Factory floor"
      on.pointerdown={if event.button == 0 { @pointers.press(event) }}
      on.pointermove={if @pointers.move(event) is some(motion) { camera.follow(motion) }}
      on.pointerup={@pointers.lift(event)}
      on.pointercancel={@pointers.cancel(event)}
      on.wheel={zoom_by_wheel(event)}
    >
      <g
        id="world"
        transform="translate({camera.place.x} {camera.place.y}) scale({camera.place.scale})"
      >
        <Grid/>
        for piece in line.floor.pieces { <PlacedPiece piece={piece}/> }
        if trial.stoppage is some(stoppage) and line.places <= max_drawn_bottles {
          for route in line.routes key route.from.id {
            <Bottles route={route} stoppage={stoppage} time={trial.time}/>
          }
        }
        for route in line.routes key route.from.id { <RouteLabel route={route}/> }
      </g>
    </svg>
    <p class="scale-bar" style.width="{camera.place.scale * 1000.0}px">"1 m"</p>
    <buttons.Buttons
      can_zoom_in={camera.can_zoom_in}
      can_zoom_out={camera.can_zoom_out}
      on.zoom={camera.zoom(value)}
    />
  </div>
}

// A plain turn of the wheel is left to scroll the page.
fn zoom_by_wheel(event: PointerEvent) {
  if not (event.ctrl or event.meta) { return }
  event.prevent_default()
  camera.follow(gestures.wheel(event))
}

view Grid() {
  <defs>
    <pattern id="meter" width="1000" height="1000" patternUnits="userSpaceOnUse">
      <path class="grid-line" d="M0 0 H1000 V1000 H0 Z"/>
    </pattern>
  </defs>
  <rect x="-500000" y="-500000" width="1000000" height="1000000" fill="url(#meter)"/>
}

view PlacedPiece(piece: Piece) {
  live status = trial.halted.get(piece.id) else :running

  <g
    class="piece {@status.name}"
    class.loose={not piece.is_machine() and not line.counted_ids.has(piece.id)}
    class.too-narrow={piece.lane_width < line.bottle.width}
    aria-label={piece.name()}
  >
    <PieceDrawing piece={piece}/>
    if piece.is_machine() { <MachineName piece={piece} status={@status}/> }
  </g>
}
