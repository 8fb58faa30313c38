// All that's on the floor, from above. One unit is a millimeter.
import ../rules/arranging { open_inlets, open_outlets }
import ../rules/floor { reach }
import ../rules/passage { is_too_narrow }
import ../rules/piece { Piece }
import ../rules/pose { Pose }
import ../state/line
import ../state/selection
import ../state/trial
import ./bottles_drawing { Bottles }
import ./piece_drawing { ConveyorName, MachineName, PieceDrawing }
import ./route_label { RouteLabel }

// `on.press` has the id of the piece that was pressed.
pub view FloorDrawing(on.press: (Int, PointerEvent)) {
  <Grid/>
  for piece in line.floor.pieces {
    <PlacedPiece piece={piece} on.pointerdown={on.press((piece.id, event))}/>
  }
  if trial.stoppage is some(stoppage) and line.can_draw_bottles {
    for route in line.routes key route.from.id {
      <Bottles route={route} stoppage={stoppage} time={trial.time}/>
    }
  }
  for index, end in open_inlets(line.floor) key index { <OpenEnd end={end} class="inlet"/> }
  for index, end in open_outlets(line.floor) key index { <OpenEnd end={end} class="outlet"/> }
  for route in line.routes key route.from.id { <RouteLabel route={route}/> }
}

view Grid() {
  <defs>
    <pattern id="meter" width="1000" height="1000" patternUnits="userSpaceOnUse">
      <path class="grid-line" d="M0 0 H1000 V1000 H0 Z"/>
    </pattern>
  </defs>
  <rect x={-reach} y={-reach} width={2 * reach} height={2 * reach} fill="url(#meter)"/>
}

view PlacedPiece(piece: Piece, ...g) {
  live status = trial.halted.get(piece.id) else :running
  live is_selected = piece.id == selection.piece?.id

  // The floor's keys act on the selected piece, so they mustn't get there from any other.
  fn hold_back(event: KeyEvent) {
    if not (@is_selected or event.ctrl or event.meta or event.key == "Escape") {
      event.stop_propagation()
    }
  }

  <g
    class="piece {@status.name}"
    class.loose={not piece.is_machine() and not line.counted_ids.has(piece.id)}
    class.too-narrow={is_too_narrow(piece, line.bottle)}
    class.colliding={line.colliding.any(other => other.id == piece.id)}
    role="button"
    tabindex="0"
    aria-label={piece.name()}
    aria-pressed={@is_selected}
    on.keydown={hold_back(event)}
    on.keydown.enter={selection.select(piece.id)}
    on.keydown.space.prevent={selection.select(piece.id)}
    ...
  >
    <PieceDrawing piece={piece}/>
    if piece.is_machine() {
      <MachineName piece={piece} status={@status}/>
    } else {
      <ConveyorName piece={piece}/>
    }
  </g>
}

view OpenEnd(end: Pose, ...g) {
  <g class="open-end" transform="translate({end.x} {end.y}) rotate({end.heading.degrees})" ...>
    <circle r="125"/>
    <path d="M-25 -60 L40 0 L-25 60"/>
  </g>
}
