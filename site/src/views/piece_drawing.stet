// A piece as it looks from above. One unit is a millimeter.
import ../rules/footprint { bounds, middle_of, overall_width, point_on }
import ../rules/piece { Piece }
import ../rules/stoppage { Status }

// Each shape is drawn as if it flowed east from the origin, and is then moved into place.
pub view PieceDrawing(piece: Piece) {
  (length, width) = (piece.lane_length(), overall_width(piece))

  <g transform="translate({piece.inlet.x} {piece.inlet.y}) rotate({piece.inlet.heading.degrees})">
    match piece.shape {
      :machine(_) => <rect class="housing" y={-width / 2} width={length} height={width} rx="110"/>
      :holding(_) => {
        <rect class="deck" y={-width / 2} width={length} height={width} rx="40"/>
        <path class="lane" d="M0 0 H{length}" stroke-width={piece.lane_width}/>
      }
      :belt(_) | :bend(_) => {
        <path class="grip" d={lane_path(piece)} stroke-width={2 * width}/>
        <path class="frame" d={lane_path(piece)} stroke-width={width}/>
        <path class="lane" d={lane_path(piece)} stroke-width={piece.lane_width}/>
        <path class="seam" d="M0 {-width / 2} L90 0 L0 {width / 2}"/>
      }
    }
  </g>
}

fn lane_path(piece: Piece) -> Text {
  :bend(bend) = piece.shape else return "M0 0 H{piece.lane_length()}"
  sweep = if bend.side == :right { 1 } else { 0 }
  "M0 0 A{bend.radius} {bend.radius} 0 0 {sweep} {bend.radius} {bend.side.sign * bend.radius}"
}

// A machine's name stays upright, and shrinks to fit its housing.
pub view MachineName(piece: Piece, status: Status) {
  (middle, area, name) = (middle_of(piece), bounds(piece), piece.name())
  size = min(250, (area.right - area.left) * 13 / 10 / max(1, name.char_count()))

  <circle class="lamp" cx={middle.x} cy={middle.y - 320.0} r="65"/>
  <text class="machine-name" x={middle.x} y={middle.y} font-size={size}>{name}</text>
  if status != :running {
    <text class="machine-status" x={middle.x} y={middle.y + 310.0}>{status.label}</text>
  }
}

// A conveyor's name goes below it, or inside its curve. One that runs up or down has it on the
// left.
pub view ConveyorName(piece: Piece) {
  gap = F64(overall_width(piece) / 2 + 170)
  middle = middle_of(piece)

  if piece.shape is :bend(bend) {
    inside = point_on(piece, F64(piece.lane_length()) / 2.0, F64(bend.side.sign) * (gap + 160.0))
    <text class="conveyor-name" x={inside.x} y={inside.y}>{piece.name()}</text>
  } else if piece.inlet.heading.dy == 0 {
    <text class="conveyor-name" x={middle.x} y={middle.y + gap}>{piece.name()}</text>
  } else {
    <text class="conveyor-name" transform="translate({middle.x - gap} {middle.y}) rotate(-90)">
      {piece.name()}
    </text>
  }
}
