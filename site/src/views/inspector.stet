// The selected piece, and the controls that change it.
import icons { Icon }
import ../rules/piece { Piece }
import ../state/selection
import ./piece_fields { PieceFields }

pub view Inspector(piece: Piece) {
  <div class="inspector" role="group" aria-label="Selected piece">
    <div class="about">
      <h2>{piece.name()}</h2>
      <div class="tools">
        <button
          class="small ghost"
          data-tip="A quarter turn"
          data-tip-keys="R"
          on.click={selection.turn()}
        >
          <Icon name={icons.rotate_cw}/>"Turn"
        </button>
        <button
          class="small ghost"
          data-tip="Snap to the nearest open end"
          data-tip-keys="J"
          on.click={selection.join()}
        >
          <Icon name={icons.magnet}/>"Join"
        </button>
        <button class="small ghost" on.click={selection.remove()}>
          <Icon name={icons.trash_2}/>"Remove"
        </button>
      </div>
    </div>
    <PieceFields piece={piece}/>
  </div>
}
