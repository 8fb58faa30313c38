// The floor, with the pieces to add above it and the selected piece below it.
import uploads
import widgets/shortcuts
import ../state/commands
import ../state/dragging
import ../state/files
import ../state/selection
import ./catalog_bar { CatalogBar }
import ./floor_view { FloorView }
import ./inspector { Inspector }

pub view Workbench() {
  var listener = shortcuts.Listener()

  fn press(event: KeyEvent) {
    if selection.piece is none and not dragging.is_holding { return }
    commands.perform(@listener.press(event, commands.on_the_floor) else return)
  }

  <section class="workbench" aria-label="Layout" on.keydown={press(event)}>
    <CatalogBar/>
    <uploads.DropZone on.files={for file in value { files.open(file) }}>
      <FloorView/>
    </uploads.DropZone>
    if selection.piece is some(piece) {
      <Inspector piece={piece} key={piece.id}/>
    } else {
      <p class="inspector hint">
        "Select a piece to change it, or to add another after it. Drag an end near an open end to snap them together. Shift-drag brings everything downstream along."
      </p>
    }
  </section>
}
