// The floor, with the pieces to add above it and the selected piece below it.
import uploads
import widgets/shortcuts
import ../rules/catalog { Kind }
import ../state/commands
import ../state/files
import ../state/selection
import ./floor_view { FloorView }
import ./inspector { Inspector }

pub view Workbench() {
  var listener = shortcuts.Listener()

  fn press(event: KeyEvent) {
    if selection.piece is none { return }
    commands.perform(@listener.press(event, commands.on_the_floor) else return)
  }

  <section class="workbench" aria-label="Layout" on.keydown={press(event)}>
    <Catalog/>
    <uploads.DropZone on.files={for file in value { files.open(file) }}>
      <FloorView/>
    </uploads.DropZone>
    if selection.piece is some(piece) {
      <Inspector piece={piece} key={piece.id}/>
    } else {
      <p class="inspector hint">
        "Select a piece to change it, or to add another after it. Drag an end near an open end to snap them together. Shift-drag brings everything downstream along."
      </p>
    }
  </section>
}

view Catalog() {
  <div class="catalog" role="group" aria-label="Add a piece">
    for kind in Kind.all {
      <button aria-label="Add {kind.label.lower_ascii()}" on.click={selection.add(kind)}>
        <svg viewBox="0 0 24 24" aria-hidden="true"><path d={outline(kind)}/></svg>
        {kind.label}
      </button>
    }
    <span class="muted">
      if selection.piece is some(piece) {
        "Adds after {piece.name()}"
      } else {
        "Adds on clear floor"
      }
    </span>
  </div>
}

table outline(kind: Kind) -> Str {
  :machine    => "M5 5h14v14H5z M1 12h4 M19 12h4 M11 9l3 3-3 3"
  :belt       => "M2 9h20v6H2z M8 9l2 3-2 3 M14 9l2 3-2 3"
  :left_bend  => "M4 14a10 10 0 0 0 10-10h6a16 16 0 0 1-16 16z"
  :right_bend => "M4 10a10 10 0 0 1 10 10h6a16 16 0 0 0-16-16z"
  :holding    => "M4 3h16v18H4z M1 12h22 M8 7.5h.1 M12 7.5h.1 M16 7.5h.1 M8 16.5h.1 M12 16.5h.1 M16 16.5h.1"
}
