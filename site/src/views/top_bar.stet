// The page's title, and the controls that apply to the whole plan.
import icons { Icon }
import ../state/document
import ../state/line

pub view TopBar() {
  <header class="top-bar">
    <hgroup>
      <h1><Icon name={icons.milk}/>"Conveyor Room"</h1>
      <p>"How long can a machine stop before its neighbors must?"</p>
    </hgroup>
    <div class="segmented sizes" role="group" aria-label="Bottle size">
      for bottle in document.plan.bottles {
        <button
          aria-pressed={bottle.name == line.bottle.name}
          on.click={line.choose_bottle(bottle.name)}
        >
          {bottle.name}
        </button>
      }
    </div>
    <div class="tools">
      <button
        class="ghost icon"
        aria-label="Undo"
        data-tip="Undo"
        disabled={not document.can_undo}
        on.click={document.step_back()}
      >
        <Icon name={icons.undo_2}/>
      </button>
      <button
        class="ghost icon"
        aria-label="Redo"
        data-tip="Redo"
        disabled={not document.can_redo}
        on.click={document.step_forward()}
      >
        <Icon name={icons.redo_2}/>
      </button>
    </div>
  </header>
}
