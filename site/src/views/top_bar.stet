// The page's title, and the controls that apply to the whole plan.
import icons { Icon }
import uploads
import widgets/menus
import ../state/document
import ../state/files
import ../state/line
import ./help { Help }

pub view TopBar() {
  <header class="top-bar">
    <hgroup>
      <h1><Icon name={icons.milk}/>"Conveyor Room"</h1>
      <p>"How long can a machine stop before its neighbors must?"</p>
    </hgroup>
    <div class="segmented sizes" role="group" aria-label="Bottle size">
      for bottle in document.plan.bottles {
        <button
          aria-pressed={bottle.name == line.bottle.name}
          on.click={line.choose_bottle(bottle.name)}
        >
          {bottle.name}
        </button>
      }
    </div>
    <div class="tools">
      <button
        class="ghost icon"
        aria-label="Undo"
        data-tip="Undo"
        disabled={not document.can_undo}
        on.click={document.step_back()}
      >
        <Icon name={icons.undo_2}/>
      </button>
      <button
        class="ghost icon"
        aria-label="Redo"
        data-tip="Redo"
        disabled={not document.can_redo}
        on.click={document.step_forward()}
      >
        <Icon name={icons.redo_2}/>
      </button>
      <PlanButtons/>
      <HelpButton/>
    </div>
  </header>
}

view PlanButtons() {
  <uploads.FileButton
    class="ghost"
    accept=".json"
    multiple={false}
    on.files={for file in value { files.open(file) }}
  >
    <Icon name={icons.folder_open}/>"Open"
  </uploads.FileButton>
  <menus.Menu class="ghost">
    view label() { "Plan"<Icon name={icons.chevron_down}/> }
    <menus.MenuItem on.click={files.download()}>"Download this plan"</menus.MenuItem>
    <menus.MenuItem on.click={files.clear_floor()}>"Start on an empty floor"</menus.MenuItem>
    <menus.MenuItem on.click={files.open_example()}>"Open the shampoo example"</menus.MenuItem>
  </menus.Menu>
}

view HelpButton() {
  var is_open = false

  <button
    class="ghost icon"
    aria-label="How it works"
    data-tip="How it works"
    on.click={@is_open = true}
  >
    <Icon name={icons.info}/>
  </button>
  if @is_open { <Help on.close={@is_open = false}/> }
}
