// The page's title, and the controls that apply to the whole plan.
import icons { Icon }
import ../state/document
import ../state/line

pub view TopBar() {
  <header class="top-bar">
    <hgroup>
      <h1><Icon name={icons.milk}/>"Conveyor Room"</h1>
      <p>"How long can a machine stop before its neighbors must?"</p>
    </hgroup>
    <div class="segmented sizes" role="group" aria-label="Bottle size">
      for bottle in document.plan.bottles {
        <button
          aria-pressed={bottle.name == line.bottle.name}
          on.click={line.choose_bottle(bottle.name)}
        >
          {bottle.name}
        </button>
      }
    </div>
  </header>
}
