// How the figures are worked out, and the keys.
import widgets/dialog
import widgets/shortcuts
import ../state/commands

pub view Help(on.close) {
  <dialog.Dialog class="help" aria-label="Help" on.close={on.close()}>
    <div class="columns">
      <section>
        <h2 tabindex="-1" autofocus>"How it's counted"</h2>
        <p>
          <b>"A route"</b>
          " runs from one machine's outlet to another's inlet. Only pieces that join end to end, in the direction of flow, are part of it."
        </p>
        <p>
          <b>"Spare room"</b>
          " is the whole bottles that fit in the lane and in the tables' rows, less those that are traveling or kept in reserve. The number traveling is the lane's length times the rate, divided by the belt speed."
        </p>
        <p>
          <b>"In a bend"</b>
          ", a bottle needs more lane than its width, so that its corners clear the outer rail. Each is taken as a rectangle, so a round or oval bottle may need a little less lane."
        </p>
        <p>
          <b>"Upstream"</b>" of a stop, a machine runs until the spare room ahead of it is full."
        </p>
        <p>
          <b>"Downstream"</b>
          ", even a short stop leaves a gap in the flow. Traveling bottles only delay it. To fill it, keep a holding table partly full."
        </p>
        <p>
          <b>"Between stops"</b>
          ", a machine makes up the time that it stood by running at its top speed, or as fast as the belts allow. A stop costs the most time that any machine can't make up, and that machine holds the line back."
        </p>
        <p>
          <b>"A rated speed"</b>
          " is the bottles a minute on a machine's nameplate, and can be left empty. The machine never runs faster than that, whatever its top speed. If it's below a size's rate, the line can't keep up, and has no costs or shift figures for that size."
        </p>
        <p>
          <b>"A shift"</b>
          " loses each typical stop's cost every time it happens. This takes stops as evenly spread and never overlapping, so bunched stops may cost more."
        </p>
      </section>
      <section>
        <h2>"Keys"</h2>
        <shortcuts.Sheet commands={commands.all}/>
        <p class="muted">
          "Drag the bare floor to pan. Pinch, or scroll with Ctrl held, to zoom. Or tab to the floor with nothing selected, and use the arrows, +, - and 0."
        </p>
      </section>
    </div>
    <footer><button on.click={on.close()}>"Close"</button></footer>
  </dialog.Dialog>
}
