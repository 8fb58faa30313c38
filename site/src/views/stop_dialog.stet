// The form for a typical stop.
import widgets/dialog
import ../rules/piece { Name, Stop, StopSeconds, TimesAShift }
import ../state/line
import ../state/stops
import ./field { Field, limits_of }

// `original` is none for a new stop.
pub view StopDialog(first_machine_id: Int, original: Stop?, on.close) {
  var machine_id = first_machine_id
  var cause: Name? = original?.cause
  var seconds: StopSeconds? = original?.seconds
  var times: TimesAShift? = original?.times_a_shift else 1
  var was_refused = false

  fn save() {
    stop = Stop {
      cause: @cause else return,
      seconds: @seconds else return,
      times_a_shift: @times else return,
    }

    if stops.save(@machine_id, stop, replacing: original) {
      on.close()
    } else {
      @was_refused = true
    }
  }

  <dialog.Dialog aria-label="Typical stop" on.close={on.close()}>
    <form on.submit={save()}>
      <h2>
        if original is none { "Add a typical stop" } else { "Change this stop" }
      </h2>
      <label>
        "Which machine"
        <select value={edit @machine_id} disabled={original is not none and not @was_refused}>
          for machine in line.floor.machines() {
            <option value="{machine.id}">{machine.name()}</option>
          }
        </select>
      </label>
      <Field label="What happens" limits={limits_of<Name>()}>
        <input required value={edit @cause}/>
      </Field>
      <div class="pair">
        <Field label="How long (seconds)" limits={limits_of<StopSeconds>()}>
          <input required inputmode="numeric" value={edit @seconds}/>
        </Field>
        <Field label="How often (times a shift)" limits={limits_of<TimesAShift>()}>
          <input required inputmode="numeric" value={edit @times}/>
        </Field>
      </div>
      if @was_refused {
        <p class="alert danger" role="alert">
          "That machine is no longer on the floor. Choose another."
        </p>
      }
      <footer>
        <button type="button" on.click={on.close()}>"Cancel"</button>
        <button class="primary">"Save"</button>
      </footer>
    </form>
  </dialog.Dialog>
}
