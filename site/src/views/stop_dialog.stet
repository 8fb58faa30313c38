// The form for a typical stop.
import widgets/dialog
import ../rules/piece { Name, Stop, StopSeconds, TimesAShift }
import ../rules/stop_form { StopForm, StopRefusal }
import ../rules/wording { out_of_date }
import ../state/document
import ../state/line
import ./field { FormField, limits_of }

pub view StopDialog(opened: StopForm, on.close) {
  var form = opened
  var cause: Name? = opened.original?.stop().cause
  var seconds: StopSeconds? = opened.original?.stop().seconds
  var times: TimesAShift? = opened.original?.stop().times_a_shift else 1

  task follow_floor {
    restart on document.plan.floor

    @form.follow(document.plan.floor)
  }

  fn entered() -> Stop? {
    Stop { cause: try @cause, seconds: try @seconds, times_a_shift: try @times }
  }

  fn save() {
    stop = entered() else return
    changed = @form.save(stop, document.plan) else return
    document.commit(changed)
    on.close()
  }

  <dialog.Dialog aria-label="Typical stop" on.close={on.close()}>
    <form on.submit={save()}>
      <h2>
        if opened.original is none { "Add a typical stop" } else { "Change this stop" }
      </h2>
      <label>
        "Which machine"
        <select value={edit @form.machine_id} disabled={not @form.can_choose_machine()}>
          for machine in line.floor.machines() {
            <option value="{machine.id}">{machine.name()}</option>
          }
        </select>
      </label>
      <FormField label="What happens" limits={limits_of<Name>()}>
        <input required value={edit @cause}/>
      </FormField>
      <div class="pair">
        <FormField label="How long (seconds)" limits={limits_of<StopSeconds>()}>
          <input required inputmode="numeric" value={edit @seconds}/>
        </FormField>
        <FormField label="How often (times a shift)" limits={limits_of<TimesAShift>()}>
          <input required inputmode="numeric" value={edit @times}/>
        </FormField>
      </div>
      if @form.refusal is some(refusal) {
        <p class="alert danger" role="alert">{explain(refusal)}</p>
      }
      <footer>
        <button type="button" on.click={on.close()}>"Cancel"</button>
        <button class="primary">"Save"</button>
      </footer>
    </form>
  </dialog.Dialog>
}

fn explain(refusal: StopRefusal) -> Text {
  match refusal {
    :machine_gone => "That machine is no longer on the floor. Choose another."
    :stop_changed => out_of_date("stop")
  }
}
