// The form for a typical stop.
import widgets/dialog
import ../rules/piece { Name, Stop, StopSeconds, TimesAShift }
import ../rules/shown_stop { ShownStop }
import ../rules/wording { out_of_date }
import ../state/document
import ../state/line
import ../state/stops
import ./field { Field, limits_of }

type Refusal = machine_gone | stop_changed

// `original` is none for a new stop.
pub view StopDialog(first_machine_id: Int, original: ShownStop?, on.close) {
  var machine_id = first_machine_id
  var cause: Name? = original?.stop().cause
  var seconds: StopSeconds? = original?.stop().seconds
  var times: TimesAShift? = original?.stop().times_a_shift else 1
  var refusal: Refusal? = none
  var has_lost_machine = false
  var last_stops = original?.stops

  live machine_stops = document.plan.floor.stops_of(first_machine_id)

  // A new machine may take the number of one that has gone. So that one is only back, as by Undo,
  // if its stops are too.
  task follow_machine {
    run while original is not none
    restart on @machine_stops

    if @machine_stops is none {
      @has_lost_machine = true
    } else if not @has_lost_machine {
      @last_stops = @machine_stops
    } else if @machine_stops == @last_stops {
      (@has_lost_machine, @machine_id, @refusal) = (false, first_machine_id, none)
    }
  }

  live can_choose_machine = original is none or @refusal == :machine_gone

  fn save() {
    stop = Stop {
      cause: @cause else return,
      seconds: @seconds else return,
      times_a_shift: @times else return,
    }

    if original is some(shown) and not @has_lost_machine {
      if stops.update(shown, stop) { on.close() } else { @refusal = :stop_changed }
    } else if @can_choose_machine and stops.add(@machine_id, stop) {
      on.close()
    } else {
      @refusal = :machine_gone
    }
  }

  <dialog.Dialog aria-label="Typical stop" on.close={on.close()}>
    <form on.submit={save()}>
      <h2>
        if original is none { "Add a typical stop" } else { "Change this stop" }
      </h2>
      <label>
        "Which machine"
        <select value={edit @machine_id} disabled={not @can_choose_machine}>
          for machine in line.floor.machines() {
            <option value="{machine.id}">{machine.name()}</option>
          }
        </select>
      </label>
      <Field label="What happens" limits={limits_of<Name>()}>
        <input required value={edit @cause}/>
      </Field>
      <div class="pair">
        <Field label="How long (seconds)" limits={limits_of<StopSeconds>()}>
          <input required inputmode="numeric" value={edit @seconds}/>
        </Field>
        <Field label="How often (times a shift)" limits={limits_of<TimesAShift>()}>
          <input required inputmode="numeric" value={edit @times}/>
        </Field>
      </div>
      if @refusal is some(refusal) {
        <p class="alert danger" role="alert">{explain(refusal)}</p>
      }
      <footer>
        <button type="button" on.click={on.close()}>"Cancel"</button>
        <button class="primary">"Save"</button>
      </footer>
    </form>
  </dialog.Dialog>
}

fn explain(refusal: Refusal) -> Text {
  match refusal {
    :machine_gone => "That machine is no longer on the floor. Choose another."
    :stop_changed => out_of_date("stop")
  }
}
